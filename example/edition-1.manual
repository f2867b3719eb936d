@manual Aster espresso machines
@edition 1
@model solo: Aster Solo
@model duo: Aster Duo
@model pro: Aster Pro
@group steam: duo pro
@value cooling for not pro: an hour
@value cooling for pro: two hours
@value wand for duo: steam wand
@value wand for pro: milk frother
@value dose for solo: 100 ml
@value dose for steam: 250 ml

@warning hot: Hot water
The boiler stays hot for {{cooling}} after the machine is switched off.
@if steam
  So does the [[wand|{{wand}}]].
@end

@topic care: Looking after the machine
@button 100
Wipe the case with a damp cloth. Every two months, see [[descale]].

@procedure descale: Descaling
@under care
@button 110
@index limescale
@requires hot
@step Fill the tank with {{dose}} of descaler.
@if steam
  @step Open the steam valve.
@end
@step Hold the brew button until the tank is empty.

// The Solo has neither this topic nor the link to it, so it needs no value for the wand.
@topic wand: The {{wand}}
@for steam
@button 200
@index milk
Purge the {{wand}} before and after each use.
