@manual Aster espresso machines
@edition 1
@model solo: Aster Solo
@model duo: Aster Duo

@warning hot: Hot water
The boiler stays hot for an hour after the machine is switched off.
@if duo
  So does the [[wand|steam wand]].
@end

@topic care: Looking after the machine
@button 100
Wipe the case with a damp cloth. Every two months, see [[descale]].

@procedure descale: Descaling
@under care
@button 110
@index limescale
@requires hot
@step Fill the tank with descaler.
@if duo
  @step Open the steam valve.
@end
@step Hold the brew button until the tank is empty.

@topic wand: The steam wand
@for duo
@button 200
@index milk
Purge the wand before and after each use.
