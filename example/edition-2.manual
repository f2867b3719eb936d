@manual Aster espresso machines
@edition 2
@model solo: Aster Solo
@model duo: Aster Duo
@model pro: Aster Pro
@group steam: duo pro
@value cooling for not pro: an hour
@value cooling for pro: two hours
@value wand for duo: steam wand
@value wand for pro: milk frother
@value tablet for solo: CT-1
@value tablet for steam: CT-2
@value hold: five seconds

@warning hot: Hot water
The boiler stays hot for {{cooling}} after the machine is switched off.
@if steam
  So does the [[wand|{{wand}}]].
@end

@topic care: Looking after the machine
@button 100
Wipe the case with a damp cloth. Every two months, see [[clean]].

// Descaling is now part of the cleaning cycle, which takes over its button.
@procedure clean: Running the cleaning cycle
@under care
@replaces descale
@index limescale
@index cleaning tablets
@index {{tablet}}
@requires hot
@step Drop a {{tablet}} cleaning tablet into the tank.
@if steam
  @step Open the steam valve.
@end
@step Hold the brew button for {{hold}}.

// The Solo has neither this topic nor the link to it, so it needs no value for the wand.
@topic wand: The {{wand}}
@under care
@for steam
@button 200
@index milk
Purge the {{wand}} before and after each use.
