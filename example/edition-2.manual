@manual Aster espresso machines
@edition 2
@model solo: Aster Solo
@model duo: Aster Duo

@warning hot: Hot water
The boiler stays hot for an hour after the machine is switched off.
@if duo
  So does the [[wand|steam wand]].
@end

@topic care: Looking after the machine
@button 100
Wipe the case with a damp cloth. Every two months, see [[clean]].

// Descaling is now part of the cleaning cycle, which takes over its button.
@procedure clean: Running the cleaning cycle
@under care
@replaces descale
@index limescale
@index cleaning tablets
@requires hot
@step Drop a cleaning tablet into the tank.
@if duo
  @step Open the steam valve.
@end
@step Hold the brew button for five seconds.

@topic wand: The steam wand
@under care
@for duo
@button 200
@index milk
Purge the wand before and after each use.
