@manual Oil presses
@edition 1
@model solo: Solo
@model duo: Duo

@warning hot: Hot oil
Wait an hour for the oil to cool.

@procedure drain: Draining the oil
@button 10
@requires hot
@step Open the valve.
@if duo
  @step Empty the second tank.
@end
