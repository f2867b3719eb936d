@manual Oil presses
@edition 2
@model solo: Solo
@model duo: Duo

@warning hot: Hot oil
Wait an hour for the oil to cool.

@procedure flush: Flushing the oil
@replaces drain
@requires hot
@step Run the pump.
@if duo
  @step Empty the second tank.
@end
