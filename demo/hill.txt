size 6 3

layer ground
row .     .       .     .         .     .
row .     ramp_up grass ramp_down .     .
row grass dirt    dirt  dirt      wave  wave:h

layer props
at 2 0 chest
