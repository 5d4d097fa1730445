size 4 3

layer ground
row dirt ramp_down:v ramp_up:v dirt
row .    .           .         .
row dirt lava        lava      ramp_down:r90

layer props
at 0 1 torch
at 3 1 14  # Left over from a set that's gone.
