# Tiles are numbered from 1, straight through the sets.
terrain: grass dirt ramp_up ramp_down lava
water: pool wave
props: torch chest sign
