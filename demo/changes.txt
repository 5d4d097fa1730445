add sand after dirt
replace ramp_down with ramp_up:h  # It was only ever a mirror image.
merge water into terrain
remove sign
