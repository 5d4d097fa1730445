replace ramp_down with ramp_up:h
replace ramp_up with slope
replace sign with .
