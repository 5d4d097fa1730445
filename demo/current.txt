# The sets some time later. ramp_up has been renamed, and ramp_down is gone.
terrain: grass sand dirt slope lava pool wave
props: torch chest
