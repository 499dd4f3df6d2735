# turfrate

A blind scoring form for turfgrass trial plots, in the terminal.
