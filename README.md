# Stacking Faults

A crystal puzzle for the terminal. `stet build` writes the program to tmp/main.
