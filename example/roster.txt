# Pressures are in the unit that the gauges show. These are in bar.
full 300     # the most that a gauge can read after a fill
reserve 60   # what everyone must still have on coming out
rate 10      # planned use in a minute, until a person's own is measured
check 5      # minutes between pressure checks

team Red: Ana, Ben, Cy
team Blue: Dev, Eli, Mary Ann
