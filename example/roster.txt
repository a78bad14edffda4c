# Pressures are in the unit that the gauges show. These are in bar.
full 300     # the most that a gauge can read after a fill
reserve 60   # what everyone must still have on coming out
rate 10      # planned use in a minute, until a person's own is measured
check 5      # minutes between pressure checks

# Tired people use more air coming out. The margin is the percentage, from 0 to 200, that's added to
# the air used going in. With margin 50, someone who used 60 going in keeps 90 for the way out.
margin 0     # this line may be left out

team Red: Ana, Ben, Cy
team Blue: Dev, Eli, Mary Ann
