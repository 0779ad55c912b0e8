# The thresholds that apply unless the desk's own style file says otherwise.

# A count under this only gets its plain numbers.
small count = 10

# The fewest years, counting the story's, that make a record.
record years = 3

# A change under this has "barely changed", and a gap under it is "about the same".
steady = 1%

# How far short of a landmark is "nearly", and how far past it is "more than". Each is a proportion
# of the landmark, so with 10%, a rise of 90% has nearly doubled. Those for a change are also for a
# rate that's above its group's.
change nearly = 10%
change more than = 20%
share nearly = 5%
share more than = 5%

# Landmarks. "nearly" or "more than" goes in place of {}.
rise 1/4 = rose by {} a quarter
rise 1/3 = rose by {} a third
rise 1/2 = rose by {} half
rise 100% = {} doubled
rise 200% = {} tripled
rise 300% = {} quadrupled

fall 1/4 = fell by {} a quarter
fall 1/3 = fell by {} a third
fall 1/2 = {} halved
fall 2/3 = fell by {} two thirds
fall 3/4 = fell by {} three quarters

above 100% = {} double
above 200% = {} three times
above 300% = {} four times

share 1/10 = {} one in ten
share 1/5 = {} a fifth
share 1/4 = {} a quarter
share 1/3 = {} a third
share 2/5 = {} two fifths
share 1/2 = {} half
share 3/5 = {} three fifths
share 2/3 = {} two thirds
share 3/4 = {} three quarters
share 4/5 = {} four fifths
share 9/10 = {} nine in ten
share 100% = {} all
