# This desk is stricter about "nearly", and wants a longer run for a record.
change nearly = 5%
record years = 4
