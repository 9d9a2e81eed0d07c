# On day 1, the compass read 30 minutes too much and the tape 1 in 1,000 too little. Its check
# readings between the markers correct that. Days 2 and 3 have too few, so their work is held.
#
#               6
#              /
#     4 ---- 3
#     |   9  |
#     1 ---- 2

tolerance 30 2000

# A day's tape may be out by 2,000 parts per million.
tape 2000

marker 1      0 0
marker 2 100000 0

# line FROM TO  DEGREES MINUTES SECONDS  DISTANCE_MM  DAY
line 2 3  359 40 00  100050  2
line 3 6   45 00 00   50000  3
line 1 2   90 30 00   99900  1
line 2 3    0 30 00   99900  1
line 3 4  270 30 00   99900  1
line 4 1  180 30 00   99900  1

# check FROM TO  DEGREES MINUTES SECONDS  DISTANCE_MM  DAY
check 1 2   90 30 00   99900  1
check 2 1  270 30 00   99900  1
check 1 2   89 40 00  100050  2

field 9  1 2 3 4
