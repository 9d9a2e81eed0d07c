# The team ran from marker 2 through corner 4 to marker 3, and is out by 240 mm. Those markers also
# have a sound line between them, which is shorter, so the run is only checked because it's named.
#
#            1
#            |
#     2 ---- 4 ---- 3

tolerance 30 2000

marker 1       0 90000
marker 2 -100000     0
marker 3  100000     0

line 1 4  180 00 00   90000
line 2 4   90 00 00  100120
line 4 3   90 00 00  100120
line 2 3   90 00 00  200000

# traverse NUMBER  CORNER...
traverse 7  2 4 3
