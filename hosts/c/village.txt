# Three fields. The line from 4 to 8 was booked 900 mm too long.
#
#     5 ---- 6 ---- 7 ---- 8
#     |  41  |  42  |  43  |
#     1 ---- 2 ---- 3 ---- 4

# A loop may be out by 30 mm, plus 1 part in 2,000 of its length.
tolerance 30 2000

# marker CORNER EAST_MM NORTH_MM
marker 1 412000000 2051000000
marker 7 412176300 2051064900

# line FROM TO  DEGREES MINUTES SECONDS  DISTANCE_MM
line 1 2   86 13 00  92595
line 2 6  356 09 10  64265
line 6 5  264 39 20  93311
line 5 1  175 31 50  61667
line 2 3   96 44 10  80030
line 3 7    3 41 50  68352
line 7 6  273 26 20  88382
line 6 2  176 09 10  64233
line 3 4   81 04 10  77247
line 4 8  355 24 20  65801
line 8 7  262 44 00  67220

# field NUMBER  CORNER...
field 41  1 2 6 5
field 42  2 3 7 6
field 43  3 4 8 7

# unit NUMBER COUNT AREA_MM2
unit 1 5 20234282112  # acres
unit 2 25 2529285264  # gunthas

# record FIELD  AMOUNT UNIT...
record 41  1 1  17.5 2
record 42  1 1  16 2
record 43  1 1  6 2
