Loops
  field 41 (1-2-6-5-1): out by 47 mm of 185 allowed, accepted
  field 42 (2-3-7-6-2): out by 33 mm of 180 allowed, accepted
  field 43 (3-4-8-7-3): out by 870 mm of 169 allowed, FAILED
  repeated line (2-6-2): out by 32 mm of 94 allowed, accepted
  between markers (1-5-6-7): out by 38 mm of 151 allowed, accepted
  between markers (1-2-6-7): out by 14 mm of 152 allowed, accepted
Corners (mm)
  1: E 412000000 N 2051000000
  2: E 412092395 N 2051006098
  3: E 412171872 N 2050996710
  5: E 411995188 N 2051061490
  6: E 412088084 N 2051070198
  7: E 412176300 N 2051064900
Corrections (mm)
  1-2: E +2 N -12, distance +1, bearing +26"
  2-6: E +1 N -20, distance -20, bearing -1"
  6-5: E +9 N -17, distance -8, bearing -39"
  5-1: E +6 N -11, distance +11, bearing -19"
  2-3: E -1 N -1, distance +0, bearing +2"
  7-6: E +7 N -3, distance -7, bearing -7"
  6-2: E +1 N -12, distance +12, bearing -1"
Fields (square meters)
  41: adjusted, area 5851.44, recorded 5817.36, difference +34.08
  42: a side was sent back, recorded 5665.60
  43: its loop failed, recorded 4653.88
Measure again
  3-4: sent back (loops failed 1, accepted 0)
  4-8: sent back (loops failed 1, accepted 0)
  7-8: sent back (loops failed 1, accepted 0)
  3-7: sent back (loops failed 1, accepted 1)
