Days
  1: accepted, check readings 2, turn -1800", stretch +1001 ppm, largest gap 0 mm
  2: too few readings, check readings 1
  3: too few readings, check readings 0
Loops
  field 9 (1-2-3-4-1): out by 0 mm of 230 allowed, accepted
  between markers (1-2): out by 0 mm of 80 allowed, accepted
  between markers (2-3-4-1): out by 0 mm of 180 allowed, accepted
Corners (mm)
  1: E 0 N 0
  2: E 100000 N 0
  3: E 100000 N 100000
  4: E 0 N 100000
Corrections (mm)
  1-2: E +104 N +872, distance +100, bearing -1800"
  2-3: E -872 N +104, distance +100, bearing -1800"
  3-4: E -104 N -872, distance +100, bearing -1800"
  4-1: E +872 N -104, distance +100, bearing -1800"
Fields (square meters)
  9: adjusted, area 10000.00
Measure again
  3-6: held (loops failed 0, accepted 0)
