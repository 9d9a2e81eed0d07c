Loops
  traverse 7 (2-4-3): out by 240 mm of 130 allowed, FAILED
  between markers (2-3): out by 0 mm of 130 allowed, accepted
Corners (mm)
  1: E 0 N 90000
  2: E -100000 N 0
  3: E 100000 N 0
  4: E 0 N 0
Corrections (mm)
  1-4: E +0 N +0, distance +0, bearing +0"
  2-3: E +0 N +0, distance +0, bearing +0"
Fields (square meters)
Measure again
  2-4: sent back (loops failed 1, accepted 0)
  3-4: sent back (loops failed 1, accepted 0)
  1-4: unchecked (loops failed 0, accepted 0)
Untied markers
  1: observed
