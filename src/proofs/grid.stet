// Why `is_simple` needn't try every pair of sides.

part of grid

proof fn apart_dont_meet(a: Corner, b: Corner, c: Corner, d: Corner) {
  require max(a.east_mm, b.east_mm) < min(c.east_mm, d.east_mm)
  claim not segments_meet(a, b, c, d)

  // Where the two lines cross is a weighted mean of a and b, and also one of c and d.
  (wa, wb, wc, wd) = (turn(c, d, b), -turn(c, d, a), -turn(a, b, d), turn(a, b, c))
  x = max(a.east_mm, b.east_mm)
  prove wa + wb == wc + wd
  prove wa * (a.east_mm - x) + wb * (b.east_mm - x) == wc * (c.east_mm - x) + wd * (d.east_mm - x)
}
