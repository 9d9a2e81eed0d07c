// Why `is_simple` needn't try every pair of sides.

part of grid

proof fn clashes_are_mutual(ring: [Corner]) {
  claim every i in 0..ring.size {
    not sides_clash(ring, i, i)
      and every j in 0..ring.size { sides_clash(ring, i, j) == sides_clash(ring, j, i) }
  }
}

proof fn apart_dont_meet(a: Corner, b: Corner, c: Corner, d: Corner) {
  require max(a.east_mm, b.east_mm) < min(c.east_mm, d.east_mm)
  claim not segments_meet(a, b, c, d)

  // Where the two lines cross is a weighted mean of a and b, and also one of c and d.
  (wa, wb, wc, wd) = (turn(c, d, b), -turn(c, d, a), -turn(a, b, d), turn(a, b, c))
  x = max(a.east_mm, b.east_mm)
  prove wa + wb == wc + wd
  prove wa * (a.east_mm - x) + wb * (b.east_mm - x) == wc * (c.east_mm - x) + wd * (d.east_mm - x)
  means_differ(wa, wb, wc, wd, a.east_mm - x, b.east_mm - x, c.east_mm - x, d.east_mm - x)
}

proof fn means_differ(wa: Int, wb: Int, wc: Int, wd: Int, a: Int, b: Int, c: Int, d: Int) {
  require a <= 0, b <= 0, c > 0, d > 0, wa + wb == wc + wd, wa * a + wb * b == wc * c + wd * d
  claim wa.sign() == (-wb).sign() or wd.sign() == (-wc).sign()
}
