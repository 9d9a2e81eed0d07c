import ./samples { corner, dated_square, read_on }

fn judged(check_readings: [CheckReading], tape_limit_ppm: Int = 2000) -> Day {
  markers = [corner(1, 0, 0), corner(2, 100_000, 0), corner(5, 0, 200_000)]
  judge_all(FieldBook { ..dated_square(), markers, check_readings, tape_limit_ppm })[1]
}

fn Day.figures(self) -> (DayStatus, Int, Int, Int) {
  fit = @fit else panic("it has too few readings")
  (@status, fit.turn_seconds, fit.stretch_ppm, fit.largest_gap_mm)
}

fn eastward(distances: [Int]) -> List<CheckReading> {
  distances.map(mm => read_on(1, 1, 2, 90, 0, mm))
}

fn sighted(degrees: Int, minutes: Int, seconds: Int) -> CheckReading {
  bearing = Bearing { degrees, minutes, seconds }
  CheckReading { from: 1, to: 2, bearing, distance_mm: 100_000, day: 1 }
}

test "a day is accepted up to the tape limit, either way" {
  readings = dated_square().check_readings
  expect judged(readings, each(2000, 1001)).figures() == (:accepted, -1800, 1001, 0)
  expect judged(readings, 1000).figures() == (:tape_over_limit, -1800, 1001, 0)
  expect judged(eastward([100_050, 100_050]), 500).figures() == (:accepted, 0, -500, 0)
  expect judged(eastward([100_050, 100_050]), 499).figures() == (:tape_over_limit, 0, -500, 0)
}

test "a gap may equal the tolerance for its booked distance, and is judged before the tape" {
  expect judged(eastward([99_921, 100_079])).figures() == (:accepted, 0, -1, 79)
  expect judged(eastward([99_920, 100_080]), each(2000, 0)).figures()
    == (:readings_disagree, 0, -1, 80)

  // The shorter is allowed 76 mm as booked, and would be allowed 79 once it's stretched.
  expect judged(eastward([92_927, 93_073]), 100_000).figures()
    == (:readings_disagree, 0, 75_268, 79)
}

test "readings are long enough by their booked distances, which is judged before their gaps" {
  expect judged(eastward([49_999, 100_000])).status == :readings_too_short
  expect judged(eastward([50_000, 100_000])).status == :readings_disagree
  expect judged(eastward([100_000, 100_000, 49_999])).status == :readings_disagree
}

test "a longer reading counts for more, in either order and from either end" {
  (short, long) =
    (sighted(90, 0, 50), each(read_on(1, 1, 5, 0, 0, 200_000), read_on(1, 5, 1, 180, 0, 200_000)))
  expect judged(each([short, long], [long, short])).figures() == (:accepted, -10, 0, 19)
}

test "half a turn is clockwise, even if it's rounded from the other side" {
  expect judged([sighted(269, 59, 50), sighted(270, 0, 10)]).figures() == (:accepted, 648_000, 0, 5)
  (back, less) = (sighted(270, 0, 0), sighted(270, 0, 1))
  expect judged([back, back, each(less, sighted(269, 59, 59))]).figures().1 == 648_000
  expect judged([less, less]).figures().1 == 647_999
  expect judged([sighted(269, 59, 59), sighted(269, 59, 59)]).figures().1 == -647_999
}

test "there's no turn if all fit equally" (first: u16) {
  count = each(2, 3, 5, 360)
  readings = List.filled_by(
    count,
    i => sighted((first / 3600 + i * 360 / count) % 360, first / 60 % 60, first % 60),
  )
  expect judged(readings).figures() == (:readings_disagree, 0, -1_000_000, 100_000)
}

test "the longest readings have a turn if they cancel but for a millimeter" {
  readings = [read_on(1, 1, 2, 0, 0, 1_000_000_000), read_on(1, 1, 2, 180, 0, 999_999_999)]
  expect judged(readings).figures().1 == 324_000
}

test "the shortest readings can be stretched across the whole grid" {
  far = grid.max_coordinate_mm
  markers = [corner(1, -far, 0), corner(2, far, 0)]
  day = judge_all(FieldBook { ..dated_square(), markers, check_readings: eastward([1, 1]) })[1]
  expect day.figures() == (:readings_too_short, 0, (2 * far - 1) * 1_000_000, 0)
}

test "each day that's mentioned is judged, in order of number" {
  var book = dated_square()
  book.observations.extend([3, 0, -4].map(day => read_on(day, 3, 6, 45, 0, 50_000)))
  book.check_readings.insert(1, read_on(2, 1, 2, 89, 40, 100_050))
  expect judge_all(book).map((_, day) => (day.id, day.status, day.readings, day.fit is none)) == [
    (-4, :too_few_readings, 0, true),
    (1, :accepted, 2, false),
    (2, :too_few_readings, 1, true),
    (3, :too_few_readings, 0, true),
  ]
}

test "a corrected bearing wraps at north, and half a millimeter is rounded up" {
  expect corrected(read_on(1, 1, 2, 0, 10, 1000), -1800, 500) == read_on(0, 1, 2, 359, 40, 1001)
  expect corrected(read_on(1, 1, 2, 360, 0, 1000), 1800, -500) == read_on(0, 1, 2, 0, 30, 1000)
  expect corrected(read_on(1, 1, 2, 359, 30, 1000), 1800, -501) == read_on(0, 1, 2, 0, 0, 999)
  expect corrected(read_on(1, 1, 2, 0, 0, 1), 0, -100_000).distance_mm == 1
}
