// Tries the whole library on books that give a step.

import random
import ../survey { Report, close }
import ../src/book { Bearing, Boundary, FieldBook, Observation }
import ../src/grid { Corner }
import ../src/lines
import ../src/placing { Correction }
import ../src/register { Part, Record, Register, Unit }
import ../src/samples {
  blank_book, box, corner, dated_square, over_five_days, ramble, sight, turned, whole,
  with_traverses,
}
import ./reports { no_records }

// Whether the corners and the field's outline are those of a box from the origin to here.
fn Report.is_box_to(self, east_mm: Int, north_mm: Int) -> Bool {
  @corners == @fields[0].outline
    and @corners == [
      corner(1, 0, 0),
      corner(2, east_mm, 0),
      corner(3, east_mm, north_mm),
      corner(4, 0, north_mm),
    ]
}

fn Report.loop_figures(self) -> List<(Int, Int, Int)> {
  @loops.map(checked => (checked.length_mm, checked.error_mm, checked.allowed_mm))
}

test "the area, the difference and the corrections follow from the rounded corners" {
  register = Register {
    units: [Unit { id: 1, count: 1, area_mm2: 1_000_000 }],
    records: [Record { field: 9, parts: [Part { amount: 4800, unit: 1 }] }],
  }

  report = close(box(80_004, 60_016, 10), register)
  expect report.is_box_to(80_000, 60_020) and report.fields[0].area_mm2 == 4_801_600_000
  expect report.fields[0].difference_mm2 == 1_600_000
  expect report.corrections.map(fix => fix.distance_mm) == [-4, 4, -4, 4]
  expect report.loop_figures() == [(280_040, 0, 170)]
}

test "a step may be odd" {
  report = close(box(80_004, 60_016, 25), no_records)
  expect report.is_box_to(80_000, 60_025) and report.fields[0].area_mm2 == 4_802_000_000
}

test "a step of 0 or 1 gives whole millimeters" {
  report = close(box(80_004, 60_016, each(0, 1)), no_records)
  expect report.is_box_to(80_004, 60_016) and report.fields[0].area_mm2 == 4_801_520_064
}

test "half a step goes east or north, on either side of the origin" {
  var book = box(80_005, 60_015, 10)
  northeast = close(book, no_records)
  expect northeast.is_box_to(80_010, 60_020) and northeast.fields[0].area_mm2 == 4_802_200_200
  for edit seen in book.observations { seen = turned(seen, 180 * 3600) }
  southwest = close(book, no_records)
  expect southwest.is_box_to(-80_000, -60_010) and southwest.fields[0].area_mm2 == 4_800_800_000
}

test "a step that's coarser than the tolerance sends nothing back" {
  report = close(box(80_400, 60_600, 1000), no_records)
  expect report.is_box_to(80_000, 61_000) and report.fields[0].area_mm2 == 4_880_000_000
  expect report.corrections.map(fix => fix.distance_mm) == [-400, 400, -400, 400]
  expect report.loop_figures() == [(282_000, 0, 171)] and report.remeasure.is_empty()
}

test "a field that the step flattens has no area, and nothing to measure again" {
  report = close(box(80_000, 400, 1000), no_records)
  expect report.is_box_to(80_000, 0) and report.remeasure.is_empty()
  expect report.fields[0].status == :crosses_itself and report.fields[0].area_mm2 is none
  expect report.corrections[1] is Correction { distance_mm: -400, bearing_seconds: 0, .. }
  expect close(box(80_000, 400, 100), no_records).fields[0].area_mm2 == 32_000_000
}

// Field 8 is a sliver along the north side of field 9, and field 10 is the ring round both.
//
//     1 ---- 3 ---- 2
//        \   9   /
//            4
fn sliver(corners: [Int], step_mm: Int) -> FieldBook {
  observations = [
    (1, 2, 89, 11, 52, 100_010),
    (2, 3, 269, 1, 34, 50_007),
    (3, 1, 269, 22, 11, 50_003),
    (1, 4, 140, 11, 40, 78_102),
    (4, 2, 39, 9, 25, 79_183),
  ].map(((from, to, degrees, minutes, seconds, distance_mm)) => {
    Observation { from, to, bearing: Bearing { degrees, minutes, seconds }, distance_mm }
  })

  boundaries = [
    Boundary { field: 8, corners },
    Boundary { field: 9, corners: [1, 4, 2, 3] },
    Boundary { field: 10, corners: [1, 4, 2] },
  ]

  FieldBook { ..blank_book(), markers: [corner(1, 0, 0)], observations, boundaries, step_mm }
}

fn Report.areas(self) -> List<Int?> { @fields.map(field => field.area_mm2) }

test "a sliver that the step turns inside out keeps its outline and record, and has no area" {
  register = Register {
    units: [Unit { id: 1, count: 1, area_mm2: 1_000_000 }],
    records: [Record { field: 8, parts: [Part { amount: 7, unit: 1 }] }],
  }

  corners: List<Int> = each([1, 3, 2], [2, 3, 1])
  report = close(sliver(corners, 1000), register)
  expect report.corners[1..3] == [corner(2, 100_000, 1000), corner(3, 50_000, 1000)]
  expect report.areas() == [none, some(3_050_000_000), some(3_025_000_000)]
  expect report.remeasure.is_empty() and report.corrections.size == 5

  field = report.fields[0]
  expect field.status == :inside_out and field.outline == corners.map(id => report.corners[id - 1])
  expect field.recorded_mm2 == 7_000_000 and field.difference_mm2 is none
}

test "with a finer step or none, the sliver has its area" {
  expect close(sliver([1, 3, 2], 100), no_records).areas()
    == [some(5_000_000), some(3_030_000_000), some(3_035_000_000)]
  expect close(sliver([1, 3, 2], 0), no_records).areas()
    == [some(7_500_000), some(3_027_500_000), some(3_035_000_000)]
}

test "a correction has both its day's share and the step's" {
  var book = FieldBook { ..dated_square(), step_mm: 10 }
  for index in [1, 3] { book.observations[index].distance_mm = 59_956 }
  report = close(book, no_records)
  day = report.days[0]
  expect day.status == :accepted and day.fit?.turn_seconds == -1800 and day.fit?.stretch_ppm == 1001
  expect report.loops[0].length_mm == 320_032
  expect report.is_box_to(100_000, 60_020) and report.fields[0].area_mm2 == 6_002_000_000
  expect report.corrections[1] is Correction { distance_mm: 64, bearing_seconds: -1800, .. }
}

// Rule 1.
test "a marker between two steps stays, and the other corners count from the grid's origin" {
  report = close(FieldBook { ..box(80_004, 60_016, 10), markers: [corner(1, 3, -4)] }, no_records)
  expect report.corners
    == [corner(1, 3, -4), corner(2, 80_010, 0), corner(3, 80_010, 60_010), corner(4, 0, 60_010)]
  expect report.fields[0].outline == report.corners and report.fields[0].area_mm2 == 4_801_470_105
  expect report.corrections[0] is Correction { east_mm: 3, north_mm: 4, .. }
}

type Step = Int where 1 <= it <= 1000

// Returns a drawn book, and its reports without a step and with one. Its markers are seldom on a
// step, and the origin is in the middle of the village.
fn close_both_ways(seed: u32, step_mm: Step) -> (FieldBook, Report, Report) {
  var rng = random.new(seed)
  var book = over_five_days(with_traverses(ramble(edit rng), edit rng), edit rng)
  book.markers = book.markers.map(at => corner(at.id, at.east_mm - 120_000, at.north_mm - 90_000))
  book.tape_limit_ppm = rng.between(300, 700)
  (book, close(book, no_records), close(FieldBook { ..book, step_mm }, no_records))
}

// A plain model, which walks out from a coordinate to a multiple, and looks east or north first.
fn nearest(mm: Int, step_mm: Step) -> Int {
  var away = 0
  loop {
    if (mm + away) % step_mm == 0 { return mm + away }
    if (mm - away) % step_mm == 0 { return mm - away }
    away += 1
  }
}

// Rules 1 and 15.
test "each corner but a marker is rounded as the plain model says" (seed: u32, step_mm: Step) {
  (book, unstepped, stepped) = close_both_ways(seed, step_mm)
  expect stepped.corners == unstepped.corners.map(at => {
    if book.markers.has(at) { return at }
    corner(at.id, nearest(at.east_mm, step_mm), nearest(at.north_mm, step_mm))
  })
}

// Rule 15.
test "the step is no part of judging the team's work" (seed: u32, step_mm: Step) {
  (_, unstepped, stepped) = close_both_ways(seed, step_mm)
  expect stepped.days == unstepped.days and stepped.loops == unstepped.loops
  expect stepped.remeasure == unstepped.remeasure and stepped.untied == unstepped.untied
}

test "a corrected observation leads from one reported corner to the other" (
  seed: u32,
  step_mm: Step,
) {
  (book, unstepped, stepped) = close_both_ways(seed, step_mm)
  expect stepped.corrections.map(fix => fix.observation)
    == unstepped.corrections.map(fix => fix.observation)

  places = Map.of(stepped.corners, at => (at.id, at))
  for fix in stepped.corrections {
    seen = book.observations[fix.observation]
    (from, to) = (places[seen.from], places[seen.to])
    (east, north) = (F64(to.east_mm - from.east_mm), F64(to.north_mm - from.north_mm))
    booked = lines.observed_offset(seen)
    expect (fix.east_mm, fix.north_mm) == (whole(east - booked.x), whole(north - booked.y))
    expect seen.distance_mm + fix.distance_mm == whole(east.hypot(north))
    expect turned(seen, fix.bearing_seconds).bearing.in_seconds()
      == whole(east.atan2(north).to_degrees() * 3600.0).floor_mod(360 * 3600)
  }
}

// A plain model, which looks at how a simple outline turns at its westernmost corner.
fn turns_left(outline: [Corner]) -> Bool {
  at = outline.find_min_by(place => (place.east_mm, place.north_mm)) else panic("it's drawn")
  count = outline.size
  (a, b, c) = (outline[(at + count - 1) % count], outline[at], outline[(at + 1) % count])
  (b.east_mm - a.east_mm) * (c.north_mm - b.north_mm)
    > (b.north_mm - a.north_mm) * (c.east_mm - b.east_mm)
}

// A field with three to five corners in any order, on a slanting strip that's about a step wide.
fn thin_field(step_mm: Step, edit rng: random.Rng) -> FieldBook {
  slant = rng.between(-500, 500)
  truth = rng.sample(List.filled_by(9, id => id), rng.between(3, 5))
    .map(id => corner(id, (id - 4) * 10_000, id * slant + rng.below(step_mm)))
  observations =
    List.filled_by(truth.size, at => sight(truth[at], truth[(at + 1) % truth.size], edit rng))
  boundary = Boundary { field: 9, corners: truth.map(place => place.id) }
  FieldBook { ..blank_book(), markers: [truth[0]], observations, boundaries: [boundary], step_mm }
}

// Rule 6.
test "a thin field loses its area just when its rounded outline is crossed or turned over" (
  seed: u32,
  step_mm: Step,
) {
  var rng = random.new(seed)
  for _ in 0..20 {
    book = thin_field(step_mm, edit rng)
    unstepped = close(FieldBook { ..book, step_mm: 0 }, no_records).fields[0]
    stepped = close(book, no_records).fields[0]
    is_simple = grid.is_simple(stepped.outline)
    is_turned_over = is_simple
      and unstepped.status is :adjusted
      and turns_left(stepped.outline) != turns_left(unstepped.outline)
    expect (stepped.area_mm2 is none) == (is_turned_over or not is_simple)
    expect (stepped.status is :inside_out) == is_turned_over
  }
}
