const acre = Unit { id: 1, count: 5, area_mm2: 20_234_282_112 }
const guntha = Unit { id: 2, count: 25, area_mm2: 2_529_285_264 }

fn area_of(parts: [Part]) -> Int {
  Register { units: [acre, guntha], records: [Record { field: 7, parts }] }.areas()[7]
}

test "a record's parts are converted and added" {
  expect area_of([Part { amount: 1, unit: 2 }]) == 101_171_411
  expect area_of([Part { amount: 1.5, unit: 1 }]) == 6_070_284_634
  expect area_of([Part { amount: 1, unit: 1 }, Part { amount: 10, unit: 2 }]) == 5_058_570_528
}

test "forty gunthas are exactly an acre" {
  expect area_of([Part { amount: 40, unit: 2 }]) == area_of([Part { amount: 1, unit: 1 }])
}

test "a record that can't be converted is refused" {
  expect area_of([]) fails :bad_record(7)
  expect area_of([Part { amount: -0.0001, unit: 1 }]) fails :bad_record(7)
  expect area_of([Part { amount: 1, unit: 3 }]) fails :unknown_unit(3)
  expect area_of([Part { amount: 3_000_000_000, unit: 1 }]) fails :area_too_large(7)
}

test "a unit has one positive size, and a field has one record" {
  expect Register { units: [acre, acre], records: [] }.areas() fails :duplicate_unit(1)
  empty = each(Unit { ..acre, count: 0 }, Unit { ..acre, area_mm2: 0 })
  expect Register { units: [empty], records: [] }.areas() fails :bad_unit(1)

  record = Record { field: 7, parts: [Part { amount: 1, unit: 1 }] }
  expect Register { units: [acre], records: [record, record] }.areas() fails :duplicate_record(7)
}
