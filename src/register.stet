// The old village record, and its local units of area.

import ./problem { Problem }

// A local unit: `count` of them cover `area_mm2`. That's exact even if one of them isn't a whole
// number of square millimeters. For example, 25 gunthas are 2,529,285,264 mm2.
pub data Unit { id: Int, count: Int, area_mm2: Int }

// A number of units, to four decimal places. In C, 2.5 is written 25000.
pub type Amount = Decimal(4)

pub data Part { amount: Amount, unit: Int }

// A field's old area, which is the sum of its parts, as in 1 acre and 9 gunthas.
pub data Record { field: Int, parts: List<Part> }

pub data Register { units: List<Unit>, records: List<Record> }

// Returns each recorded field's area in square millimeters, by the field's number.
pub fn Register.areas(self) -> Map<Int, Int> fails Problem {
  var units = Map<Int, Unit>()
  for unit in @units {
    if unit.count < 1 or unit.area_mm2 < 1 { fail :bad_unit(unit.id) }
    if units.has(unit.id) { fail :duplicate_unit(unit.id) }
    units[unit.id] = unit
  }

  var areas = Map<Int, Int>()
  for record in @records {
    if areas.has(record.field) { fail :duplicate_record(record.field) }
    areas[record.field] = record.area(units)
  }

  areas
}

fn Record.area(self, units: Map<Int, Unit>) -> Int fails Problem {
  if @parts.is_empty() or @parts.any(part => part.amount < 0) { fail :bad_record(@field) }

  var total = 0
  for part in @parts {
    unit = units.get(part.unit) else fail :unknown_unit(part.unit)
    total = Int.of(total + unit.convert(part.amount)) else fail :area_too_large(@field)
  }

  total
}

// Returns an amount of this unit to the nearest square millimeter.
fn Unit.convert(self, amount: Amount) -> i128 {
  require amount >= 0, @count >= 1, @area_mm2 >= 1
  claim (result * @count * 10_000 - amount.units * @area_mm2).abs() <= @count * 5000

  divisor = i128(@count) * 10_000
  (i128(amount.units) * @area_mm2 + divisor / 2) / divisor
}
