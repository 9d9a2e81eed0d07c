// The old village record, and its local units of area.

import ./problem { Problem }

// A local unit: `count` of them cover `area_mm2`. That's exact even if one of them isn't a whole
// number of square millimeters. For example, 25 gunthas are 2,529,285,264 mm2.
pub data Unit { id: Int, count: Int, area_mm2: Int }

// A number of units, to four decimal places. In C, 2.5 is written 25000.
pub type Amount = Decimal(4)

pub data Part { amount: Amount, unit: Int }

// A field's old area, which is the sum of its parts, as in 1 acre and 9 gunthas.
pub data Record { field: Int, parts: List<Part> }

pub data Register { units: List<Unit>, records: List<Record> }

pub spec fn Register.is_well_formed(self) -> Bool {
  are_well_formed(@units)
    and @records.all_distinct(record => record.field)
    and every record in @records { record.is_well_formed(@units) }
}

spec fn are_well_formed(units: [Unit]) -> Bool {
  units.all_distinct(unit => unit.id)
    and every unit in units { unit.count >= 1 and unit.area_mm2 >= 1 }
}

spec fn Record.is_well_formed(self, units: [Unit]) -> Bool {
  @parts.size >= 1 and every part in @parts {
    part.amount >= 0 and any unit in units { unit.id == part.unit }
  }
}

// Whether this is the area of the field's own record, or is none and the field has no record.
pub spec fn Register.gives(self, field: Int, recorded_mm2: Int?) -> Bool {
  (recorded_mm2 is not none) == (any record in @records { record.field == field })
    and every record in @records {
      if record.field == field {
        recorded_mm2 is some(total) and total == record.parts.sum(part => part.area_in(@units))
      }
    }
}

// A part's area in its own unit, to the nearest square millimeter with a half rounded up.
spec fn Part.area_in(self, units: [Unit]) -> Int {
  unit = units.first_where(known => known.id == @unit) else return 0
  unit.nearest_area(@amount)
}

spec fn Unit.nearest_area(self, amount: Amount) -> Int {
  if @count < 1 { return 0 }
  (amount.units * @area_mm2 + @count * 5000) / (@count * 10_000)
}

// Returns each recorded field's area in square millimeters, by the field's number.
pub fn Register.areas(self) -> Map<Int, Int> fails Problem {
  claim if succeeds { @is_well_formed() }
  claim if @is_well_formed() { succeeds or fails :area_too_large(_) }
  claim if succeeds {
    every field: Int { @gives(field, result.get(field)) }
  }

  units = @units_by_id()
  var areas = Map<Int, Int>()
  for at, record in @records {
    invariant every field: Int {
      areas.has(field) == any i in 0..at { @records[i].field == field }
    }

    invariant @records[..at].all_distinct(done => done.field)
    invariant every i in 0..at { @records[i].is_well_formed(@units) }
    invariant every i in 0..at {
      areas.get(@records[i].field) is some(total)
        and total == @records[i].parts.sum(part => part.area_in(@units))
    }

    prove every part in record.parts {
      if units.get(part.unit) is some(unit) {
        part.area_in(@units) == unit.nearest_area(part.amount)
      }
    }

    if areas.has(record.field) { fail :duplicate_record(record.field) }
    areas[record.field] = record.area(units)
  }

  areas
}

fn Register.units_by_id(self) -> Map<Int, Unit> fails Problem {
  claim succeeds == are_well_formed(@units)
  claim if succeeds {
    (every unit in @units { result.get(unit.id) == unit })
      and every id, unit in result { unit.id == id and @units.has(unit) }
  }

  var units = Map<Int, Unit>()
  for at, unit in @units {
    invariant every id, known in units { known.id == id and @units[..at].has(known) }

    if unit.count < 1 or unit.area_mm2 < 1 { fail :bad_unit(unit.id) }
    if units.has(unit.id) { fail :duplicate_unit(unit.id) }
    units[unit.id] = unit
  }

  units
}

fn Record.area(self, units: Map<Int, Unit>) -> Int fails Problem {
  spec is_usable = @parts.size >= 1
    and every part in @parts { part.amount >= 0 and units.has(part.unit) }
  claim if is_usable { succeeds or fails :area_too_large(_) } else { fails }
  claim if succeeds {
    result == @parts.sum(part => if units.get(part.unit) is some(unit) {
      unit.nearest_area(part.amount)
    } else {
      0
    })
  }

  if @parts.is_empty() or @parts.any(part => part.amount < 0) { fail :bad_record(@field) }

  var total = 0
  for part in @parts {
    unit = units.get(part.unit) else fail :unknown_unit(part.unit)
    total = Int.of(total + unit.convert(part.amount)) else fail :area_too_large(@field)
  }

  total
}

// Returns an amount of this unit to the nearest square millimeter.
fn Unit.convert(self, amount: Amount) -> i128 {
  require amount >= 0, @count >= 1, @area_mm2 >= 1
  claim (result * @count * 10_000 - amount.units * @area_mm2).abs() <= @count * 5000
  claim result == @nearest_area(amount)

  divisor = i128(@count) * 10_000
  (i128(amount.units) * @area_mm2 + divisor / 2) / divisor
}
