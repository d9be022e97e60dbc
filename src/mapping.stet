// Lists one year's districts with their areas, for a map that joins its shapes to rows by code.
import ./history { History, Id, is_there }
import ./report { Report }
import ./shared_codes
import ./sheet { Year }

// `area` is a position in `Report.areas`. `code` is blank if it can't be given to that area.
pub data MapRow { district: Id, area: Size, code: Text }

// Whether each district of the year has exactly one row, and no other district has any.
spec fn lists_each_once(listed: [MapRow], past: History, year: Year) -> Bool {
  (every row in listed { row.district < past.districts.size })
    and every id, district in past.districts {
      listed.count(row => row.district == id) == if is_there(district, year) { 1 } else { 0 }
    }
}

// Whether the row's area is one that counts its district in the year.
spec fn is_in_area(district: Id, at: Size, compared: Report, year: Year) -> Bool {
  area = compared.areas.get(at) else return false
  (year == compared.period.earlier and area.before.districts.has(district))
    or (year == compared.period.later and area.after.districts.has(district))
}

spec fn own_code(row: MapRow, past: History) -> Str {
  past.districts.get(row.district)?.label.code else ""
}

// Whether a district in another area has the code too.
spec fn is_contested(row: MapRow, listed: [MapRow], past: History) -> Bool {
  any other in listed {
    other.area != row.area and own_code(other, past) == own_code(row, past)
  }
}

// In order of area, code and name.
pub fn rows(past: History, compared: Report, year: Year) -> List<MapRow> {
  require year == compared.period.earlier or year == compared.period.later
  claim lists_each_once(result, past, year)
  claim every row in result { is_in_area(row.district, row.area, compared, year) }
  claim every row in result {
    row.code == own_code(row, past) or (row.code.is_empty() and is_contested(row, result, past))
  }

  // No shape is joined to two areas.
  claim every row in result {
    every other in result {
      if row.code == other.code and not row.code.is_empty() { row.area == other.area }
    }
  }

  placed = place_districts(past, compared, year)
  owners = shared_codes.owning_areas(past, placed, year)
  coded = placed.map(row => {
    MapRow { ..row, code: if owners[row.code] == row.area { row.code } else { "" } }
  })

  // Blanking a code changes no row's district or area, so what was contested still is.
  prove every at, row in placed {
    coded[at].area == row.area and own_code(coded[at], past) == row.code
  }

  prove every row in coded {
    row.code == own_code(row, past) or is_contested(row, coded, past)
  }

  coded.sorted_by(row => (row.area, row.code[..], past.districts[row.district].label.name[..]))
}

// Returns a row for each district that's there in the year, with its own code.
fn place_districts(past: History, compared: Report, year: Year) -> List<MapRow> {
  proved require year == compared.period.earlier or year == compared.period.later
  claim lists_each_once(result, past, year)
  claim every row in result {
    is_in_area(row.district, row.area, compared, year) and row.code == own_code(row, past)
  }

  var area_of = Map<Id, Size>()
  for at, area in compared.areas {
    invariant every id, place in area_of { is_in_area(id, place, compared, year) }

    side = if year == compared.period.earlier { area.before } else { area.after }
    for id in side.districts { area_of[id] = at }
  }

  var placed = List<MapRow>()
  for id, district in past.districts {
    if district.exists_in(year) {
      placed.push(MapRow { district: id, area: area_of[id], code: district.label.code })
    }
  }

  placed
}
