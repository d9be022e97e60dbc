// Lists one year's districts with their areas, for a map that joins its shapes to rows by code.
import ./history { History, Id }
import ./report { Report }
import ./sheet { Year }

// `area` is a position in `Report.areas`. `code` is blank if it can't be given to that area.
pub data MapRow { district: Id, area: Size, code: Text }

// In order of area, code and name.
pub fn rows(past: History, compared: Report, year: Year) -> List<MapRow> {
  require year == compared.period.earlier or year == compared.period.later

  placed = place_districts(past, compared, year)
  owners = code_owners(past, placed, year)
  coded = placed.map(row => {
    MapRow { ..row, code: if owners[row.code] == row.area { row.code } else { "" } }
  })

  coded.sorted_by(row => (row.area, row.code[..], past.districts[row.district].label.name[..]))
}

// Returns a row for each district that's there in the year, with its own code.
fn place_districts(past: History, compared: Report, year: Year) -> List<MapRow> {
  var area_of = Map<Id, Size>()
  for at, area in compared.areas {
    side = if year == compared.period.earlier { area.before } else { area.after }
    for id in side.districts { area_of[id] = at }
  }

  var placed = List<MapRow>()
  for id, district in past.districts {
    if district.exists_in(year) {
      placed.push(MapRow { district: id, area: area_of[id], code: district.label.code })
    }
  }

  placed
}

// Returns the one area that may show each code. If the list leaves out a change, districts in
// several areas can seem to have one code, and a map would join its shape to them all. The code
// then goes to the area that has a row of figures for it in the year, or else to none.
fn code_owners(past: History, placed: [MapRow], year: Year) -> Map<Text, Size?> {
  var owners = Map<Text, Size?>()
  for row in placed {
    edit owner = owners.get_or_insert(row.code, row.area)
    if owner != row.area { owner = none }
  }

  for row in placed {
    if past.districts[row.district].listed_in.has(year) { owners[row.code] = row.area }
  }

  owners
}
