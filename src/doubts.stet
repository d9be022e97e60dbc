// Finds where the two files disagree: the districts that are taken to be there in a year but have
// no row for it, and the rows that may have been meant for them.
import text_search
import ./areas { Period }
import ./comparison { Area, Side }
import ./figures { Figure }
import ./history { District, History, Id, is_there }
import ./sheet { Label, LabelKey, Year, is_same }

pub type File = figures | changes

pub data Place { file: File, line: Size }

// `place` is where the files first name the district. Namesakes can each have thousands of
// lookalikes, so only the first is kept.
pub data Doubt {
  district: Id,
  year: Year,
  place: Place,
  likeness: Likeness,
  lookalike_count: Size,
  first_lookalike: Figure?,
}

// What a doubt has in common with its lookalikes.
pub type Likeness = code(Text) | name(Text)

fn by_code(label: Label) -> Likeness { :code(label.code.trim_start_chars("0")) }

fn by_name(label: Label) -> Likeness { :name(text_search.fold(label.name)) }

spec fn lacks_row(district: District, year: Year, rows: [Figure]) -> Bool {
  is_there(district, year)
    and not any row in rows { row.year == year and is_same(district.label, row.district) }
}

// Whether every missing row of the two years is listed exactly once, and nothing else is.
pub spec fn lists_missing_rows(found: [Doubt], past: History, period: Period) -> Bool {
  (every doubt in found { doubt.district < past.districts.size })
    and every id, district in past.districts {
      every year: Year {
        is_compared = year == period.earlier or year == period.later
        found.count(doubt => doubt.district == id and doubt.year == year)
          == if is_compared and lacks_row(district, year, past.figures) { 1 } else { 0 }
      }
    }
}

spec fn has_like_code(row: Figure, label: Label) -> Bool {
  row.district.code.trim_start_chars("0") == label.code.trim_start_chars("0")
}

spec fn is_lookalike(row: Figure, doubt: Doubt, past: History) -> Bool {
  district = past.districts.get(doubt.district) else return false
  if row.year != doubt.year { return false }
  if any other in past.figures {
    other.year == doubt.year and has_like_code(other, district.label)
  } {
    has_like_code(row, district.label)
  } else {
    text_search.fold(row.district.name) == text_search.fold(district.label.name)
  }
}

spec fn bears(label: Label, likeness: Likeness) -> Bool {
  match likeness {
    :code(code) => code == label.code.trim_start_chars("0")
    :name(name) => name == text_search.fold(label.name)
  }
}

// Whether the doubt's likeness picks out just its lookalikes.
spec fn has_right_likeness(doubt: Doubt, past: History) -> Bool {
  every row in past.figures {
    is_lookalike(row, doubt, past)
      == (row.year == doubt.year and bears(row.district, doubt.likeness))
  }
}

spec fn adds_lookalike(side: Side, year: Year, found: [Doubt], past: History) -> Bool {
  any id in side.districts {
    any row in past.figures {
      row.year == year
        and past.districts.get(id) is some(district)
        and is_same(district.label, row.district)
        and any doubt in found { is_lookalike(row, doubt, past) }
    }
  }
}

pub spec fn is_suspect(area: Area, found: [Doubt], past: History, period: Period) -> Bool {
  comparison.has_both_totals(area)
    and (adds_lookalike(area.before, period.earlier, found, past)
      or adds_lookalike(area.after, period.later, found, past))
}

// In order of code, year and name.
pub fn find(past: History, period: Period) -> List<Doubt> {
  claim lists_missing_rows(result, past, period)
  claim every doubt in result { has_right_likeness(doubt, past) }

  found = find_in(past, period.earlier) + find_in(past, period.later)
  found.sorted_by(doubt => {
    label = past.districts[doubt.district].label
    (copy label.code, doubt.year, text_search.fold(label.name))
  })
}

fn find_in(past: History, year: Year) -> List<Doubt> {
  claim every doubt in result {
    doubt.year == year and doubt.district < past.districts.size and has_right_likeness(doubt, past)
  }

  claim every id, district in past.districts {
    result.count(doubt => doubt.district == id and doubt.year == year)
      == if lacks_row(district, year, past.figures) { 1 } else { 0 }
  }

  missing = missing_in(past, year)
  if missing.is_empty() { return [] }  // Files that agree don't pay for the lookups.
  (places, alike) = (first_places(past), rows_by_likeness(past.figures, year))
  missing.map(district => {
    label = past.districts[district].label
    likeness = if alike.has(by_code(label)) { by_code(label) } else { by_name(label) }
    rows = alike.get(likeness)
    Doubt {
      district,
      year,
      place: places.get(label.key()) else panic("the files name every district"),
      likeness,
      lookalike_count: rows?.size else 0,
      first_lookalike: rows.map(found => copy past.figures[found[0]]),
    }
  })
}

fn missing_in(past: History, year: Year) -> List<Id> {
  claim every id in result { id < past.districts.size }
  claim every id, district in past.districts {
    result.count_of(id) == if lacks_row(district, year, past.figures) { 1 } else { 0 }
  }

  var missing = List<Id>()
  for id, district in past.districts {
    if district.exists_in(year) and not district.listed_in.has(year) { missing.push(id) }
  }

  missing
}

fn first_places(past: History) -> Map<LabelKey, Place> {
  var places = Map<LabelKey, Place>()
  for row in past.figures {
    _ = places.get_or_insert(row.district.key(), Place { file: :figures, line: row.line })
  }

  for row in past.changes {
    place = Place { file: :changes, line: row.line }
    _ = places.get_or_insert(row.from.key(), place)
    _ = places.get_or_insert(row.to.key(), place)
  }

  places
}

// Returns the positions of the year's rows, each under both its code and its name.
fn rows_by_likeness(rows: [Figure], year: Year) -> Map<Likeness, List<Size>> {
  claim every likeness: Likeness {
    result.has(likeness) == any row in rows { row.year == year and bears(row.district, likeness) }
  }

  var alike = Map<Likeness, List<Size>>()
  for at, row in rows {
    if row.year != year { continue }
    alike.get_or_insert(by_code(row.district), []).push(at)
    alike.get_or_insert(by_name(row.district), []).push(at)
  }

  alike
}

// Returns, for each area, whether it has both totals and adds up a lookalike.
pub fn find_suspects(
  past: History,
  period: Period,
  found: [Doubt],
  compared: [Area],
) -> List<Bool> {
  proved require every doubt in found { has_right_likeness(doubt, past) }
  proved require every area in compared {
    comparison.adds_up(area.before, past, area.members, period.earlier)
      and comparison.adds_up(area.after, past, area.members, period.later)
  }

  claim result.size == compared.size
  claim every at, area in compared { result[at] == is_suspect(area, found, past, period) }

  if found.is_empty() { return List.filled(compared.size, false) }
  sought = Set.of(found.map(doubt => (doubt.year, copy doubt.likeness)))
  prove every area in compared {
    if comparison.has_both_totals(area) {
      adds_lookalike(area.before, period.earlier, found, past)
          == bears_likeness(area.before, period.earlier, found, past)
        and adds_lookalike(area.after, period.later, found, past)
          == bears_likeness(area.after, period.later, found, past)
    }
  } by {
    label_stands_for_row(past, area.before, period.earlier, found)

    // The area has both totals, so the same goes for its districts in the later year.
    label_stands_for_row(past, area.after, period.later, found)
  }

  compared.map(area => {
    area.totals() is not none
      and (has_lookalike(past, area.before, period.earlier, sought)
        or has_lookalike(past, area.after, period.later, sought))
  })
}

spec fn bears_likeness(side: Side, year: Year, found: [Doubt], past: History) -> Bool {
  any id in side.districts {
    past.districts.get(id) is some(district)
      and any doubt in found { doubt.year == year and bears(district.label, doubt.likeness) }
  }
}

// A district that has a figure has a row with its code and name, so its label can stand for that
// row.
proof fn label_stands_for_row(past: History, side: Side, year: Year, found: [Doubt]) {
  require every doubt in found { has_right_likeness(doubt, past) }
  require every id in side.districts {
    id < past.districts.size and past.districts[id].counts.has(year)
  }

  claim adds_lookalike(side, year, found, past) == bears_likeness(side, year, found, past)

  prove every id in side.districts {
    any row in past.figures {
      row.year == year and is_same(past.districts[id].label, row.district)
    }
  }
}

fn has_lookalike(past: History, side: Side, year: Year, sought: Set<(Year, Likeness)>) -> Bool {
  side.districts.any(id => {
    label = past.districts[id].label
    sought.has((year, by_code(label))) or sought.has((year, by_name(label)))
  })
}
