// Finds where the two files disagree: the districts that are taken to be there in a year but have
// no row for it, and the rows that may have been meant for them.
import text_search
import ./areas { Period }
import ./comparison { Area, Side }
import ./figures { Figure }
import ./history { History, Id }
import ./sheet { Label, LabelKey, Year }

pub type File = figures | changes

pub data Place { file: File, line: Size }

// `place` is where the files first name the district. Namesakes can each have thousands of
// lookalikes, so only the first is kept.
pub data Doubt {
  district: Id,
  year: Year,
  place: Place,
  likeness: Likeness,
  lookalike_count: Size,
  first_lookalike: Figure?,
}

// What a doubt has in common with its lookalikes.
pub type Likeness = code(Text) | name(Text)

fn by_code(label: Label) -> Likeness { :code(label.code.trim_start_chars("0")) }

fn by_name(label: Label) -> Likeness { :name(text_search.fold(label.name)) }

// In order of code, year and name.
pub fn find(past: History, period: Period) -> List<Doubt> {
  found = find_in(past, period.earlier) + find_in(past, period.later)
  found.sorted_by(doubt => {
    label = past.districts[doubt.district].label
    (copy label.code, doubt.year, text_search.fold(label.name))
  })
}

fn find_in(past: History, year: Year) -> List<Doubt> {
  missing = missing_in(past, year)
  if missing.is_empty() { return [] }  // Files that agree don't pay for the lookups.
  (places, alike) = (first_places(past), rows_by_likeness(past.figures, year))
  missing.map(district => {
    label = past.districts[district].label
    likeness = if alike.has(by_code(label)) { by_code(label) } else { by_name(label) }
    rows = alike.get(likeness)
    Doubt {
      district,
      year,
      place: places.get(label.key()) else panic("the files name every district"),
      likeness,
      lookalike_count: rows?.size else 0,
      first_lookalike: rows.map(found => copy past.figures[found[0]]),
    }
  })
}

fn missing_in(past: History, year: Year) -> List<Id> {
  var missing = List<Id>()
  for id, district in past.districts {
    if district.exists_in(year) and not district.listed_in.has(year) { missing.push(id) }
  }

  missing
}

fn first_places(past: History) -> Map<LabelKey, Place> {
  var places = Map<LabelKey, Place>()
  for row in past.figures {
    _ = places.get_or_insert(row.district.key(), Place { file: :figures, line: row.line })
  }

  for row in past.changes {
    place = Place { file: :changes, line: row.line }
    _ = places.get_or_insert(row.from.key(), place)
    _ = places.get_or_insert(row.to.key(), place)
  }

  places
}

// Returns the positions of the year's rows, each under both its code and its name.
fn rows_by_likeness(rows: [Figure], year: Year) -> Map<Likeness, List<Size>> {
  var alike = Map<Likeness, List<Size>>()
  for at, row in rows {
    if row.year != year { continue }
    alike.get_or_insert(by_code(row.district), []).push(at)
    alike.get_or_insert(by_name(row.district), []).push(at)
  }

  alike
}

// Returns, for each area, whether it has both totals and adds up a lookalike.
pub fn find_suspects(
  past: History,
  period: Period,
  found: [Doubt],
  compared: [Area],
) -> List<Bool> {
  if found.is_empty() { return List.filled(compared.size, false) }
  sought = Set.of(found.map(doubt => (doubt.year, copy doubt.likeness)))
  compared.map(area => {
    area.totals() is not none
      and (has_lookalike(past, area.before, period.earlier, sought)
        or has_lookalike(past, area.after, period.later, sought))
  })
}

// Each district of a side with a total has a row, whose code and name are the district's.
fn has_lookalike(past: History, side: Side, year: Year, sought: Set<(Year, Likeness)>) -> Bool {
  side.districts.any(id => {
    label = past.districts[id].label
    sought.has((year, by_code(label))) or sought.has((year, by_name(label)))
  })
}
