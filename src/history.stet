// Every district that there has been, and how ground passed between them.
//
// A District here has one name and one boundary for its whole life. Any change ends it and begins
// another, even if that has the same code and name. Codes are only used to read the files, and from
// then on a district is known by its Id.
import ./changes { Change, Kind }
import ./figures { Count, Figure, Figures }
import ./reform
import ./sheet { Label, LabelKey, Mistake, Year }

// A position in `History.districts`.
pub type Id = Size

// Some or all of the ground of `from` became part of `to`.
pub data Link { from: Id, to: Id, year: Year, kind: Kind }

// `began` is none if no listed change made the district, and `ended` if none ended it. Ground
// doesn't appear or vanish, so such a district is taken to be there in the years that have no
// figure for it.
pub data District {
  label: Label,
  began: Year? = none,
  ended: Year? = none,
  counts: Map<Year, Count> = Map(),
  origins: List<Link> = [],
  fates: List<Link> = [],
}

// A year's changes come before its figures.
pub fn District.exists_in(self, year: Year) -> Bool {
  (@began else year) <= year and not (@ended is some(last) and last <= year)
}

// `years` are those that have figures. They and the links are in order of time.
pub data History { measure: Text, years: List<Year>, districts: List<District>, links: List<Link> }
  where every link in links { link.from < districts.size and link.to < districts.size }

// The files disagree, and this says which one's line shows it.
pub type Conflict = in_figures(Mistake) | in_changes(Mistake)

pub fn build(loaded: Figures, listed: [Change]) -> History {
  figures_by_year = loaded.rows.group_by(row => row.year)
  changes_by_year = listed.sorted_by(row => row.date).group_by(row => row.year())

  var builder = Builder {}
  for year in Set.of(figures_by_year.keys() + changes_by_year.keys()).keys().sorted() {
    if changes_by_year.get(year) is some(rows) {
      for _, same_date in rows.group_by(row => row.date) {
        builder.apply_reform(same_date) catch e { fail Conflict.in_changes(e) }
      }
    }

    if figures_by_year.get(year) is some(rows) {
      for row in rows {
        builder.add_figure(row) catch e { fail Conflict.in_figures(e) }
      }
    }
  }

  years = figures_by_year.keys().sorted()
  History { measure: loaded.measure, years, districts: builder.districts, links: builder.links }
}

// Goes through the files in order of time. `by_label` and `by_code` give the latest district to
// have each, which may have ended.
type Builder {
  districts: List<District> = [],
  links: List<Link> = [],
  by_label: Map<LabelKey, Id> = Map(),
  by_code: Map<Text, Id> = Map(),
}

fn Builder.living(self, id: Id?) -> Id? {
  if id is some(known) and @districts[known].ended is none { known } else { none }
}

fn Builder.add(edit self, take district: District) -> Id {
  id = @districts.size
  @by_label[district.label.key()] = id
  if @living(@by_code.get(district.label.code)) is none { @by_code[district.label.code] = id }
  @districts.push(district)
  id
}

// Returns the district that a row refers to, which is added if this is the first word of it.
fn Builder.find_or_add(edit self, label: Label, line: Size) -> Id {
  id = @by_label.get(label.key()) else return @add(District { label })
  if @districts[id].ended is some(year) {
    advice = "if it lived on, list a change from it to itself, or else correct the date"
    fail Mistake { line, message: "the changes say that {label.title()} ended in {year}: {advice}" }
  }

  id
}

fn Builder.add_figure(edit self, figure: Figure) {
  id = @find_or_add(figure.district, figure.line)
  @by_code[figure.district.code] = id
  if figure.count is some(count) { @districts[id].counts[figure.year] = count }
}

// All the old districts end before any new one begins, so that codes can be swapped or passed on.
fn Builder.apply_reform(edit self, listed: [Change]) {
  rows = reform.complete(listed, key => @living(@by_label.get(key)) is not none)
  var sources = List<Id>()
  for row in rows { sources.push(@find_or_add(row.from, row.line)) }
  for index, row in rows { @districts[sources[index]].ended = row.year() }

  var begun = Map<LabelKey, Id>()
  for index, row in rows {
    key = row.to.key()
    if not begun.has(key) { begun[key] = @begin(row) }
    link = Link { from: sources[index], to: begun[key], year: row.year(), kind: row.kind }
    @links.push(link)
    @districts[link.from].fates.push(link)
    @districts[link.to].origins.push(link)
  }
}

// If the code is still in use, we can't tell whether its holder's ground is part of the new
// district.
fn Builder.begin(edit self, row: Change) -> Id {
  holder = @living(@by_code.get(row.to.code)) else @living(@by_label.get(row.to.key()))
  if holder is some(id) {
    title = @districts[id].label.title()
    message = "code {row.to.code} still belongs to {title}: list what became of that district"
    fail Mistake { line: row.line, message }
  }

  @add(District { label: row.to, began: row.year() })
}
