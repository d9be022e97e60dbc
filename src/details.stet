// Lays out a district's figures in the room that there is, and in pages if they don't all fit.
import extra/tui
import ./family
import ./history { History, Id }
import ./wording

// A note that's cut to this many lines still says that the code is reused.
const min_note_lines = 2

// The figures from `start` up to `end`, which isn't included.
pub data Page { start: Size, end: Size }

// `note` has the lines about a reused code, and `lead` those that the figures follow on from. Each
// of `figures` is a year with its figure, and is never broken across lines.
pub type Details {
  pub readonly note: List<Text>,
  lead: List<Text>,
  figures: List<Text>,
  columns: Size,
  rows: Size,
}

// Any district's details can be read in 36 columns by 4 rows: two for the note, one for the lead,
// and one for the longest figure.
pub fn Details.of(past: History, id: Id, columns: Size, rows: Size) -> Details {
  district = past.districts[id]
  years = past.years.filter(year => district.exists_in(year))
  lead = if years.is_empty() {
    "It wasn't there in any year that has figures."
  } else {
    "{past.measure} in"
  }

  var details = Details {
    note: reuse_note(past, id, columns),
    lead: wrap(lead, columns),
    figures: years.map(year => "{year}: {wording.count(district.counts.get(year))}"),
    columns,
    rows,
  }

  // The heading and the note can be of any length, so they give way to the figures.
  whole = Page { start: 0, end: years.size }
  if details.excess_lines(whole) > 0 and not years.is_empty() {
    heading_columns = max(0, columns - tui.display_width(" in …"))
    details.lead = ["{tui.truncate(past.measure, heading_columns)} in"]
  }

  kept = max(min_note_lines, details.note.size - details.excess_lines(whole))
  if kept < details.note.size {
    details.note[kept - 1] = tui.truncate("{details.note[kept - 1]} …", columns)
    details.note.truncate(kept)
  }

  details
}

fn reuse_note(past: History, id: Id, columns: Size) -> List<Text> {
  unrelated = family.unrelated_with_same_code(past, id)
  if unrelated.is_empty() { return [] }
  code = tui.truncate(past.districts[id].label.code, columns / 2)
  others = unrelated.map(other => past.districts[other].label.name[..]).join(", ")
  wrap("Code {code} is also used for an unrelated district: {others}.", columns)
}

fn wrap(text: Str, columns: Size) -> List<Text> {
  tui.wrap([tui.Run { text }], columns)
    .map(runs => copy runs.map(run => run.text[..]).join("").trim_end())
}

// The lead and the page's figures, with "…" at each end where there are more.
pub fn Details.figure_lines(self, page: Page) -> List<Text> {
  var items = @figures[page.start..page.end].map(figure => figure[..])
  if page.start > 0 { items.insert(0, "…") }
  if page.end < @figures.size { items.push("…") }

  var lines = copy @lead
  for index, item in items {
    longer = "{lines[lines.size - 1]}{if index == 0 { " " } else { " · " }}{item}"
    if tui.display_width(longer) <= @columns {
      lines[lines.size - 1] = longer
    } else {
      lines.push(item)
    }
  }

  lines
}

fn Details.excess_lines(self, page: Page) -> Int { @note.size + @figure_lines(page).size - @rows }

// The latest page comes first. Each has as many figures as fit, and one even if none does.
pub fn Details.pages(self) -> List<Page> {
  // The pages run from the latest figure to the earliest, and skip or repeat none.
  claim result.size > 0 and result[0].end == @figures.size and result[result.size - 1].start == 0
  claim every at in 1..result.size { result[at].end == result[at - 1].start }
  claim every page in result { page.start < page.end or @figures.is_empty() }

  var pages = List<Page>(), end = @figures.size
  loop {
    var start = max(0, end - 1)
    while start > 0 and @excess_lines(Page { start: start - 1, end }) <= 0 { start -= 1 }
    pages.push(Page { start, end })
    if start == 0 { return pages }
    end = start
  }
}
