// Lays out a district's figures in the room that there is, and in pages if they don't all fit.
import extra/tui
import ./family
import ./history { History, Id }
import ./wording

// A note that's cut to this many lines still says that the code is reused.
const min_note_lines = 2

// The figures from `start` up to `end`, which isn't included.
pub data Page { start: Size, end: Size }

// A year with its figure, or the mark for more of them. It's never broken across lines.
data Item { text: Text, width: Size }

fn Item.of(text: Str) -> Item { Item { text, width: tui.display_width(text) } }

const more = Item.of("…")

// What comes before an item.
table Gap  | text: Str | width: Size {
  space    | " "       | 1
  dot      | " · "     | 3
  new_line | "\n"      | 0
}

// `note` has the lines about a reused code, and `lead` those that the figures follow on from.
pub type Details {
  pub readonly note: List<Text>,
  lead: List<Text>,
  figures: List<Item>,
  columns: Size,
  rows: Size,
}

// Any district's details can be read in 36 columns by 4 rows: two for the note, one for the lead,
// and one for the longest figure.
pub fn Details.of(past: History, id: Id, columns: Size, rows: Size) -> Details {
  district = past.districts[id]
  years = past.years.filter(year => district.exists_in(year))
  lead = if years.is_empty() {
    "It wasn't there in any year that has figures."
  } else {
    "{past.measure} in"
  }

  var details = Details {
    note: reuse_note(past, id, columns),
    lead: wrap(lead, columns),
    figures: years.map(year => Item.of("{year}: {wording.count(district.counts.get(year))}")),
    columns,
    rows,
  }

  // The heading and the note can be of any length, so they give way to the figures.
  whole = Page { start: 0, end: years.size }
  if details.excess_lines(whole) > 0 and not years.is_empty() {
    heading_columns = max(0, columns - tui.display_width(" in …"))
    details.lead = ["{tui.truncate(past.measure, heading_columns)} in"]
  }

  kept = max(min_note_lines, details.note.size - details.excess_lines(whole))
  if kept < details.note.size {
    details.note[kept - 1] = tui.truncate("{details.note[kept - 1]} …", columns)
    details.note.truncate(kept)
  }

  details
}

fn reuse_note(past: History, id: Id, columns: Size) -> List<Text> {
  unrelated = family.unrelated_with_same_code(past, id)
  if unrelated.is_empty() { return [] }
  code = tui.truncate(past.districts[id].label.code, columns / 2)
  others = unrelated.map(other => past.districts[other].label.name[..]).join(", ")
  wrap("Code {code} is also used for an unrelated district: {others}.", columns)
}

fn wrap(text: Str, columns: Size) -> List<Text> {
  tui.wrap([tui.Run { text }], columns)
    .map(runs => copy runs.map(run => run.text[..]).join("").trim_end())
}

// Goes through the page's figures, with "…" at each end where there are more. It builds no text,
// since finding the pages calls it for every year.
fn Details.lay_out(self, page: Page, put: fn(Gap, Item)) {
  first = max(0, page.start - 1)
  var column = tui.display_width(@lead[@lead.size - 1])
  for at in first..min(page.end + 1, @figures.size) {
    item = if page.start <= at < page.end { @figures[at] } else { more }
    var gap = if at == first { Gap.space } else { Gap.dot }
    if column + gap.width + item.width > @columns { (gap, column) = (:new_line, 0) }
    column += gap.width + item.width
    put(gap, item)
  }
}

pub fn Details.figure_lines(self, page: Page) -> List<Text> {
  var text = @lead.join("\n")
  @lay_out(page, (gap, item) => text.add(gap.text + item.text))
  text.lines().map(line => copy line)
}

fn Details.excess_lines(self, page: Page) -> Int {
  var lines = @note.size + @lead.size
  @lay_out(page, (gap, _) => {
    if gap is :new_line { lines += 1 }
  })

  lines - @rows
}

// The latest page comes first. Each has as many figures as fit, and one even if none does.
pub fn Details.pages(self) -> List<Page> {
  // The pages run from the latest figure to the earliest, and skip or repeat none.
  claim result.size > 0 and result[0].end == @figures.size and result[result.size - 1].start == 0
  claim every at in 1..result.size { result[at].end == result[at - 1].start }
  claim every page in result { page.start < page.end or @figures.is_empty() }

  var pages = List<Page>(), end = @figures.size
  loop {
    var start = max(0, end - 1)
    while start > 0 and @excess_lines(Page { start: start - 1, end }) <= 0 { start -= 1 }
    pages.push(Page { start, end })
    if start == 0 { return pages }
    end = start
  }
}
