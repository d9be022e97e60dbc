import ./muddle { Muddle }
import ./printout
import ./report { Order, Report }
import ./samples { decade, example, example_with, history_of, zeros }

// The rows that --doubts prints.
fn listed(past: History) -> List<Text> {
  printout.doubts_to_csv(past, find(past, decade)).lines()[1..].map(line => copy line)
}

// The rows that the printed comparison marks.
fn suspects(past: History) -> List<Text> {
  text = printout.to_csv(past, Report.of(past, decade))
  text.lines().filter_map(line => line.strip_suffix(",yes").map(rest => copy rest))
}

test "a blank row is no doubt" { expect listed(example()).is_empty() }

test "codes that lost their zeros are doubts, and look like the rows that kept them" {
  expect listed(zeros()) == [
    "2020,01,Ash,figures,2,0,,,",
    "2010,1,Ash,changes,2,1,01,Ash,2",
    "2010,2,Birch,changes,2,1,02,Birch,3",
    "2020,2,Birch,changes,2,1,02,Birch,5",
  ]
}

test "two spellings of a name are two doubts, whose areas aren't compared and so aren't suspect" {
  past = example_with("2020,109,Ivy Cross,", "2020,109,Ivycross,")
  expect suspects(past).is_empty()
  expect listed(past) == [
    "2010,109,Ivycross,figures,26,1,109,Ivy Cross,18",
    "2020,109,Ivy Cross,figures,10,1,109,Ivycross,26",
  ]
}

test "a merger that isn't listed is a doubt with no lookalike" {
  past = example_with("2014,merger,106,Fenwick,104,Dunmere\n", "")
  expect listed(past) == ["2020,106,Fenwick,figures,7,0,,,"]

  // So an area can be wrong without being suspect.
  expect suspects(past).is_empty()
  expect printout.to_csv(past, Report.of(past, decade)).contains("\nDunmere,104,104,11800,12650,")
}

const namesakes = "2010,1,Ash,10\n2010,2,Ash,20\n2010,3,Ash,30\n2020,3,Ash,35\n2020,2,Ash,31"

test "rows with the name are lookalikes only if none has the code" {
  expect listed(history_of([namesakes])) == ["2020,1,Ash,figures,2,2,3,Ash,5"]
  expect listed(history_of([namesakes, "2020,001,Elm,5"]))
    == ["2010,001,Elm,figures,7,1,1,Ash,2", "2020,1,Ash,figures,2,1,001,Elm,7"]
}

test "the area of every lookalike is suspect, and not just the first's" {
  expect suspects(history_of([namesakes])) == ["Ash,2,2,20,31,11,55.0", "Ash,3,3,30,35,5,16.7"]
  expect suspects(history_of([namesakes, "2020,001,Elm,5"])).is_empty()
}

test "a row is a lookalike only in the doubt's own year" {
  (listed_year, count) = each((2010, 0), (2020, 1))
  rows = "2010,1,Ash,5\n2020,1,Elm,6\n{listed_year},2,Ash,7"
  expect suspects(history_of([rows], ["2015,rename,1,Ash,1,Elm"])).size == count
}

test "a district that lived on through a change points to its row from before it" {
  past = history_of(["2010,1,A,5", "2010,2,B,6", "2010,3,C,", "2020,3,C,"], ["2015,merger,1,A,2,B"])
  expect listed(past) == ["2020,2,B,figures,3,0,,,"]
}

// What follows is a slow model, which goes through all the rows for each question.
fn same_name(one: Label, other: Label) -> Bool {
  text_search.fold(one.name) == text_search.fold(other.name)
}

fn same_label(one: Label, other: Label) -> Bool { one.code == other.code and same_name(one, other) }

fn model_doubts(past: History) -> List<(Label, Year)> {
  var found = List<(Label, Year)>()
  for district in past.districts.sorted_by(each => text_search.fold(each.label.name)) {
    for year in [decade.earlier, decade.later] {
      has_row =
        past.figures.any(row => row.year == year and same_label(row.district, district.label))
      if district.exists_in(year) and not has_row { found.push((district.label, year)) }
    }
  }

  found.sorted_by(((label, year)) => (copy label.code, year))
}

fn model_lookalikes(past: History, label: Label, year: Year) -> List<Figure> {
  rows = past.figures.filter(row => row.year == year)
  coded = rows.filter(row => row.district.code.pad_start(9, '0') == label.code.pad_start(9, '0'))
  if coded.is_empty() { rows.filter(row => same_name(row.district, label)) } else { coded }
}

fn model_place(past: History, label: Label) -> Text {
  figures = past.figures.filter(row => same_label(row.district, label))
  if figures.map(row => row.line).min() is some(line) { return "figures,{line}" }
  changes = past.changes.filter(row => same_label(row.from, label) or same_label(row.to, label))
  "changes,{changes.map(row => row.line).min() else panic("nothing names it")}"
}

test "the doubts are those that a search of every row finds" (files: Muddle) {
  past = files.history()
  expect listed(past) == model_doubts(past).map(((label, year)) => {
    alike = model_lookalikes(past, label, year)
    first =
      alike.min_by(row => row.line).map(row => "{row.district.code},{row.district.name},{row.line}")
    "{year},{label.code},{label.name},{model_place(past, label)},{alike.size},{first else ",,"}"
  })
}

test "in any order, just the compared areas that add up a lookalike are marked" (
  files: Muddle,
  order: Order,
) {
  past = files.history()
  lookalikes = model_doubts(past).flat_map(((label, year)) => model_lookalikes(past, label, year))
  shown = Report.of(past, decade, order)
  text = printout.to_csv(past, shown)
  expected = shown.areas.map(area => {
    area.before.total is not none and area.after.total is not none and lookalikes.any(row => {
      side = if row.year == decade.earlier { area.before } else { area.after }
      side.districts.any(id => same_label(past.districts[id].label, row.district))
    })
  })

  expect text.lines()[1..].map(line => line.ends_with(",yes")) == expected
  expect shown.suspect_count() == expected.filter(is_suspect => is_suspect).size
}
