import csv
import ./figures
import ./samples { decade, example, history_of }

fn printed(past: History) -> Text { to_csv(past, Report.of(past, decade)) }

test "each area has a row, with its codes and totals in both years" {
  expect printed(example()).lines() == [
    "area,codes_2010,codes_2020,population_2010,population_2020,change,percent,suspect",
    "Carrow Vale + East Carrow,103|105,111|115,58600,66050,7450,12.7,",
    "Dunmere,104|106,104,13900,12650,-1250,-9.0,",
    "Hartwell + Newhaven,108,101|108,10450,12750,2300,22.0,",
    "Kingsmead,107,107,15100,14200,-900,-6.0,",
    "Moorside,110,114,11950,13400,1450,12.1,",
    "Ivy Cross,109,109,,2050,,,",
  ]
}

test "a name with a comma is quoted, and growth from zero has no percentage" {
  past = history_of([`2010,1,"Ash, Upper",0`, `2020,1,"Ash, Upper",4`])
  expect printed(past).lines()[1] == `"Ash, Upper",1,1,0,4,4,,`
}

test "a cell that a spreadsheet would misread is left as it is" {
  past = history_of(["2010,007,=A1,4", "2020,007,=A1,4"])
  expect printed(past).lines()[1] == "=A1,007,007,4,4,0,0.0,"
}

test "a fall that rounds to nothing keeps its sign" {
  past = history_of(["2010,1,A,10000", "2020,1,A,9999"])
  expect printed(past).lines()[1] == "A,1,1,10000,9999,-1,-0.0,"
}

test "a reused code is listed only for the district that had it in that year" {
  past = history_of(["2010,1,A,10", "2020,2,A,11", "2020,1,Z,99"], ["2015,rename,1,A,2,A"])
  expect printed(past).lines()[1..] == ["A,1,2,10,11,1,10.0,yes", "Z,,1,,99,,,"]
}

test "a blank figure still says whose code it was" {
  expect printed(history_of(["2010,1,A,", "2020,1,Z,99"])).lines()[1..]
    == ["A,1,,,,,,", "Z,,1,,99,,,"]
}

test "a code is left out if nothing says which of two districts had it" {
  past = history_of(["2000,1,A,5", "2010,2,B,6", "2020,1,Z,99"])
  expect printed(past).lines()[1..] == ["A,,,,,,,", "B,2,2,6,,,,", "Z,,1,,99,,,"]
}

// There are so few codes and names that they're often reused, with no change to say so.
type Choice = Int where 0 <= it <= 2
data Counted { year: Choice, code: Choice, name: Choice, is_blank: Bool }
data Renamed { year: Choice, code: Choice, name: Choice, new_code: Choice, new_name: Choice }

test "a map of either year has each code in one area at most, and each row's code in its own" (
  counted: List<Counted>,
  renamed: List<Renamed>,
) {
  rows = Map.of(counted, row => ((row.year, row.code), row)).values()
  figure_rows = rows.map(row => {
    "{2000 + 10 * row.year},{row.code},N{row.name},{if row.is_blank { "" } else { "5" }}"
  })

  change_rows = renamed.first_items(1).map(row => {
    "{2005 + 10 * row.year},rename,{row.code},N{row.name},{row.new_code},N{row.new_name}"
  })

  past = history_of(figure_rows.map(row => row[..]), change_rows.map(row => row[..])) catch _ {
    return
  }

  shown = Report.of(past, decade)
  lines = csv.rows(to_csv(past, shown), ',')
  for column in [1, 2] {
    cells = lines[1..].map(line => line[column].split('|').filter(code => not code.is_empty()))
    drawn = cells.flat_map(codes => copy codes)
    expect Set.of(drawn).size == drawn.size
    for row in rows.filter(each => each.year == column) {
      at = cells.find_where(codes => codes.has("{row.code}")) else panic("a row isn't on the map")
      side = if column == 1 { shown.areas[at].before } else { shown.areas[at].after }
      expect side.districts.any(
        id => past.districts[id].label.title() == "N{row.name} ({row.code})"
      )
    }
  }
}

// A heading, a code and a name are all the text that's printed.
test "whatever the figures have in them, nothing that's printed can control a terminal" (
  text: Text,
  char: u8,
  place: Choice,
) {
  cells = List.filled_by(3, at => if at == place { "a{Char(char)}{text}" } else { "a" })
  var file = csv.Writer.for_programs(',')
  file.write_row(["year", "code", "name", cells[0]])
  file.write_row(["2010", cells[1], cells[2], "5"])
  loaded = figures.parse(file.take_text()).check() catch _ { return }
  for line in printed(history.build(loaded, [])).split('\n') {
    expect not line.char_list().any(each => each is '\u{0}'..='\u{1f}' | '\u{7f}'..='\u{9f}')
  }
}
