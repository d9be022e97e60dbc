// Reads the file of figures, which has a row for each district in each year.
import text_search
import ./sheet { BadYear, Label, Mistake, Row, Sheet, Year }

// A count, such as of people. Unlike a rate or an average, it can be added up.
pub type Count = Int where it >= 0

// `count` is none if its cell was blank.
pub data Figure { line: Size, year: Year, district: Label, count: Count? }

// `measure` is the heading of the column that the counts came from.
pub type Figures { pub readonly measure: Text, pub readonly rows: List<Figure> }
  // A code has one row in a year, so no figure can overwrite another.
  claim @rows.all_distinct(row => (row.year, row.district.code))

// A file whose cells are all good, though its rows may still clash with each other.
pub data Unchecked { measure: Text, rows: List<Figure> }

const label_headings = ["year", "code", "name"]

// `heading` chooses the column of counts, and is needed only if there are several.
pub fn parse(text: Str, heading: Str? = none) -> Unchecked {
  source = sheet.parse(text)
  (year_column, code_column) = (source.column("year"), source.column("code"))
  (name_column, count_column) = (source.column("name"), find_count_column(source, heading))
  measure = source.headings[count_column]
  if sheet.has_control_char(measure) {
    fail Mistake { line: 1, message: "the heading of the figures has a control character in it" }
  }

  rows = source.parse_rows(row => {
    year = parse_year(row, year_column)
    district = row.label(code_column, name_column)
    Figure { line: row.line, year, district, count: parse_count(row, count_column) }
  })

  if rows.is_empty() { fail Mistake { line: 1, message: "there are no figures" } }
  Unchecked { measure, rows }
}

// Fails at the first clash between rows.
pub fn Unchecked.check(take self) -> Figures {
  check_codes_are_unique(@rows)
  check_totals_fit(@rows)
  Figures { measure: @measure, rows: @rows }
}

fn find_count_column(source: Sheet, heading: Str?) -> Size {
  offered = source.headings.filter(each => not each.is_empty() and not label_headings.has(each))
  if offered.is_empty() {
    fail Mistake { line: 1, message: "there's no column of figures beside year, code and name" }
  }

  candidates = if heading is some(given) { best_matches(given, offered) } else { copy offered }
  [only] = candidates[..] else fail Mistake {
    line: 1,
    message: "choose the column of figures with --column, from: {offered.join(", ")}",
  }

  source.column(only)
}

// Two headings can differ only in case, as il and İl do, so an exact match beats any other.
fn best_matches(given: Str, headings: [Text]) -> List<Text> {
  exact = headings.filter(each => each == sheet.tidy_heading(given))
  if exact.is_empty() {
    headings.filter(each => text_search.equals_no_case(each, given))
  } else {
    exact
  }
}

fn parse_year(row: Row, column: Size) -> Year {
  cell = row.cells[column]
  year_in(cell) catch bad { fail row.mistake("\"{cell}\" isn't a year{bad.advice}") }
}

fn year_in(cell: Str) -> Year {
  sheet.year_of(cell.parse_digits(10) else fail BadYear.unreadable)
}

// Separators are refused, since 1,234 and 1.234 mean different things in different countries.
fn parse_count(row: Row, column: Size) -> Count? {
  cell = row.cells[column]
  if cell.is_empty() { return none }
  if cell.parse_digits(10) is some(number) and Count.of(number) is some(count) { return count }
  fail row.mistake("\"{cell}\" isn't a count: use digits alone, or a blank if it's unknown")
}

fn check_codes_are_unique(rows: [Figure]) {
  claim if succeeds { rows.all_distinct(row => (row.year, row.district.code)) }

  var lines = Map<(Int, Text), Size>()
  for row in rows {
    key = (Int(row.year), copy row.district.code)
    if lines.get(key) is some(first_line) {
      message = "code {row.district.code} already has a row for {row.year}, on line {first_line}"
      fail Mistake { line: row.line, message }
    }

    lines[key] = row.line
  }
}

// After this, no total of one year's figures can overflow.
fn check_totals_fit(rows: [Figure]) {
  var totals = Map<Int, Int>()
  for row in rows {
    count = row.count else continue
    edit total = totals.get_or_insert(row.year, 0)
    total = total.checked_add(count) else fail Mistake {
      line: row.line,
      message: "the total for {row.year} is too large to count",
    }
  }
}
