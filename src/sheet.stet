// What the two input files have in common: CSV with a heading row, and cells that hold years, codes
// and names.
import csv
import text_search
import unicode

// A smaller number is a slip, such as 15 for 2015, and would put its row before all the others.
const earliest_year = 1000

pub type Year = Int where earliest_year <= it <= 9999

// Why a cell has no year. `advice` ends the message about it.
pub table BadYear | advice: Str {
  unreadable      | ""
  too_early       | ": use a four-digit year, from {earliest_year} on"
}

// Something that's wrong on a line of an input file.
pub data Mistake { line: Size, message: Text }

// One mistake for each row that has a bad cell, in order of line.
pub data BadRows { mistakes: List<Mistake> }

// What joins an area's codes in the printout.
pub const code_separator = "|"

// A list of these can be joined and split again, and a blank cell is a list of none.
pub type Code = Text where not it.is_empty() and not it.contains(code_separator)

// A district as the files refer to it.
pub data Label { code: Code, name: Text }

// Two labels with the same key can refer to one district. The name is part of it, since codes are
// reused.
pub data LabelKey { code: Text, folded_name: Text }

pub spec fn is_key_of(key: LabelKey, label: Label) -> Bool {
  key.code == label.code and key.folded_name == text_search.fold(label.name)
}

// What the claims mean by "the same code and name".
pub spec fn is_same(label: Label, other: Label) -> Bool {
  label.code == other.code and text_search.fold(label.name) == text_search.fold(other.name)
}

pub fn Label.key(self) -> LabelKey {
  claim is_key_of(result, self)

  LabelKey { code: @code, folded_name: text_search.fold(@name) }
}

pub fn Label.title(self) -> Text { "{@name} ({@code})" }

pub data Row { line: Size, cells: List<Text> }

// Every row has a cell for each heading.
pub data Sheet { headings: List<Text>, rows: List<Row> }

pub fn parse(text: Str) -> Sheet {
  read_rows(text) catch e { fail Mistake { line: e.line, message: "{e.kind.message()}" } }
}

fn read_rows(text: Str) -> Sheet {
  var reader = csv.named_reader(text, csv.guess_separator(text)), rows = List<Row>()
  reader.rename_columns(tidy_heading)
  while reader.next() {
    cells = reader.row.map(cell => tidy(cell))

    // Spreadsheets write an empty row as a line of separators.
    if cells.any(cell => not cell.is_empty()) { rows.push(Row { line: reader.line, cells }) }
  }

  Sheet { headings: reader.names, rows }
}

// Trims the text, and turns each run of spaces or line breaks in it into one space.
pub fn tidy(text: Str) -> Text { unicode.words(text).join(" ") }

// A heading as a Sheet has it. No two are the same, unless they're blank.
pub fn tidy_heading(heading: Str) -> Text { unicode.lower(tidy(heading)) }

// Such text isn't safe to print on a terminal.
pub fn has_control_char(text: Str) -> Bool {
  text.char_list().any(char => unicode.category(char) is :control)
}

pub fn Sheet.column(self, heading: Str) -> Size {
  @headings.find_where(each => each == heading)
    else fail Mistake { line: 1, message: "there's no column headed {heading}" }
}

// Carries on past a bad row, so that they can all be mended at once.
pub fn Sheet.parse_rows<T>(self, parse_row: fn(Row) -> T fails Mistake) -> List<T> {
  var parsed = List<T>(), mistakes = List<Mistake>()
  for row in @rows {
    parsed.push(parse_row(row)) catch mistake { mistakes.push(mistake) }
  }

  if not mistakes.is_empty() { fail BadRows { mistakes } }
  parsed
}

pub fn Row.mistake(self, message: Str) -> Mistake { Mistake { line: @line, message } }

pub fn Row.label(self, code_column: Size, name_column: Size) -> Label {
  (code, name) = (@cells[code_column], @cells[name_column])
  if code.is_empty() or name.is_empty() { fail @mistake("a district needs both a code and a name") }
  if has_control_char(code) or has_control_char(name) {
    fail @mistake("a code or a name has a control character in it")
  }

  if code.contains(code_separator) {
    fail @mistake(
      "code {code} has a {code_separator} in it, which joins an area's codes in the CSV"
    )
  }

  Label { code, name }
}

pub fn year_of(number: Int) -> Year {
  if number < earliest_year { fail BadYear.too_early }
  Year.of(number) else fail BadYear.unreadable
}
