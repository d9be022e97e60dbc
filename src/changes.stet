// Reads the list of changes. Each row says that ground passed from an old district to a new one, so
// a merger or a split takes several rows.
import time { Date }
import ./sheet { BadYear, Label, Row, Year }

pub type Kind = merger | split | rename

// A row of the list. Only the year of `date` is compared with the figures. The rest puts one year's
// changes in order.
pub data Change { line: Size, date: Date, kind: Kind, from: Label, to: Label }
  where Year.of(date.year) is not none

pub fn Change.year(self) -> Year { Year(@date.year) }

pub fn parse(text: Str) -> List<Change> {
  source = sheet.parse(text)
  (date_column, kind_column) = (source.column("date"), source.column("change"))
  (old_code, old_name) = (source.column("old_code"), source.column("old_name"))
  (new_code, new_name) = (source.column("new_code"), source.column("new_name"))
  source.parse_rows(row => Change {
    line: row.line,
    date: parse_date(row, date_column),
    kind: parse_kind(row, kind_column),
    from: row.label(old_code, old_name),
    to: row.label(new_code, new_name),
  })
}

fn parse_date(row: Row, column: Size) -> Date {
  cell = row.cells[column]
  date_in(cell) catch bad {
    fail row.mistake("\"{cell}\" isn't a year, or a date such as 2015-04-01{bad.advice}")
  }
}

// A year by itself stands for its first day.
fn date_in(cell: Str) -> Date {
  if cell.parse_digits(10) is some(number) {
    return Date.of(sheet.year_of(number), 1, 1) else panic("every year has a first day")
  }

  // With the padding, a date such as 15-04-01 is refused for its year, and not for its form.
  date = Date.parse(cell.pad_start(10, '0')) else fail BadYear.unreadable
  _ = sheet.year_of(date.year)
  date
}

fn parse_kind(row: Row, column: Size) -> Kind {
  match row.cells[column].lower_ascii() {
    "merger" | "merge" => :merger
    "split" => :split
    "rename" | "renaming" => :rename
    else => fail row.mistake("\"{row.cells[column]}\" isn't merger, split or rename")
  }
}
