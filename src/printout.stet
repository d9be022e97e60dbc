// A comparison as CSV, with the codes that a map needs to draw each area in either year. There's
// also a CSV with a row for each district of one year, and one of the comparison's doubts.
import csv
import ./comparison { Side }
import ./doubts { Doubt }
import ./history { History, Id }
import ./mapping
import ./report { Report }
import ./shared_codes
import ./sheet { Year, code_separator }
import ./wording

pub fn to_csv(past: History, printed: Report) -> Text {
  (earlier, later) = (printed.period.earlier, printed.period.later)
  var writer = csv.Writer.for_programs(',', line_ending: :lf)
  writer.write_row(["area", "codes_{earlier}", "codes_{later}"] + number_headings(past, printed))

  earlier_owners = shared_codes.owning_districts(past, earlier)
  later_owners = shared_codes.owning_districts(past, later)
  for at, area in printed.areas {
    start: List<Text> = [
      area.name,
      codes(past, area.before, earlier_owners),
      codes(past, area.after, later_owners),
    ]
    writer.write_row(start + number_cells(printed, at))
  }

  writer.take_text()
}

// `year` is one of the two that are compared. Areas are numbered by their rows in `to_csv`.
pub fn map_to_csv(past: History, printed: Report, year: Year) -> Text {
  var writer = csv.Writer.for_programs(',', line_ending: :lf)
  writer.write_row(["code", "name", "area"] + number_headings(past, printed, prefix: "area_"))
  for row in mapping.rows(past, printed, year) {
    start: List<Text> = [row.code, past.districts[row.district].label.name, "{row.area + 1}"]
    writer.write_row(start + number_cells(printed, row.area))
  }

  writer.take_text()
}

// `prefix` goes before the headings of the two totals.
fn number_headings(past: History, printed: Report, prefix: Str = "") -> List<Text> {
  [
    "{prefix}{past.measure}_{printed.period.earlier}",
    "{prefix}{past.measure}_{printed.period.later}",
    "change",
    "percent",
    "suspect",
  ]
}

// The cells that end the row of the area at this position, and the rows of its districts.
fn number_cells(printed: Report, at: Size) -> List<Text> {
  area = printed.areas[at]
  [
    number(area.before.total),
    number(area.after.total),
    number(area.totals()?.change()),
    if area.totals() is some(totals) and wording.percent(totals) is some(percent) {
      percent.trim_prefix("+")
    } else {
      ""
    },
    if printed.is_suspect[at] { "yes" } else { "" },
  ]
}

// The side's codes, without any that its districts don't own.
fn codes(past: History, side: Side, owners: Map<Text, Id?>) -> Text {
  owned = side.districts.filter(id => owners[past.districts[id].label.code] == id)
  owned.map(id => past.districts[id].label.code[..]).sorted().join(code_separator)
}

// What's unknown is left blank, so that it can't be taken for zero.
fn number(value: Int?) -> Text {
  if value is some(known) { "{known}" } else { "" }
}

pub fn doubts_to_csv(past: History, printed: [Doubt]) -> Text {
  var writer = csv.Writer.for_programs(',', line_ending: :lf)
  writer.write_row([
    "year", "code", "name", "file", "line", "lookalikes", "like_code", "like_name", "like_line",
  ])
  for doubt in printed {
    (label, first) = (past.districts[doubt.district].label, doubt.first_lookalike)
    writer.write_row([
      "{doubt.year}",
      label.code,
      label.name,
      doubt.place.file.name,
      "{doubt.place.line}",
      "{doubt.lookalike_count}",
      first.map(row => "{row.district.code}") else "",
      first?.district.name else "",
      number(first?.line),
    ])
  }

  writer.take_text()
}
