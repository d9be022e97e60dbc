// A comparison as CSV, with the codes that a map needs to draw each area in either year, and its
// doubts as CSV.
import csv
import ./comparison { Side }
import ./doubts { Doubt }
import ./history { History, Id }
import ./report { Report }
import ./sheet { Code, Year, code_separator }
import ./wording

pub fn to_csv(past: History, printed: Report) -> Text {
  (earlier, later) = (printed.period.earlier, printed.period.later)
  var writer = csv.Writer.for_programs(',', line_ending: :lf)
  writer.write_row([
    "area",
    "codes_{earlier}",
    "codes_{later}",
    "{past.measure}_{earlier}",
    "{past.measure}_{later}",
    "change",
    "percent",
    "suspect",
  ])

  (earlier_map, later_map) = (codes_in(past, earlier), codes_in(past, later))
  for at, area in printed.areas {
    writer.write_row([
      area.name,
      codes(earlier_map, area.before),
      codes(later_map, area.after),
      number(area.before.total),
      number(area.after.total),
      number(area.totals()?.change()),
      if area.totals() is some(totals) and wording.percent(totals) is some(percent) {
        percent.trim_prefix("+")
      } else {
        ""
      },
      if printed.is_suspect[at] { "yes" } else { "" },
    ])
  }

  writer.take_text()
}

// Returns the code of each district on the year's map. If the list leaves out a change, several
// districts with one code can seem to be there at once. The code then goes only to the one that has
// a row for the year, or else a map would draw that one in several areas.
fn codes_in(past: History, year: Year) -> Map<Id, Code> {
  var claimants = Map<Text, Int>()
  for district in past.districts {
    if district.exists_in(year) { claimants.increment(district.label.code) }
  }

  var on_map = Map<Id, Code>()
  for id, district in past.districts {
    code = district.label.code
    if district.exists_in(year) and (district.listed_in.has(year) or claimants[code] == 1) {
      on_map[id] = code
    }
  }

  on_map
}

fn codes(on_map: Map<Id, Code>, side: Side) -> Text {
  side.districts.filter_map(id => copy on_map.get(id)).sorted().join(code_separator)
}

// What's unknown is left blank, so that it can't be taken for zero.
fn number(value: Int?) -> Text {
  if value is some(known) { "{known}" } else { "" }
}

pub fn doubts_to_csv(past: History, printed: [Doubt]) -> Text {
  var writer = csv.Writer.for_programs(',', line_ending: :lf)
  writer.write_row([
    "year", "code", "name", "file", "line", "lookalikes", "like_code", "like_name", "like_line",
  ])
  for doubt in printed {
    (label, first) = (past.districts[doubt.district].label, doubt.first_lookalike)
    writer.write_row([
      "{doubt.year}",
      label.code,
      label.name,
      doubt.place.file.name,
      "{doubt.place.line}",
      "{doubt.lookalike_count}",
      first.map(row => "{row.district.code}") else "",
      first?.district.name else "",
      number(first?.line),
    ])
  }

  writer.take_text()
}
