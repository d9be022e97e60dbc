// A comparison as CSV, with the codes that a map needs to draw each area in either year.
import csv
import ./comparison { Side }
import ./history { History }
import ./report { Report }
import ./wording

pub fn to_csv(past: History, printed: Report) -> Text {
  (earlier, later) = (printed.period.earlier, printed.period.later)
  var writer = csv.Writer.for_programs(',', line_ending: :lf)
  writer.write_row([
    "area",
    "codes_{earlier}",
    "codes_{later}",
    "{past.measure}_{earlier}",
    "{past.measure}_{later}",
    "change",
    "percent",
  ])

  for area in printed.areas {
    writer.write_row([
      area.name,
      codes(past, area.before),
      codes(past, area.after),
      number(area.before.total),
      number(area.after.total),
      number(area.totals()?.change()),
      if area.totals() is some(totals) and wording.percent(totals) is some(percent) {
        percent.trim_prefix("+")
      } else {
        ""
      },
    ])
  }

  writer.take_text()
}

fn codes(past: History, side: Side) -> Text {
  side.districts.map(id => past.districts[id].label.code[..]).sorted().join("|")
}

// What's unknown is left blank, so that it can't be taken for zero.
fn number(value: Int?) -> Text {
  if value is some(known) { "{known}" } else { "" }
}
