// The dialog for choosing two years, and the screen that compares them.
part of view

fn year_dialog(edit state: App, past: History, room: Room) {
  if state.picker is none { return }
  ui.dialog("years", "Compare two years", width: :fixed(44), () => {
    if past.years is [only] {
      ui.text("That takes figures for two years, and only {only} has any.")
      help([("Esc", "cancel")])
    } else {
      if edit state.picker is some(picker) { year_list(edit picker, past.years, room) }
      help([("↑↓", "choose"), ("Enter", "pick"), ("Esc", "cancel")])
      if ui.is_pressed(:enter) { state.pick_year(past) }
    }

    if ui.is_pressed(:escape) { state.picker = none }
    if ui.is_pressed(:char('q'), mods: :ctrl) { ui.quit() }
  })
}

fn year_list(edit picker: YearPicker, years: [Year], room: Room) {
  ui.label(
    if picker.first is some(first) { "Compare {first} with:" } else { "Pick the first year:" }
  )
  height: ui.Length = :fixed(min(years.size, room.year_rows()))
  picker.selected = ui.list("year", years.size, picker.selected, height: height, index => {
    ui.label(" {if picker.first == years[index] { "✓" } else { " " }} {years[index]}")
  })
}

fn areas_screen(edit comparer: Comparer, past: History, room: Room) -> Action? {
  area_table(edit comparer, past, room)
  if not room.is_short() { area_summary(past, comparer.report, comparer.area()) }
  has_doubts = not comparer.report.doubts.is_empty()
  comparison_help(has_doubts)

  if ui.is_pressed(:enter) { return :show(:members(comparer, 0)) }
  if ui.is_pressed(:char('s')) { comparer.sort_next_way(past) }
  if ui.is_pressed(:char('y')) { return :pick_years }
  if ui.is_pressed(:escape) { return :switch_sides }
  if has_doubts and ui.is_pressed(:char('d')) { return :show(:doubts(comparer, 0)) }
  if ui.is_pressed(:char('p')) { return quit_and_print(:areas(comparer.report)) }
  common_keys()
}

// With `d`, `p` is described more briefly, so that the keys still take one row of 80 or two of 40.
fn comparison_help(has_doubts: Bool) {
  var keys: List<(Str, Str)> = [("Enter", "districts"), ("y", "years"), ("s", "sort")]
  if has_doubts {
    keys.extend([("p", "CSV"), ("d", "doubts")])
  } else {
    keys.push(("p", "print CSV"))
  }

  keys.extend([("/", "find"), ("Tab", "browse"), ("q", "quit")])
  help(keys)
}

// The numbers get the room that they need, and the names what is left.
fn number_column(title: Str) -> ui.TableColumn {
  ui.TableColumn { title, width: :fit, align: :right }
}

// The mark has a column of its own, so that it stays when wide figures squeeze out the names.
type AreaColumn = mark | area | before | after | change | percent

fn area_table(edit comparer: Comparer, past: History, room: Room) {
  report = comparer.report
  (earlier, later) = ("{report.period.earlier}", "{report.period.later}")
  shown = AreaColumn.all.filter(column => match column {
    :mark => report.suspect_count() > 0
    :change => not room.is_narrow()
    else => true
  })

  columns = shown.map(column => match column {
    :mark => ui.TableColumn { title: "", width: :fixed(1) }
    :area => ui.TableColumn { title: "Area" }
    :before => number_column(earlier)
    :after => number_column(later)
    :change => number_column("Change")
    :percent => number_column("%")
  })

  area_count = report.areas.size.with_noun("area", "areas")
  title = "{past.measure}, {earlier} to {later}: {area_count} by {report.order.title}"
  ui.panel(title, padding: (1, 0), () => {
    // A table remembers its widths by position, so each set of columns has a table of its own.
    comparer.selected = ui.table_list(
      "areas {shown}",
      columns,
      report.areas.size,
      comparer.selected,
      (row, column) => {
        area_cell(report.areas[row], report.is_suspect[row], shown[column])
      },
    )
    if room.is_short() { named_separator(comparer.area().name, room) } else { ui.separator() }
    overall_totals(report)
    for warning in report.warnings() { warning_text(warning, room) }
  })
}

fn area_cell(area: Area, is_suspect: Bool, column: AreaColumn) {
  totals = area.totals()
  text: Text = match column {
    :mark => if is_suspect { "?" } else { "" }
    :area => copy area.name
    :before => wording.count(area.before.total)
    :after => wording.count(area.after.total)
    :change => totals.map(known => wording.change(known)) else ""
    :percent => if totals is some(known) { wording.percent(known) else "n/a" } else { "" }
  }

  style = if totals is none or column is :mark {
    caution
  } else if column is :change | :percent {
    trend_style(totals)
  } else {
    Style {}
  }

  ui.label(text, style: style, align: if column is :area { :left } else { :right })
}

fn trend_style(totals: Totals?) -> Style {
  match totals?.change().sign() {
    some(1) => Style { color: :green }
    some(-1) => Style { color: :red }
    else => Style {}
  }
}

fn overall_totals(report: Report) {
  if report.incomplete_count == report.areas.size { return }
  overall = report.overall
  percent = wording.percent(overall).map(number => ", {number}%") else ""
  counts = "{overall.before.with_commas()} → {overall.after.with_commas()}"
  ui.text("Total: {counts} ({wording.change(overall)}{percent})", style: strong)
}

fn warning_text(warning: Warning, room: Room) {
  match room.form_of(warning) {
    :full => ui.text(wording.full_warning(warning), style: caution)
    :one_line => if wording.one_line_warning(warning) is some(line) {
      ui.label(line, style: caution)
    }
    :hidden => {}
  }
}

// The summary's height is fixed, so that the table doesn't jump as the selection moves.
fn area_summary(past: History, report: Report, area: Area) {
  ui.panel(area.name, height: :fixed(6), padding: (1, 0), () => {
    ui.text(side_summary(past, area.before, report.period.earlier))
    ui.text(side_summary(past, area.after, report.period.later))
  })
}

fn side_summary(past: History, side: Side, year: Year) -> Text {
  parts = side.districts.map(id => {
    district = past.districts[id]
    "{district.label.title()} {wording.count(district.counts.get(year))}"
  })

  "{year}: {parts.join(" + ")}"
}
