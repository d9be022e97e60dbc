// The screen that lists a comparison's doubts, and says where to look for the selected one.
part of view

const doubt_columns = [
  ui.TableColumn { title: "District", width: :fill },
  ui.TableColumn { title: "Code", width: :at_most(16) },
  ui.TableColumn { title: "Year", width: :fixed(4) },
]

fn doubts_screen(comparer: Comparer, edit selected: Size, past: History, room: Room) -> Action? {
  report = comparer.report
  title =
    "{report.doubts.size.with_noun("doubt")}, {report.period.earlier} to {report.period.later}"
  ui.panel(title, padding: (1, 0), () => {
    selected = ui.table_list(
      "doubts",
      doubt_columns,
      report.doubts.size,
      selected,
      (row, column) => {
        doubt = report.doubts[row]
        match column {
          0 => ui.label(past.districts[doubt.district].label.name)
          1 => ui.label(past.districts[doubt.district].label.code)
          else => ui.label("{doubt.year}")
        }
      },
    )

    ui.separator()
    doubt_details(past, report.doubts[selected], room)
  })

  help([
    ("Enter", "family tree"),
    ("Esc", "all areas"),
    ("p", "print CSV"),
    ("/", "find"),
    ("Tab", "browse"),
    ("q", "quit"),
  ])
  if ui.is_pressed(:escape) { return :show(:areas(comparer)) }
  if ui.is_pressed(:enter) { return open_tree(past, report.doubts[selected].district) }
  if ui.is_pressed(:char('p')) { return quit_and_print(:doubts(report)) }
  common_keys()
}

// This always takes four rows, so that the list doesn't jump as the selection moves.
fn doubt_details(past: History, doubt: Doubt, room: Room) {
  district_line(past.districts[doubt.district].label, " has no {doubt.year} row.", room)
  ui.label("See line {doubt.place.line} of the {doubt.place.file.name}.")
  first = doubt.first_lookalike else {
    ui.label("It has no lookalikes.")
    return ui.label("")
  }

  ui.label(
    doubt.lookalike_count.with_noun("lookalike in the figures:", "lookalikes. The first is:")
  )
  district_line(first.district, " on line {first.line}", room)
}

// The name and the code share the room that `rest` leaves, so that neither can push out the others.
fn district_line(label: Label, rest: Str, room: Room) {
  columns = max(0, room.panel_columns() - tui.display_width(" (){rest}"))
  code = tui.truncate(label.code, max(columns / 2, columns - tui.display_width(label.name)))
  name = tui.truncate(label.name, columns - tui.display_width(code))
  ui.label("{name} ({code}){rest}")
}
