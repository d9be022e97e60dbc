// The screen that lists one area's districts, including those that came and went between the years.
part of view

fn members_screen(comparer: Comparer, edit selected: Size, past: History, room: Room) -> Action? {
  area = comparer.area()
  years = [comparer.report.period.earlier, comparer.report.period.later]
  columns = [
    ui.TableColumn { title: "District" },
    ui.TableColumn { title: "Years", width: :fixed(12) },
    number_column("{years[0]}"),
    number_column("{years[1]}"),
  ]

  ui.panel(area.name, padding: (1, 0), () => {
    selected = ui.table_list("members", columns, area.members.size, selected, (row, column) => {
      district = past.districts[area.members[row]]
      match column {
        0 => ui.label(district.label.title())
        1 => ui.label(wording.lifespan(district))
        else => figure_cell(district, years[column - 2])
      }
    })

    name = past.districts[area.members[selected]].label.title()
    if room.is_narrow() { named_separator(name, room) } else { ui.separator() }
    ui.text(
      "Total: {wording.count(area.before.total)} → {wording.count(area.after.total)}",
      style: strong,
    )
  })

  help([
    ("Enter", "family tree"),
    ("Esc", "all areas"),
    ("/", "find"),
    ("Tab", "browse"),
    ("q", "quit"),
  ])
  if ui.is_pressed(:escape) { return :show(:areas(comparer)) }
  if ui.is_pressed(:enter) { return open_tree(past, area.members[selected]) }
  common_keys()
}

fn figure_cell(district: District, year: Year) {
  if not district.exists_in(year) { return ui.label("") }
  count = district.counts.get(year)
  ui.label(
    wording.count(count),
    style: if count is none { caution } else { Style {} },
    align: :right,
  )
}
