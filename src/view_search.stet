// The screen on which a name is typed.
part of view

const match_columns = [
  ui.TableColumn { title: "District", width: :fill },
  ui.TableColumn { title: "Code", width: :at_most(16) },
  ui.TableColumn { title: "Years", width: :fixed(12) },
]

fn search_screen(edit search: Search, atlas: Atlas, room: Room) -> Action? {
  var is_entered = false
  ui.panel("Find a district", height: :fill, padding: (1, 0), () => {
    var query = copy search.query
    is_entered =
      ui.text_input("query", edit query, placeholder: "Type any name, old or new, or a code")
    if not query.is_empty() and ui.is_pressed(:escape) { query.clear() }
    if query != search.query { search = Search.of(atlas, query) }
    ui.separator()
    match_list(edit search, atlas)
  })

  if not search.query.is_empty() and search.choice() is some(id) {
    tree_preview(atlas.past, id, room.preview_rows())
  }

  help([
    ("↑↓", "choose"),
    ("Enter", "family tree"),
    ("Esc", "clear"),
    ("Tab", "compare years"),
    ("Ctrl-Q", "quit"),
  ])
  if is_entered and search.choice() is some(id) { open_tree(atlas.past, id) } else { none }
}

fn match_list(edit search: Search, atlas: Atlas) {
  if search.matches.is_empty() {
    return ui.label("No district has had that name.", style: muted)
  }

  search.selected = ui.table_list(
    "matches",
    match_columns,
    search.matches.size,
    search.selected,
    takes_focus: false,
    (row, column) => {
      district = atlas.past.districts[search.matches[row]]
      match column {
        0 => ui.label(district.label.name)
        1 => ui.label(district.label.code)
        else => ui.label(wording.lifespan(district))
      }
    },
  )
}
