// What the screen shows, and what each key does.
//
// This runs again after every key, so the state is changed only inside a handler, such as
// `if ui.is_pressed(…)`.
import extra/term_ui as ui
import extra/tui { Style }
import ./app { App, Atlas, Search }
import ./wording

const muted = Style { dim: true }

const match_columns = [
  ui.TableColumn { title: "District", width: :fill },
  ui.TableColumn { title: "Code", width: :at_most(16) },
  ui.TableColumn { title: "Years", width: :fixed(12) },
]

pub fn show(edit state: App, atlas: Atlas) {
  ui.label(" Districts Through the Years", style: Style { bold: true })
  search_screen(edit state, atlas)
  if ui.is_pressed(:char('q'), mods: :ctrl, help: "quit") { ui.quit() }
  ui.key_help()
}

fn search_screen(edit state: App, atlas: Atlas) {
  ui.panel("Find a district", height: :fill, padding: (1, 0), () => {
    var query = copy state.search.query
    _ = ui.text_input("query", edit query, placeholder: "Type any name, old or new, or a code")
    if not query.is_empty() and ui.is_pressed(:escape, help: "clear") { query.clear() }
    if query != state.search.query { state.search = Search.of(atlas, query) }
    ui.separator()
    match_list(edit state.search, atlas)
  })
}

fn match_list(edit search: Search, atlas: Atlas) {
  if search.matches.is_empty() {
    return ui.label("No district has had that name.", style: muted)
  }

  search.selected = ui.table_list(
    "matches",
    match_columns,
    search.matches.size,
    search.selected,
    takes_focus: false,
    (row, column) => {
      district = atlas.past.districts[search.matches[row]]
      match column {
        0 => ui.label(district.label.name)
        1 => ui.label(district.label.code)
        else => ui.label(wording.lifespan(district))
      }
    },
  )
}
