// What the screen shows, and what each key does.
//
// This runs again after every key, so the state is changed only inside a handler, such as
// `if ui.is_pressed(…)`.
part view_area, view_comparison, view_doubts, view_room, view_search, view_tree

import extra/term_ui as ui
import extra/tui { Run, Style }
import ./app { App, Atlas, Browser, Comparer, Search, YearPicker }
import ./comparison { Area, Side, Totals }
import ./details { Details }
import ./doubts { Doubt }
import ./family
import ./history { District, History, Id }
import ./report { Report }
import ./sheet { Label, Year }
import ./wording

const muted = Style { dim: true }
const strong = Style { bold: true }
const warning = Style { color: :yellow }

pub fn show(edit state: App, atlas: Atlas) {
  ui.with_size((columns, rows) => show_in(edit state, atlas, Room { columns, rows }))
}

fn show_in(edit state: App, atlas: Atlas, room: Room) {
  if not room.is_short() { ui.label(" Districts Through the Years", style: strong) }
  if state.is_comparing {
    comparison_screen(edit state, atlas, room)
  } else if state.browser is not none {
    tree_screen(edit state, atlas, room)
  } else {
    search_screen(edit state, atlas, room)
  }

  if ui.is_pressed(:tab) {
    if state.is_comparing { state.is_comparing = false } else { state.show_comparison() }
  }

  if ui.is_pressed(:char('q'), mods: :ctrl) { ui.quit() }
  year_dialog(edit state, atlas.past, room)
}

// The last row, which lists each key and what it does.
fn help(keys: [(Str, Str)]) {
  runs = keys.flat_map(((key, action)) => [
    Run { text: " {key} ", style: strong },
    Run { text: "{action} ", style: muted },
  ])
  ui.styled_text(runs)
}

// A separator that names the selected row of the table above it, whose figures may have left no
// room for the name.
fn named_separator(name: Str, room: Room) {
  rest = "─".repeat(max(0, room.panel_columns() - tui.display_width("─ {name} ")))
  ui.styled_text(
    [Run { text: "─", style: muted }, Run { text: " {name} " }, Run { text: rest, style: muted }],
    wraps: false,
  )
}

// The keys of every screen that has no text to type in.
fn common_keys(edit state: App, atlas: Atlas) {
  if ui.is_pressed(:char('/')) { state.start_search(atlas) }
  if ui.is_pressed(:char('q')) { ui.quit() }
}

fn print_key(edit state: App) {
  if ui.is_pressed(:char('p')) {
    state.prints_on_exit = true
    ui.quit()
  }
}
