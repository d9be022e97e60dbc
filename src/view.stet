// What the screen shows, and what each key does.
//
// This runs again after every key, so the state is changed only inside a handler, such as
// `if ui.is_pressed(…)`. Each screen edits just its own part of the state, and returns an Action
// for anything more.
part view_comparison, view_doubts, view_members, view_room, view_search, view_tree

import extra/term_ui as ui
import extra/tui { Run, Style }
import ./app { Action, App, Atlas, Browser, Comparer, Printing, Search, YearPicker }
import ./comparison { Area, Side, Totals }
import ./details { Details }
import ./doubts { Doubt }
import ./family
import ./history { District, History, Id }
import ./report { Report, Warning }
import ./sheet { Label, Year }
import ./wording

const muted = Style { dim: true }
const strong = Style { bold: true }
const caution = Style { color: :yellow }

pub fn show(edit state: App, atlas: Atlas) {
  ui.with_size((columns, rows) => show_in(edit state, atlas, Room { columns, rows }))
}

fn show_in(edit state: App, atlas: Atlas, room: Room) {
  if not room.is_short() { ui.label(" Districts Through the Years", style: strong) }
  past = atlas.past
  asked = match edit state.screen {
    :search => search_screen(edit state.search, atlas, room)
    :tree(browser) => tree_screen(edit browser, past, room)
    :areas(comparer) => areas_screen(edit comparer, past, room)
    :members(comparer, member) => members_screen(comparer, edit member, past, room)
    :doubts(comparer, doubt) => doubts_screen(comparer, edit doubt, past, room)
  }

  if asked is some(action) { state.act(action, atlas) }
  if ui.is_pressed(:tab) { state.act(:switch_sides, atlas) }
  if ui.is_pressed(:char('q'), mods: :ctrl) { ui.quit() }
  year_dialog(edit state, past, room)
}

// The last row, which lists each key and what it does.
fn help(keys: [(Str, Str)]) {
  runs = keys.flat_map(((key, action)) => [
    Run { text: " {key} ", style: strong },
    Run { text: "{action} ", style: muted },
  ])
  ui.styled_text(runs)
}

// A separator that names the selected row of the table above it, whose figures may have left no
// room for the name.
fn named_separator(name: Str, room: Room) {
  rest = "─".repeat(max(0, room.panel_columns() - tui.display_width("─ {name} ")))
  ui.styled_text(
    [Run { text: "─", style: muted }, Run { text: " {name} " }, Run { text: rest, style: muted }],
    wraps: false,
  )
}

// The keys of every screen that has no text to type in.
fn common_keys() -> Action? {
  if ui.is_pressed(:char('q')) { ui.quit() }
  if ui.is_pressed(:char('/')) { :start_search } else { none }
}

fn quit_and_print(take printing: Printing) -> Action {
  ui.quit()
  :print(printing)
}

fn open_tree(past: History, subject: Id) -> Action { :show(:tree(Browser.of(past, subject))) }
