// What the screen shows, and what each key does.
import extra/term_ui as ui
import ./history { History }

pub fn show(past: History) {
  ui.scroll_list("districts", past.districts.size, id => ui.label(past.districts[id].label.title()))
  if ui.is_pressed(:char('q'), mods: :ctrl, help: "quit") { ui.quit() }
  ui.key_help()
}
