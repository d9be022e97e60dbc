// What the screen shows, and what each key does.
import extra/term_ui as ui
import ./figures { Figures }

pub fn show(loaded: Figures) {
  ui.panel(loaded.measure, () => ui.scroll_list("figures", loaded.rows.size, index => {
    row = loaded.rows[index]
    ui.label("{row.year} {row.district.title()} {row.count?.with_commas() else "no figure"}")
  }))

  if ui.is_pressed(:char('q'), mods: :ctrl, help: "quit") { ui.quit() }
  ui.key_help()
}
