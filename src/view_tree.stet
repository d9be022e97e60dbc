// The screen that shows a district's family tree.
part of view

fn tree_screen(edit browser: Browser, past: History, room: Room) -> Action? {
  title = "Family tree of {past.districts[browser.tree.subject()].label.title()}"
  ui.panel(title, padding: (1, 0), () => {
    // Each tree has a list of its own, so that it doesn't start at the last one's scroll position.
    name = "tree {browser.tree.subject()}"
    selected = ui.list(name, browser.tree.rows.size, browser.selected, index => {
      tree_row(past, browser.tree.rows[index])
    })

    browser.select(selected)
  })

  district_details(edit browser, past, room)
  help([
    ("←", "older"),
    ("→", "newer"),
    ("Enter", "step to"),
    ("Bksp", "back"),
    ("/", "find"),
    ("Tab", "compare"),
    ("q", "quit"),
  ])

  if ui.is_pressed(:enter) { browser.step_to(past, browser.choice()) }
  if ui.is_pressed(:left) { browser.step(past, :back) }
  if ui.is_pressed(:right) { browser.step(past, :forward) }
  if ui.is_pressed(:backspace) { browser.step_back(past) }
  if ui.is_pressed(:escape) { return :show(:search) }
  common_keys()
}

// Shows the rows around the district, while its name is being typed.
fn tree_preview(past: History, id: Id, preview_rows: Size) {
  if preview_rows == 0 { return }
  tree = family.Tree.of(past, id)
  first = max(0, min(tree.subject_row - preview_rows / 2, tree.rows.size - preview_rows))
  ui.panel("Family tree", height: :at_most(preview_rows + 2), padding: (1, 0), () => {
    for row in tree.rows[first..].first_items(preview_rows) { tree_row(past, row) }
  })
}

fn tree_row(past: History, row: family.Row) {
  district = past.districts[row.id]
  var runs: List<Run> = [Run { text: row.branch, style: muted }]
  if row.link is some(link) {
    runs.push(Run { text: district.label.title() })
    runs.push(Run { text: "  {link.kind.verb} {link.year}", style: muted })
  } else {
    runs.push(Run { text: "● {district.label.title()}", style: Style { color: :cyan, bold: true } })
    runs.push(Run { text: "  {wording.lifespan(district)}" })
  }

  if row.has_more { runs.push(Run { text: " …" }) }
  ui.styled_text(runs, wraps: false)
}

fn district_details(edit browser: Browser, past: History, room: Room) {
  shown = Details.of(past, browser.choice(), room.panel_columns(), room.detail_rows())
  pages = shown.pages()
  page = pages[browser.page_among(pages)]
  district = past.districts[browser.choice()]
  var title = "{district.label.title()}, {wording.lifespan(district)}"
  var height = ui.Length.at_most(room.detail_rows() + 2)
  if pages.size > 1 {
    // These keys are named here, since the last row is full at 80 columns.
    keys = " ─ < > years"
    title = tui.truncate(title, max(0, room.panel_columns() - tui.display_width(keys))) + keys
    height = :fixed(room.detail_rows() + 2)  // The tree shouldn't jump at a short page.
  }

  ui.panel(title, height: height, padding: (1, 0), () => {
    for line in shown.note { ui.label(line, style: caution) }
    for line in shown.figure_lines(page) { ui.label(line) }
  })

  if ui.is_pressed(:char('<')) { browser.turn_page(pages, :back) }
  if ui.is_pressed(:char('>')) { browser.turn_page(pages, :forward) }
}
