// The screen that shows a district's family tree.
part of view

const preview_rows = 9

fn tree_screen(edit state: App, atlas: Atlas) {
  edit browser = state.browser else panic("a tree is open")
  past = atlas.past
  title = "Family tree of {past.districts[browser.tree.subject()].label.title()}"
  ui.panel(title, padding: (1, 0), () => {
    // Each tree has a list of its own, so that it doesn't start at the last one's scroll position.
    name = "tree {browser.tree.subject()}"
    browser.selected = ui.list(name, browser.tree.rows.size, browser.selected, index => {
      tree_row(past, browser.tree.rows[index])
    })
  })

  district_details(past, browser.choice())
  help([
    ("←", "older"),
    ("→", "newer"),
    ("Enter", "step to"),
    ("Bksp", "back"),
    ("/", "find"),
    ("Tab", "compare"),
    ("q", "quit"),
  ])

  if ui.is_pressed(:enter) { browser.step_to(past, browser.choice()) }
  if ui.is_pressed(:left) { browser.step(past, :back) }
  if ui.is_pressed(:right) { browser.step(past, :forward) }
  if ui.is_pressed(:backspace) { browser.step_back(past) }
  if ui.is_pressed(:escape) { state.browser = none }
  common_keys(edit state, atlas)
}

// Shows the rows around the district, while its name is being typed.
fn tree_preview(past: History, id: Id) {
  tree = family.Tree.of(past, id)
  first = max(0, min(tree.subject_row - preview_rows / 2, tree.rows.size - preview_rows))
  ui.panel("Family tree", height: :at_most(preview_rows + 2), padding: (1, 0), () => {
    for row in tree.rows[first..].first_items(preview_rows) { tree_row(past, row) }
  })
}

fn tree_row(past: History, row: family.Row) {
  district = past.districts[row.id]
  var runs: List<Run> = [Run { text: row.branch, style: muted }]
  if row.link is some(link) {
    runs.push(Run { text: district.label.title() })
    runs.push(Run { text: "  {link.kind.verb} {link.year}", style: muted })
  } else {
    runs.push(Run { text: "● {district.label.title()}", style: Style { color: :cyan, bold: true } })
    runs.push(Run { text: "  {wording.lifespan(district)}" })
  }

  if row.has_more { runs.push(Run { text: " …" }) }
  ui.styled_text(runs, wraps: false)
}

fn district_details(past: History, id: Id) {
  district = past.districts[id]
  title = "{district.label.title()}, {wording.lifespan(district)}"
  ui.panel(title, height: :at_most(8), padding: (1, 0), () => {
    unrelated = family.unrelated_with_same_code(past, id)
    if not unrelated.is_empty() {
      others = unrelated.map(other => past.districts[other].label.name[..]).join(", ")
      ui.text(
        "Code {district.label.code} is also used for an unrelated district: {others}.",
        style: warning,
      )
    }

    years = past.years.filter(year => district.exists_in(year))
    counts = years.map(year => "{year}: {wording.count(district.counts.get(year))}")
    ui.text(
      if years.is_empty() {
        "It wasn't there in any year that has figures."
      } else {
        "{past.measure} in {counts.join(" · ")}"
      }
    )
  })
}
