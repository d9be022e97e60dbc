import ./figures { Count }
import ./keys { backspace, down, left, right, up }
import ./samples { border_figures, example, history_of, moved_border, yearly }

// The tree of the newer Birch or the older, which has to be the same in the search's preview.
fn birch_tree(take past: History, is_newer: Bool) -> List<Text> {
  var tester = Tester.new(past)
  preview = panels(tester.press(["birch", if is_newer { "" } else { down }]))[1]
  expect panels(tester.press(["\r"]))[0].filter(line => not line.is_empty()) == preview
  preview.map(line => squeezed(line))
}

fn details_in(frame: tui.Frame) -> Text { panels(frame)[1].join("\n").trim() }

fn names_paging_keys(frame: tui.Frame) -> Bool {
  frame.text().contains("<") and frame.text().contains(">")
}

// Presses the key until nothing changes, and returns each frame, beginning with the present one.
fn Tester.press_to_end(edit self, key: Str) -> List<tui.Frame> {
  var frames: List<tui.Frame> = [@render()]
  loop {
    frame = @press([key])
    if frame.text() == frames[frames.size - 1].text() { return frames }
    frames.push(frame)
  }
}

// Ashby becomes Ashvale in 1950, and each has 60 years of figures.
fn long_lived() -> History {
  var rows = ""
  for year in 1890..2010 {
    rows.add("{year},1,{if year < 1950 { "Ashby" } else { "Ashvale" }},{year}\n")
  }

  history_of([rows], ["1950,rename,1,Ashby,1,Ashvale"])
}

test "Left and Right step to a predecessor and a successor, and stop at the ends" {
  expect tree_after(["brook\r", right]) == "Northmoor"
  expect tree_after(["brook\r", right, right, right]) == "Moorside"
  expect tree_after(["northmoor\r", left, left]) == "Ashby"
  expect tree_after(["northmoor\r", up, left]) == "Brookfield"
  expect tree_after(["brook\r", right, left]) == "Brookfield"
}

test "Enter steps to any relative, and Backspace retraces the steps" {
  expect tree_after(["carrow\r", down, down, down, "\r"]) == "Carrow Vale"
  expect tree_after(["carrow\r", down, down, down, "\r", up, "\r"]) == "Elmstead"
  expect tree_after(["carrow\r", right, left, backspace]) == "East Carrow"
  expect tree_after(["carrow\r", right, backspace, backspace]) == "Carrow"
}

test "a district that a border moves toward has gained ground, and hasn't merged" {
  past = history_of([border_figures], [moved_border])
  expect birch_tree(past, is_newer: true)
    == ["┌─ Ash (1) split 2015", "├─ Birch (2) gained ground 2015", "● Birch (2) since 2015"]
  expect birch_tree(past, is_newer: false)
    == ["● Birch (2) until 2015", "└─ Birch (2) gained ground 2015"]
}

test "a district that gains ground has merged if there's also a merger into it on that date" {
  past =
    history_of([border_figures, "2010,3,Cedar,10"], [moved_border, "2015,merger,3,Cedar,2,Birch"])
  expect birch_tree(past, is_newer: true) == [
    "┌─ Ash (1) split 2015",
    "├─ Cedar (3) merged 2015",
    "├─ Birch (2) merged 2015",
    "● Birch (2) since 2015",
  ]
}

test "a merger on another day of that year doesn't make a gain a merger" {
  past = history_of([border_figures], [moved_border, "2015-06-01,merger,3,Cedar,2,Birch"])
  expect birch_tree(past, is_newer: true) == [
    "┌─ Cedar (3) merged 2015",
    "│ ┌─ Ash (1) split 2015",
    "│ ├─ Birch (2) gained ground 2015",
    "├─ Birch (2) merged 2015",
    "● Birch (2) since 2015",
  ]
}

test "a reused code is pointed out" {
  expect screen_after(["newhaven\r"])
    .contains("Code 101 is also used for an unrelated district: Ashby.")
}

test "the details start at the latest years" {
  var tester = Tester.new(yearly(), each((80, 24), (120, 50)))
  frame = tester.press(["ash\r"])
  shown = details_in(frame)
  expect shown.ends_with("2025: 102,025")
  expect shown.starts_with("population in …") and not shown.contains("1960")
  expect names_paging_keys(frame)
  expect tester.press([">"]).text() == frame.text()
}

test "< goes back through all the years, and > comes forward again" {
  var tester = Tester.new(yearly(), each((80, 24), (40, 12)))
  _ = tester.press(["ash\r"])
  pages = tester.press_to_end("<").map(details_in)
  for year in 1960..=2025 {
    expect pages.count(page => page.contains("{year}: {(100_000 + year).with_commas()}")) == 1
  }

  earliest = pages[pages.size - 1]
  expect earliest.starts_with("population in 1960: 101,960") and earliest.ends_with("…")
  expect tester.press_to_end(">").map(details_in) == pages.reversed()
}

test "< and > do nothing when no year is hidden" {
  var tester = Tester.new(example(), (40, 12))
  frame = tester.press(["newhaven\r"])
  expect ui.highlighted_text(frame).contains("● Newhaven (101)")
  expect panels(frame)[1].join(" ")
    == "Code 101 is also used for an unrelated district: Ashby. population in 2020: 3,850"
  expect not names_paging_keys(frame)
  expect tester.press([each("<", ">")]).text() == frame.text()
}

test "selecting or stepping to another district starts at its latest years" {
  (keys, latest) = each(
    (down, "2009: 2,009"),
    (right, "2009: 2,009"),
    ("{down}<\r", "2009: 2,009"),
    ("{down}{up}", "1949: 1,949"),
    ("{right}<{left}", "1949: 1,949"),
    ("{right}<{backspace}", "1949: 1,949"),
    ("/ashby\r", "1949: 1,949"),
  )
  var tester = Tester.new(long_lived())
  expect details_in(tester.press(["ashby\r<"])).ends_with("…")
  expect details_in(tester.press([keys])).ends_with(latest)
}

test "a resize keeps the latest year in view, or else the first that was turned to" {
  (keys, kept) = each(("", "2025: "), ("<>", "2025: "), ("<", "1980: "), ("<<<<", "1960: "))
  var tester = Tester.new(yearly())
  expect details_in(tester.press(["ash\r", keys])).contains(kept)
  for size in [(40, 12), (250, 40), (80, 24)] {
    tester.session.resize(size)
    expect details_in(tester.render()).contains(kept)
  }
}

test "the years are all shown if they just fit, and otherwise as many as do" {
  (count, expected) = each((24, 24), (25, 23))
  var rows = ""
  for year in 2001..2001 + count { rows.add("{year},1,Ashby,100000\n") }
  var tester = Tester.new(history_of([rows], measure: "population"))
  expect details_in(tester.press(["\r"])).count(": 100,000") == expected
}

test "a district that's in no year says so" {
  var tester = Tester.new(example(), each((80, 24), (40, 12)))
  expect panels(tester.press(["west carrow\r<>"]))[1].join(" ")
    == "It wasn't there in any year that has figures."
}

test "every figure of a district can be read in full, beside its own year" (
  size: (Columns, Rows),
  more_years: Amount,
  drawn: List<Count?>,
  unrelated: Amount,
  padding: (Padding, Padding, Padding),
) {
  (code, name) = (padding.0.after("7"), padding.1.after("Ashby"))
  counts = drawn + [some(Count(5))]
  var rows = "", expected = List<Text>()
  for year in 1901..=1901 + more_years {
    count = counts[year % counts.size]
    rows.add("{year},{code},{name},{count.map(known => "{known}") else ""}\n")
    expected.push("{year}: {count?.with_commas() else "no figure"}")
  }

  for year in 2001..2001 + unrelated {
    rows.add("{year},{code},Other{year},1\n")
    expected.push("{year}: no figure")
  }

  var tester = Tester.new(history_of([rows], measure: padding.2.after("people")), size)
  _ = tester.press(["ash\r"])
  frames = tester.press_to_end("<").reversed()
  var seen = List<Text>()
  for index, frame in frames {
    items = items_in(frame)
    expect (items.first() == "…") == (index > 0)
    expect (items.last() == "…") == (index < frames.size - 1)
    expect names_paging_keys(frame) == (frames.size > 1)
    expect panels(frame)[1].join(" ").contains("is also used for an unrelated") == (unrelated > 0)
    seen.append(items.filter(item => item != "…"))
  }

  expect seen == expected
  expect tester.press_to_end(">").map(details_in) == frames.map(details_in)
}
