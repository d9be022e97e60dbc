// A Session runs the view with no terminal.
import ./figures { Count }
import ./samples {
  border_figures, cedar_figures, example, history_of, late_changes, moved_border, yearly, zeros,
}

const up = "\x1b[A"
const right = "\x1b[C"
const left = "\x1b[D"
const backspace = "\x7f"
const down = "\x1b[B"
const end = "\x1b[F"
const escape = "\x1b"

type Tester { atlas: Atlas, state: App, session: ui.Session }

fn Tester.new(take past: History, size: (Int, Int) = (80, 24)) -> Tester {
  atlas = Atlas.of(past)
  Tester { state: App.new(atlas), atlas, session: ui.Session.new(size) }
}

fn Tester.render(edit self) -> tui.Frame {
  @session.render((edit provider) => with ui.View = edit provider { show(edit @state, @atlas) })
}

// Types each group of keys, and returns the last frame.
fn Tester.press(edit self, groups: [Str]) -> tui.Frame {
  for keys in groups {
    _ = @render()
    @session.send_keys(keys)
  }

  @render()
}

fn frame_after(groups: [Str]) -> tui.Frame {
  var tester = Tester.new(example())
  tester.press(groups)
}

// The text, with each run of spaces as one.
fn squeezed(text: Str) -> Text { text.words().list().join(" ") }

fn selection_in(frame: tui.Frame) -> Text { squeezed(ui.highlighted_text(frame)) }

fn screen_after(groups: [Str]) -> Text { squeezed(frame_after(groups).text()) }

fn selection_after(groups: [Str]) -> Text { selection_in(frame_after(groups)) }

test "typing narrows the list of districts, and Esc clears it" {
  expect selection_after([]) == "Ashby 101 until 2004"
  expect selection_after([down, "moor"]) == "Moorside 114 since 2018"
  expect selection_after(["moor", down]) == "Northmoor 110 2004 to 2018"
  expect selection_after(["moor", escape]) == "Ashby 101 until 2004"
  expect screen_after(["q"]).contains("No district has had that name.")
}

fn tree_after(groups: [Str]) -> Text {
  (_, some(rest)) = screen_after(groups).cut_text("Family tree of ") else return "no tree"
  rest.cut_text(" (").0
}

test "an old name shows its family tree as it's typed, and Enter opens it" {
  expect screen_after(["konigsau"]).contains("└─ Kingsmead (107) renamed 2013")
  expect selection_after(["konigsau\r"]) == "● Königsau (107) until 2013"
  expect screen_after(["konigsau\r"]).contains("population in 2000: 15,600 · 2010: 15,100")
  expect tree_after(["atlantis\r"]) == "no tree"
}

test "Left and Right step to a predecessor and a successor, and stop at the ends" {
  expect tree_after(["brook\r", right]) == "Northmoor"
  expect tree_after(["brook\r", right, right, right]) == "Moorside"
  expect tree_after(["northmoor\r", left, left]) == "Ashby"
  expect tree_after(["northmoor\r", up, left]) == "Brookfield"
  expect tree_after(["brook\r", right, left]) == "Brookfield"
}

test "Enter steps to any relative, and Backspace retraces the steps" {
  expect tree_after(["carrow\r", down, down, down, "\r"]) == "Carrow Vale"
  expect tree_after(["carrow\r", down, down, down, "\r", up, "\r"]) == "Elmstead"
  expect tree_after(["carrow\r", right, left, backspace]) == "East Carrow"
  expect tree_after(["carrow\r", right, backspace, backspace]) == "Carrow"
}

test "a reused code is pointed out" {
  expect screen_after(["newhaven\r"])
    .contains("Code 101 is also used for an unrelated district: Ashby.")
}

test "Esc goes back to the search, and / starts a new one" {
  expect selection_after(["moor", down, "\r", escape]) == "Northmoor 110 2004 to 2018"
  expect tree_after(["moor\r", "/ivy\r"]) == "Ivy Cross"
}

// These keys compare 2010 with 2020.
const compare = "\t{down}\r\r"

test "picking two years shows each area's totals" {
  screen = screen_after([compare])
  expect screen.contains("population, 2010 to 2020: 6 areas by name")
  expect screen.contains("Carrow Vale + East Carrow 58,600 66,050 +7,450 +12.7")
  expect screen.contains("Kingsmead 15,100 14,200 -900 -6.0")
  expect screen.contains("Total: 110,000 → 119,050 (+9,050, +8.2%)")
  expect screen.contains("2010: Carrow (103) 51,200 + Elmstead (105) 7,400")
  expect screen.contains("2020: East Carrow (111) 31,300 + Carrow Vale (115) 34,750")
}

test "an area that lacks a figure has no change, and there's a warning" {
  expect selection_after([compare, down.repeat(5)]) == "Ivy Cross no figure 2,050"
  expect screen_after([compare]).contains("1 area lacks a figure, and isn't compared.")
  expect not screen_after(["\t\r{down}\r"]).contains("lacks a figure")
}

test "the years can be picked in either order, and changed" {
  expect screen_after(["\t", down, down, "\r\r"]).contains("2000 to 2020")
  expect screen_after([compare, "y\r\r"]).contains("2000 to 2010: 8 areas")
  expect screen_after([compare, "y\r", escape]).contains("2010 to 2020")
  expect screen_after(["\t\r", up, "\r"]).contains("Pick the first year")
}

test "one year isn't enough to compare" {
  var tester = Tester.new(history_of(["2010,1,A,5"]))
  expect tester.press(["\t\r\r"]).text().contains("That takes figures for two years")
  expect not tester.press([escape]).text().contains("Compare two years")
}

test "s changes the order" {
  expect selection_after([compare, "s"]).starts_with("Hartwell + Newhaven")
  expect selection_after([compare, "ss"]).starts_with("Carrow Vale + East Carrow")
}

test "sorting keeps the two years" {
  expect screen_after(["\t\r\r", "s"]).contains("2000 to 2010: 8 areas by percent change")
}

test "there's no overall total if no area can be compared" {
  var tester = Tester.new(history_of(["2010,1,A,5", "2020,1,Z,6"]))
  screen = tester.press(["\t\r\r"]).text()
  expect screen.contains("2 areas lack a figure") and not screen.contains("Total:")
}

test "Tab goes from a district's tree to its area, and back" {
  expect selection_after(["fenwick\r", compare]).starts_with("Dunmere 13,900 12,650")
  expect tree_after(["fenwick\r", compare, "\t"]) == "Fenwick"
}

test "Enter lists an area's districts, and goes on to their trees" {
  screen = screen_after([compare, "\r"])
  expect screen.contains("Carrow (103) until 2012 51,200")
    and screen.contains("Total: 58,600 → 66,050")
  expect selection_after([compare, "\r", down.repeat(3)]) == "West Carrow (112) 2012 to 2016"
  expect tree_after([compare, "\r", down, "\r"]) == "Elmstead"
  expect selection_after([compare, "\r", down, "\r\t"]).starts_with("Elmstead (105)")
  expect screen_after([compare, "\r", escape]).contains("6 areas by name")
}

test "an area's districts have each figure under its own year" {
  expect selection_after([compare, down.repeat(5), "\r"])
    == "Ivy Cross (109) no changes no figure 2,050"
}

// A Session doesn't catch a panic, so any would fail this test.
test "any keys can be pressed on a screen of any size" (
  choices: List<u8>,
  columns: u8,
  rows: u8,
  has_doubts: Bool,
) {
  keys = [
    "\r",
    "\r",
    "\t",
    up,
    down,
    left,
    right,
    backspace,
    escape,
    end,
    "a",
    "r",
    "s",
    "y",
    "/",
    "<",
    ">",
    "d",
  ]
  var tester =
    Tester.new(if has_doubts { zeros() } else { example() }, (columns % 100 + 1, rows % 30 + 1))
  if has_doubts { _ = tester.press([compare_first, "d"]) }
  _ = tester.press(choices.first_items(30).map(choice => keys[choice % keys.size]))
  expect not tester.session.has_quit()
}

// The lines inside each panel, from the top of the screen down.
fn panels(frame: tui.Frame) -> List<List<Text>> {
  var found = List<List<Text>>()
  for line in frame.text().lines() {
    if line.starts_with("╭") { found.push([]) }
    inside = line.strip_prefix("│") else continue
    found[found.size - 1].push(inside.trim_suffix("│").replace("┃", "").trim())
  }

  found
}

fn details_in(frame: tui.Frame) -> Text { panels(frame)[1].join("\n").trim() }

fn names_paging_keys(frame: tui.Frame) -> Bool {
  frame.text().contains("<") and frame.text().contains(">")
}

// Presses the key until nothing changes, and returns each frame, beginning with the present one.
fn Tester.press_to_end(edit self, key: Str) -> List<tui.Frame> {
  var frames: List<tui.Frame> = [@render()]
  loop {
    frame = @press([key])
    if frame.text() == frames[frames.size - 1].text() { return frames }
    frames.push(frame)
  }
}

test "the details start at the latest years" {
  var tester = Tester.new(yearly(), each((80, 24), (120, 50)))
  frame = tester.press(["ash\r"])
  shown = details_in(frame)
  expect shown.ends_with("2025: 102,025")
  expect shown.starts_with("population in …") and not shown.contains("1960")
  expect names_paging_keys(frame)
  expect tester.press([">"]).text() == frame.text()
}

test "< goes back through all the years, and > comes forward again" {
  var tester = Tester.new(yearly(), each((80, 24), (40, 12)))
  _ = tester.press(["ash\r"])
  pages = tester.press_to_end("<").map(details_in)
  for year in 1960..=2025 {
    expect pages.count(page => page.contains("{year}: {(100_000 + year).with_commas()}")) == 1
  }

  earliest = pages[pages.size - 1]
  expect earliest.starts_with("population in 1960: 101,960") and earliest.ends_with("…")
  expect tester.press_to_end(">").map(details_in) == pages.reversed()
}

test "< and > do nothing when no year is hidden" {
  var tester = Tester.new(example(), (40, 12))
  frame = tester.press(["newhaven\r"])
  expect ui.highlighted_text(frame).contains("● Newhaven (101)")
  expect panels(frame)[1].join(" ")
    == "Code 101 is also used for an unrelated district: Ashby. population in 2020: 3,850"
  expect not names_paging_keys(frame)
  expect tester.press([each("<", ">")]).text() == frame.text()
}

// Ashby becomes Ashvale in 1950, and each has 60 years of figures.
fn long_lived() -> History {
  var rows = ""
  for year in 1890..2010 {
    rows.add("{year},1,{if year < 1950 { "Ashby" } else { "Ashvale" }},{year}\n")
  }

  history_of([rows], ["1950,rename,1,Ashby,1,Ashvale"])
}

test "selecting or stepping to another district starts at its latest years" {
  (keys, latest) = each(
    (down, "2009: 2,009"),
    (right, "2009: 2,009"),
    ("{down}<\r", "2009: 2,009"),
    ("{down}{up}", "1949: 1,949"),
    ("{right}<{left}", "1949: 1,949"),
    ("{right}<{backspace}", "1949: 1,949"),
    ("/ashby\r", "1949: 1,949"),
  )
  var tester = Tester.new(long_lived())
  expect details_in(tester.press(["ashby\r<"])).ends_with("…")
  expect details_in(tester.press([keys])).ends_with(latest)
}

test "a resize keeps the latest year in view, or else the first that was turned to" {
  (keys, kept) = each(("", "2025: "), ("<>", "2025: "), ("<", "1980: "), ("<<<<", "1960: "))
  var tester = Tester.new(yearly())
  expect details_in(tester.press(["ash\r", keys])).contains(kept)
  for size in [(40, 12), (250, 40), (80, 24)] {
    tester.session.resize(size)
    expect details_in(tester.render()).contains(kept)
  }
}

test "the years are all shown if they just fit, and otherwise as many as do" {
  (count, expected) = each((24, 24), (25, 23))
  var rows = ""
  for year in 2001..2001 + count { rows.add("{year},1,Ashby,100000\n") }
  var tester = Tester.new(history_of([rows], measure: "population"))
  expect details_in(tester.press(["\r"])).count(": 100,000") == expected
}

test "a district that's in no year says so" {
  var tester = Tester.new(example(), each((80, 24), (40, 12)))
  expect panels(tester.press(["west carrow\r<>"]))[1].join(" ")
    == "It wasn't there in any year that has figures."
}

type Columns = Int where 40 <= it <= 130
type Rows = Int where 12 <= it <= 30
type Amount = Int where 0 <= it <= 70

// What makes a name, a code or a heading take more room.
table Padding | text: Str | times: Size {
  nothing     | ""        | 0
  short       | " upon"   | 3
  words       | " upon"   | 100
  unbroken    | "x"       | 90
  wide        | "區"      | 20
}

fn Padding.after(self, start: Str) -> Text { start + @text.repeat(@times) }

// Each "year: figure" that the details have on one line, and each "…" beside them, in order.
fn items_in(frame: tui.Frame) -> List<Text> {
  var items = List<Text>()
  for line in panels(frame)[1] {
    for piece in line.split_text(" · ") {
      item = " {piece}".cut_text(" in ").1.map(rest => copy rest) else copy piece
      if item == "…" or item.cut(':').0.to_int() is some(year) and year > 1900 { items.push(item) }
    }
  }

  items
}

test "every figure of a district can be read in full, beside its own year" (
  size: (Columns, Rows),
  more_years: Amount,
  drawn: List<Count?>,
  unrelated: Amount,
  padding: (Padding, Padding, Padding),
) {
  (code, name) = (padding.0.after("7"), padding.1.after("Ashby"))
  counts = drawn + [some(Count(5))]
  var rows = "", expected = List<Text>()
  for year in 1901..=1901 + more_years {
    count = counts[year % counts.size]
    rows.add("{year},{code},{name},{count.map(known => "{known}") else ""}\n")
    expected.push("{year}: {count?.with_commas() else "no figure"}")
  }

  for year in 2001..2001 + unrelated {
    rows.add("{year},{code},Other{year},1\n")
    expected.push("{year}: no figure")
  }

  var tester = Tester.new(history_of([rows], measure: padding.2.after("people")), size)
  _ = tester.press(["ash\r"])
  frames = tester.press_to_end("<").reversed()
  var seen = List<Text>()
  for index, frame in frames {
    items = items_in(frame)
    expect (items.first() == "…") == (index > 0)
    expect (items.last() == "…") == (index < frames.size - 1)
    expect names_paging_keys(frame) == (frames.size > 1)
    expect panels(frame)[1].join(" ").contains("is also used for an unrelated") == (unrelated > 0)
    seen.append(items.filter(item => item != "…"))
  }

  expect seen == expected
  expect tester.press_to_end(">").map(details_in) == frames.map(details_in)
}

test "a short terminal shows the year dialog's question and the selected year" {
  var tester = Tester.new(yearly(), (80, 12))
  frame = tester.press(["\t", end])
  expect frame.text().contains("Pick the first year:") and selection_in(frame) == "2025"
}

test "a short terminal shows the matches" {
  var tester = Tester.new(example(), (80, 12))
  screen = squeezed(tester.press(["carrow"]).text())
  for row in ["│ Carrow 103", "│ Carrow Vale 115", "│ East Carrow 111"] {
    expect screen.contains(row)
  }

  expect selection_in(tester.press([down.repeat(3)])) == "West Carrow 112 2012 to 2016"
  expect tester.press(["\r"]).text().contains("Family tree of West Carrow (112)")
}

test "a short terminal shows the areas, the total and how many aren't compared" {
  var tester = Tester.new(example(), (80, each(12, 15)))
  screen = squeezed(tester.press([compare]).text())
  expect screen.contains("Carrow Vale + East Carrow 58,600 66,050 +7,450 +12.7")
  expect screen.contains("Dunmere 13,900") and screen.contains("Hartwell + Newhaven 10,450")
  expect screen.contains("Total: 110,000 → 119,050") and screen.contains("1 area isn't compared.")
}

test "the selected area stays in view when the terminal shrinks" {
  var tester = Tester.new(example())
  _ = tester.press([compare, down.repeat(5)])
  tester.session.resize((40, each(12, 18)))
  frame = tester.render()
  expect selection_in(frame) == "Ivy Cross no figure 2,050"
  expect frame.text().contains("Total: 110,000 → 119,050")
  expect frame.text().contains("1 area isn't compared.")
  opened = tester.press(["\r"]).text()
  expect opened.contains("╭ Ivy Cross ") and opened.contains("Total: no figure → 2,050")
}

// A country in which any list can be long, and any name, code or total wide. `merged` districts
// become one, and `steady` ones never change. Each name begins with a word of its own. With
// `is_late`, a border moves partway through the first year.
data Crowd {
  merged: Amount,
  steady: Amount,
  more_years: Amount,
  count: Count,
  padding: Padding,
  is_late: Bool,
}

fn Crowd.cells(self, code: Int, number: Int) -> Text {
  "{@padding.after("{code}")},{@padding.after("D{number.zero_pad(3)}")}"
}

fn Crowd.history(self) -> History {
  // The first reuses a merged district's code. Neither it nor the second can be compared.
  var rows = "1902,{@cells(1, 998)},1\n1901,{@cells(999, 999)},\n", mergers = ""
  for year in 1902..=1902 + @more_years { rows.add("{year},{@cells(0, 0)},{@count / 2}\n") }
  for number in 1..=2 + @merged {
    rows.add("1901,{@cells(number, number)},{@count / 100}\n")
    mergers.add("1902,merger,{@cells(number, number)},{@cells(0, 0)}\n")
  }

  for number in 100..100 + @steady {
    rows.add("1901,{@cells(number, number)},5\n1902,{@cells(number, number)},6\n")
  }

  split = if @is_late { "1901-06-01,split,{@cells(1, 1)},{@cells(2, 2)}" } else { "" }
  history_of([rows], [mergers, split], @padding.after("people"))
}

// What a screen has to show. `choice` is the name or the year that Enter would act on, and `lines`
// are the rows of its list that are in view. `is_marked` is whether the choice is a suspect area.
data Listing {
  count: Size,
  choice: Text,
  is_marked: Bool = false,
  lines: List<Text>,
  kept: List<Text>,
}

// The lines of the first panel, from `first` up to a blank one or a rule.
fn list_lines(frame: tui.Frame, first: Size) -> List<Text> {
  lines = panels(frame)[0]
  rest = lines[min(first, lines.size)..]
  copy rest[..(rest.find_where(line => line.is_empty() or line.starts_with("─")) else rest.size)]
}

fn Tester.listing(self, frame: tui.Frame) -> Listing {
  past = @atlas.past
  if @state.picker is some(picker) {
    question = picker.first.map(year => "Compare {year} with:") else "Pick the first year:"
    return Listing {
      count: past.years.size,
      choice: "{past.years[picker.selected]}",
      lines: frame.text()
        .lines()
        .filter(line => line.contains("│    19") or line.contains("✓ 19"))
        .map(line => copy line),
      kept: [question, "↑↓ choose Enter pick Esc cancel"],
    }
  }

  if @state.is_comparing and @state.comparer is some(comparer) {
    return comparison_listing(past, comparer, frame)
  }

  if @state.browser is some(browser) {
    label = past.districts[browser.choice()].label
    var kept: List<Text> = ["← older → newer Enter step to Bksp back / find Tab compare q quit"]
    if past.districts.count(other => other.label.code == label.code) > 1 {
      kept.push("is also used for an unrelated")
    }

    return Listing {
      count: browser.tree.rows.size,
      choice: label.name,
      lines: list_lines(frame, 0),
      kept,
    }
  }

  Listing {
    count: @state.search.matches.size,
    choice: past.districts[@state.search.matches[@state.search.selected]].label.name,
    lines: list_lines(frame, 3),
    kept: ["↑↓ choose Enter family tree Esc clear Tab compare years Ctrl-Q quit"],
  }
}

fn comparison_listing(past: History, comparer: Comparer, frame: tui.Frame) -> Listing {
  (area, report, lines) = (comparer.area(), comparer.report, list_lines(frame, 1))
  if comparer.member is some(member) {
    total = "Total: {wording.count(area.before.total)} → {wording.count(area.after.total)}"
    return Listing {
      count: area.members.size,
      choice: past.districts[area.members[member]].label.name,
      lines,
      kept: [total, "Enter family tree Esc all areas / find Tab browse q quit"],
    }
  }

  if comparer.doubt is some(selected) {
    doubt = report.doubts[selected]
    return Listing {
      count: report.doubts.size,
      choice: past.districts[doubt.district].label.name,
      lines,
      kept: [
        "has no {doubt.year} row. See line {doubt.place.line} of the figures.",
        doubt.first_lookalike.map(row => ") on line {row.line}") else "It has no lookalikes.",
        "Enter family tree Esc all areas p print CSV / find Tab browse q quit",
      ],
    }
  }

  var kept: List<Text> = ["Enter districts y years s sort p CSV d doubts / find Tab browse q quit"]
  if frame.rows >= 24 and report.suspect_count() > 0 { kept.push("1 area is suspect") }
  gap = if frame.rows < 24 { "aren't compared." } else { "lack a figure, and aren't compared." }
  kept.push("{report.incomplete_count} areas {gap}")
  if report.incomplete_count < report.areas.size {
    kept.push("Total: {report.overall.before.with_commas()} → {report.overall.after.with_commas()}")
  }

  is_late = report.period.earlier == 1901 and past.changes.any(row => row.kind is :split)
  expect frame.text().contains("1 split in 1901 may have come after the count.")
    == (is_late and frame.columns >= 80 and frame.rows >= 24)

  is_marked = report.is_suspect[comparer.selected]
  Listing { count: report.areas.size, choice: area.name, is_marked, lines, kept }
}

fn Tester.check_screen(edit self) {
  frame = @render()
  listing = @listing(frame)
  screen = squeezed(frame.text().replace("│", " "))
  for text in listing.kept { expect screen.contains(text) }
  expect listing.lines.size >= min(listing.count, if frame.columns >= 80 { 3 } else { 1 })

  (selection, name) = (selection_in(frame), listing.choice.first_bytes(4))
  expect not selection.is_empty() and listing.lines.any(line => squeezed(line).contains(selection))
  expect selection.starts_with("? ") == listing.is_marked

  // Wide figures can leave a row no room for its name, which then has to be just below the list.
  is_cut = selection.trim_prefix("? ").cut_text("…") is (start, some(_)) and name.starts_with(start)
  expect selection.contains(name)
    or is_cut and (screen.contains("─ {name}") or screen.contains("╯ ╭ {name}"))

  if @state.browser is some(browser) and not @state.is_comparing and @state.picker is none {
    if @atlas.past.districts[browser.choice()].ended == 1901 {
      expect screen.contains("It wasn't there in any year that has figures.")
    } else {
      expect items_in(frame).any(item => item != "…")
    }
  }
}

table Move  | keys: Str {
  previous  | "\x1b[A"
  next      | "\x1b[B"
  next_page | "\x1b[6~"
  first     | "\x1b[H"
  last      | "\x1b[F"
}

type Action = move(Move) | resize(Columns, Rows)
type Actions = List<Action> where it.size <= 4

// These go to the matches, a tree, each of the two years, the areas, an area's districts, the
// areas again, the doubts, a doubt's tree and the doubts again.
const tour: List<Text> = ["d", "\r", "\t", "\r", "\r", "\x1b[H\r", "\x1b", "d", "\r", "\t"]

fn check_tour(crowd: Crowd, size: (Int, Int), actions: [Action]) {
  var tester = Tester.new(crowd.history(), size)
  tester.check_screen()
  for keys in tour {
    tester.session.send_keys(keys)
    tester.check_screen()
    for action in actions {
      match action {
        :move(move) => tester.session.send_keys(move.keys)
        :resize(columns, rows) => tester.session.resize((columns, rows))
      }

      tester.check_screen()
    }
  }
}

test "from 40 by 12 up, every screen shows its selected row and all that has to stay" (
  crowd: Crowd,
  size: (Columns, Rows),
  actions: Actions,
) {
  check_tour(crowd, size, actions)
}

// The width of the figures decides how much of a name is left, and random counts skip most widths.
test "a narrow screen names its selected row beside figures of any width" {
  count = Int(10).pow(each(0..=18))
  padding: Padding = each(:nothing, :short, :wide)
  crowd = Crowd { merged: 0, steady: 1, more_years: 0, count, padding, is_late: false }
  check_tour(crowd, (each(40, 41, 43), 12), [:move(:last), :move(:first)])
}

test "the most crowded screens fit at every height" {
  crowd = Crowd {
    merged: 14,
    steady: 14,
    more_years: 30,
    count: Int.max_value(),
    padding: :unbroken,
    is_late: each(false, true),
  }

  (columns, rows) = (each(40, 80), each(12..25))
  shrinking: List<Action> = [:resize(80, 30), :move(:last), :resize(columns, rows), :move(:first)]
  check_tour(crowd, (columns, rows), shrinking)
}

// These keys compare the first two years.
const compare_first = "\t\r\r"

test "a suspect area whose name is cut short keeps its mark, and is named below the table" {
  crowd = Crowd {
    merged: 0,
    steady: 0,
    more_years: 0,
    count: 20_000_000,
    padding: :short,
    is_late: false,
  }

  check_tour(crowd, (40, 12), [])
  var tester = Tester.new(crowd.history(), (40, 12))
  frame = tester.press([compare_first])
  expect selection_in(frame) == "? D00… 400,000 10,000,000 +2400.0"
  expect frame.text().contains("─ D000 upon upon upon ─")
}

test "a suspect area is marked and counted, and stays in the total" {
  var tester = Tester.new(zeros())
  frame = tester.press([compare_first])
  expect list_lines(frame, 1).map(line => squeezed(line)) == [
    "? Birch 200 330 +130 +65.0",
    "Cedar 300 310 +10 +3.3",
    "Ash 100 no figure",
    "Birch no figure no figure",
  ]
  expect frame.text().contains("? Birch")
  expect frame.text().contains("Total: 500 → 640") and frame.text().contains("1 area is suspect")
  expect not screen_after([compare]).contains("suspect")
}

test "the mark follows its area in every order, however wide the figures are" (
  size: (Columns, Rows),
  count: Count,
) {
  rows = "2010,1,Ash,5\n2020,1,Ash,4\n2010,2,Elm,1\n2020,2,Elm,{count / 2 + 1}\n2020,02,Elm,1"
  var tester = Tester.new(history_of([rows]))
  _ = tester.press([compare_first])
  tester.session.resize(size)
  for (keys, is_marked) in [("", false), (down, true), ("s", true), (down, false), (end, false)] {
    expect selection_in(tester.press([keys])).starts_with("?") == is_marked
  }
}

test "a narrow table drops the change, so that figures of eight digits are whole" {
  var tester = Tester.new(history_of(["2010,1,Ash,10000000", "2020,1,Ash,11000000"]), (40, 12))
  expect selection_in(tester.press([compare_first])) == "Ash 10,000,000 11,000,000 +10.0"
  tester.session.resize((80, 12))
  expect selection_in(tester.render()) == "Ash 10,000,000 11,000,000 +1,000,000 +10.0"
  tester.session.resize((40, 12))
  expect selection_in(tester.render()) == "Ash 10,000,000 11,000,000 +10.0"
}

test "the table takes keys after its columns have changed behind the dialog" {
  var tester = Tester.new(example())
  _ = tester.press([compare, "y"])
  tester.session.resize((40, 12))
  expect selection_in(tester.press([escape, down])).starts_with("Dunmere")
}

test "d lists the doubts, and the selected one survives a resize and a visit to its tree" {
  var tester = Tester.new(zeros())
  expect tester.press([compare_first])
    .text()
    .lines()[23]
    .contains("Enter districts  y years  s sort  p CSV  d doubts")
  frame = tester.press(["d", down, down])
  expect list_lines(frame, 1).map(line => squeezed(line))
    == ["Ash 01 2020", "Ash 1 2010", "Birch 2 2010", "Birch 2 2020"]
  tester.session.resize((40, 12))
  small = tester.render()
  expect selection_in(tester.press(["\r"])) == "● Birch (2) until 2015"
  for shown in [frame, small, tester.press(["\t"])] {
    expect selection_in(shown) == "Birch 2 2010"
    expect panels(shown)[0].last_items(4) == [
      "Birch (2) has no 2010 row.",
      "See line 2 of the changes.",
      "1 lookalike in the figures:",
      "Birch (02) on line 3",
    ]
  }

  expect selection_in(tester.press([down, "\r"])) == "● Birch (2) since 2015"
}

test "the common keys work in the doubts, and Esc returns to the area that was selected" {
  var tester = Tester.new(zeros())
  expect tester.press([compare_first, down, "d"]).text().contains("It has no lookalikes.")
  expect tester.press([each("/", "\t")]).text().contains("Find a district")
  expect selection_in(tester.press(["birch\r\t"])) == "Ash 01 2020"
  expect selection_in(tester.press([escape])).starts_with("Cedar")
}

test "with no doubts, d isn't named and does nothing" {
  expect not screen_after([compare]).contains("doubt")
  expect screen_after([compare, "d"]) == screen_after([compare])
}

test "with no doubts, the comparison's keys stay in view at any size" (size: (Columns, Rows)) {
  var tester = Tester.new(example(), size)
  expect squeezed(tester.press([compare]).text())
    .ends_with("Enter districts y years s sort p print CSV / find Tab browse q quit")
}

test "a long name or code leaves room for the other, and for the line" {
  (code, name) = (Padding.unbroken.after("7"), Padding.words.after("Ash"))
  rows = "2010,1,{name},5\n2020,{code},{name},5\n2020,8,{name},5"
  var tester = Tester.new(history_of([rows]), (40, 12))
  expect panels(tester.press([compare_first, "d"]))[0].last_items(2)
    == ["2 lookalikes. The first is:", "Ash upon up… (7xxxxxxxxx…) on line 3"]
}

test "the longest total leaves room for a suspect area and the keys" {
  rows = "2010,1,Ash,1000\n2020,1,Ash,{Int.max_value()}\n2020,01,Ash,"
  var tester = Tester.new(history_of([rows]), (40, 12))
  frame = tester.press([compare_first])
  expect selection_in(frame).starts_with("?") and frame.text().contains("─ Ash")
  expect squeezed(frame.text()).ends_with("p CSV d doubts / find Tab browse q quit")
}

test "80 by 24 has room to count the late splits, beside the other warnings" {
  var tester = Tester.new(history_of([border_figures, cedar_figures], [late_changes]))
  frame = tester.press([compare_first])
  expect list_lines(frame, 1).map(line => squeezed(line)) == [
    "Ash 100 50 -50 -50.0",
    "Birch 100 150 +50 +50.0",
    "? Cedar 10 11 +1 +10.0",
    "Cedar Vale no figure 5",
  ]
  for text in [
    "Total: 210 → 211",
    "1 area lacks a figure, and isn't compared.",
    "1 area is suspect",
    "2 splits in 2010 may have come after the count.",
  ] {
    expect frame.text().contains(text)
  }
}

// The tree of the newer Birch or the older, which has to be the same in the search's preview.
fn birch_tree(take past: History, is_newer: Bool) -> List<Text> {
  var tester = Tester.new(past)
  preview = panels(tester.press(["birch", if is_newer { "" } else { down }]))[1]
  expect panels(tester.press(["\r"]))[0].filter(line => not line.is_empty()) == preview
  preview.map(line => squeezed(line))
}

test "a district that a border moves toward has gained ground, and hasn't merged" {
  past = history_of([border_figures], [moved_border])
  expect birch_tree(past, is_newer: true)
    == ["┌─ Ash (1) split 2015", "├─ Birch (2) gained ground 2015", "● Birch (2) since 2015"]
  expect birch_tree(past, is_newer: false)
    == ["● Birch (2) until 2015", "└─ Birch (2) gained ground 2015"]
}

test "it has merged if there's also a merger into it on that date" {
  past =
    history_of([border_figures, "2010,3,Cedar,10"], [moved_border, "2015,merger,3,Cedar,2,Birch"])
  expect birch_tree(past, is_newer: true) == [
    "┌─ Ash (1) split 2015",
    "├─ Cedar (3) merged 2015",
    "├─ Birch (2) merged 2015",
    "● Birch (2) since 2015",
  ]
}

test "a merger on another day of that year doesn't make it one" {
  past = history_of([border_figures], [moved_border, "2015-06-01,merger,3,Cedar,2,Birch"])
  expect birch_tree(past, is_newer: true) == [
    "┌─ Cedar (3) merged 2015",
    "│ ┌─ Ash (1) split 2015",
    "│ ├─ Birch (2) gained ground 2015",
    "├─ Birch (2) merged 2015",
    "● Birch (2) since 2015",
  ]
}
