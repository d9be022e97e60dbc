// What stays in view in a small terminal.
import ./figures { Count }
import ./keys { compare, down, end, escape, home, page_down, up }
import ./samples { example, history_of, yearly }

// A country in which any list can be long, and any name, code or total wide. `merged` districts
// become one, and `steady` ones never change. Each name begins with a word of its own. With
// `is_late`, a border moves partway through the first year.
data Crowd {
  merged: Amount,
  steady: Amount,
  more_years: Amount,
  count: Count,
  padding: Padding,
  is_late: Bool,
}

fn Crowd.cells(self, code: Int, number: Int) -> Text {
  "{@padding.after("{code}")},{@padding.after("D{number.zero_pad(3)}")}"
}

fn Crowd.history(self) -> History {
  // The first reuses a merged district's code. Neither it nor the second can be compared.
  var rows = "1902,{@cells(1, 998)},1\n1901,{@cells(999, 999)},\n", mergers = ""
  for year in 1902..=1902 + @more_years { rows.add("{year},{@cells(0, 0)},{@count / 2}\n") }
  for number in 1..=2 + @merged {
    rows.add("1901,{@cells(number, number)},{@count / 100}\n")
    mergers.add("1902,merger,{@cells(number, number)},{@cells(0, 0)}\n")
  }

  for number in 100..100 + @steady {
    rows.add("1901,{@cells(number, number)},5\n1902,{@cells(number, number)},6\n")
  }

  split = if @is_late { "1901-06-01,split,{@cells(1, 1)},{@cells(2, 2)}" } else { "" }
  history_of([rows], [mergers, split], @padding.after("people"))
}

// What a screen has to show. `choice` is the name or the year that Enter would act on, and `lines`
// are the rows of its list that are in view. `is_marked` is whether the choice is a suspect area.
data Listing {
  count: Size,
  choice: Text,
  is_marked: Bool = false,
  lines: List<Text>,
  kept: List<Text>,
}

fn Tester.listing(self, frame: tui.Frame) -> Listing {
  past = @atlas.past
  if @state.picker is some(picker) { return years_listing(past, picker, frame) }
  match @state.screen {
    :search => search_listing(past, @state.search, frame)
    :tree(browser) => tree_listing(past, browser, frame)
    :areas(comparer) => areas_listing(past, comparer, frame)
    :members(comparer, member) => members_listing(past, comparer.area(), member, frame)
    :doubts(comparer, doubt) => doubts_listing(past, comparer.report, doubt, frame)
  }
}

fn years_listing(past: History, picker: YearPicker, frame: tui.Frame) -> Listing {
  question = picker.first.map(year => "Compare {year} with:") else "Pick the first year:"
  Listing {
    count: past.years.size,
    choice: "{past.years[picker.selected]}",
    lines: frame.text()
      .lines()
      .filter(line => line.contains("│    19") or line.contains("✓ 19"))
      .map(line => copy line),
    kept: [question, "↑↓ choose Enter pick Esc cancel"],
  }
}

fn search_listing(past: History, search: Search, frame: tui.Frame) -> Listing {
  Listing {
    count: search.matches.size,
    choice: past.districts[search.matches[search.selected]].label.name,
    lines: list_lines(frame, 3),
    kept: ["↑↓ choose Enter family tree Esc clear Tab compare years Ctrl-Q quit"],
  }
}

fn tree_listing(past: History, browser: Browser, frame: tui.Frame) -> Listing {
  label = past.districts[browser.choice()].label
  var kept: List<Text> = ["← older → newer Enter step to Bksp back / find Tab compare q quit"]
  if past.districts.count(other => other.label.code == label.code) > 1 {
    kept.push("is also used for an unrelated")
  }

  Listing { count: browser.tree.rows.size, choice: label.name, lines: list_lines(frame, 0), kept }
}

fn members_listing(past: History, area: Area, member: Size, frame: tui.Frame) -> Listing {
  total = "Total: {wording.count(area.before.total)} → {wording.count(area.after.total)}"
  Listing {
    count: area.members.size,
    choice: past.districts[area.members[member]].label.name,
    lines: list_lines(frame, 1),
    kept: [total, "Enter family tree Esc all areas / find Tab browse q quit"],
  }
}

fn doubts_listing(past: History, report: Report, selected: Size, frame: tui.Frame) -> Listing {
  doubt = report.doubts[selected]
  Listing {
    count: report.doubts.size,
    choice: past.districts[doubt.district].label.name,
    lines: list_lines(frame, 1),
    kept: [
      "has no {doubt.year} row. See line {doubt.place.line} of the figures.",
      doubt.first_lookalike.map(row => ") on line {row.line}") else "It has no lookalikes.",
      "Enter family tree Esc all areas p print CSV / find Tab browse q quit",
    ],
  }
}

fn areas_listing(past: History, comparer: Comparer, frame: tui.Frame) -> Listing {
  (area, report, lines) = (comparer.area(), comparer.report, list_lines(frame, 1))
  var kept: List<Text> = ["Enter districts y years s sort p CSV d doubts / find Tab browse q quit"]
  if frame.rows >= 24 and report.suspect_count() > 0 { kept.push("1 area is suspect") }
  incomplete = if frame.rows < 24 {
    "aren't compared."
  } else {
    "lack a figure, and aren't compared."
  }

  kept.push("{report.incomplete_count} areas {incomplete}")
  if report.incomplete_count < report.areas.size {
    kept.push("Total: {report.overall.before.with_commas()} → {report.overall.after.with_commas()}")
  }

  is_late = report.period.earlier == 1901 and past.changes.any(row => row.kind is :split)
  expect frame.text().contains("1 split in 1901 may have come after the count.")
    == (is_late and frame.columns >= 80 and frame.rows >= 24)

  is_marked = report.is_suspect[comparer.selected]
  Listing { count: report.areas.size, choice: area.name, is_marked, lines, kept }
}

fn Tester.check_screen(edit self) {
  frame = @render()
  listing = @listing(frame)
  screen = squeezed(frame.text().replace("│", " "))
  for text in listing.kept { expect screen.contains(text) }
  expect listing.lines.size >= min(listing.count, if frame.columns >= 80 { 3 } else { 1 })

  (selection, name) = (selection_in(frame), listing.choice.first_bytes(4))
  expect not selection.is_empty() and listing.lines.any(line => squeezed(line).contains(selection))
  expect selection.starts_with("? ") == listing.is_marked

  // Wide figures can leave a row no room for its name, which then has to be just below the list.
  is_cut = selection.trim_prefix("? ").cut_text("…") is (start, some(_)) and name.starts_with(start)
  expect selection.contains(name)
    or is_cut and (screen.contains("─ {name}") or screen.contains("╯ ╭ {name}"))

  if @state.screen is :tree(browser) and @state.picker is none {
    if @atlas.past.districts[browser.choice()].ended == 1901 {
      expect screen.contains("It wasn't there in any year that has figures.")
    } else {
      expect items_in(frame).any(item => item != "…")
    }
  }
}

table Move  | keys: Str {
  previous  | up
  next      | down
  next_page | page_down
  first     | home
  last      | end
}

type Event = move(Move) | resize(Columns, Rows)
type Events = List<Event> where it.size <= 4

// These go to the matches, a tree, each of the two years, the areas, an area's districts, the
// areas again, the doubts, a doubt's tree and the doubts again.
const tour: List<Text> = ["d", "\r", "\t", "\r", "\r", "{home}\r", escape, "d", "\r", "\t"]

fn check_tour(crowd: Crowd, size: (Int, Int), events: [Event]) {
  var tester = Tester.new(crowd.history(), size)
  tester.check_screen()
  for keys in tour {
    tester.session.send_keys(keys)
    tester.check_screen()
    for event in events {
      match event {
        :move(move) => tester.session.send_keys(move.keys)
        :resize(columns, rows) => tester.session.resize((columns, rows))
      }

      tester.check_screen()
    }
  }
}

test "from 40 by 12 up, every screen shows its selected row and all that has to stay" (
  crowd: Crowd,
  size: (Columns, Rows),
  events: Events,
) {
  check_tour(crowd, size, events)
}

// The width of the figures decides how much of a name is left, and random counts skip most widths.
test "a narrow screen names its selected row beside figures of any width" {
  count = Int(10).pow(each(0..=18))
  padding: Padding = each(:nothing, :short, :wide)
  crowd = Crowd { merged: 0, steady: 1, more_years: 0, count, padding, is_late: false }
  check_tour(crowd, (each(40, 41, 43), 12), [:move(:last), :move(:first)])
}

test "the most crowded screens fit at every height" {
  crowd = Crowd {
    merged: 14,
    steady: 14,
    more_years: 30,
    count: Int.max_value(),
    padding: :unbroken,
    is_late: each(false, true),
  }

  (columns, rows) = (each(40, 80), each(12..25))
  shrinking: List<Event> = [:resize(80, 30), :move(:last), :resize(columns, rows), :move(:first)]
  check_tour(crowd, (columns, rows), shrinking)
}

test "a short terminal shows the year dialog's question and the selected year" {
  var tester = Tester.new(yearly(), (80, 12))
  frame = tester.press(["\t", end])
  expect frame.text().contains("Pick the first year:") and selection_in(frame) == "2025"
}

test "a short terminal shows the areas, the total and how many aren't compared" {
  var tester = Tester.new(example(), (80, each(12, 15)))
  screen = squeezed(tester.press([compare(1)]).text())
  expect screen.contains("Carrow Vale + East Carrow 58,600 66,050 +7,450 +12.7")
  expect screen.contains("Dunmere 13,900") and screen.contains("Hartwell + Newhaven 10,450")
  expect screen.contains("Total: 110,000 → 119,050") and screen.contains("1 area isn't compared.")
}

test "the selected area stays in view when the terminal shrinks" {
  var tester = Tester.new(example())
  _ = tester.press([compare(1), down.repeat(5)])
  tester.session.resize((40, each(12, 18)))
  frame = tester.render()
  expect selection_in(frame) == "Ivy Cross no figure 2,050"
  expect frame.text().contains("Total: 110,000 → 119,050")
  expect frame.text().contains("1 area isn't compared.")
  opened = tester.press(["\r"]).text()
  expect opened.contains("╭ Ivy Cross ") and opened.contains("Total: no figure → 2,050")
}

test "a suspect area whose name is cut short keeps its mark, and is named below the table" {
  crowd = Crowd {
    merged: 0,
    steady: 0,
    more_years: 0,
    count: 20_000_000,
    padding: :short,
    is_late: false,
  }

  check_tour(crowd, (40, 12), [])
  var tester = Tester.new(crowd.history(), (40, 12))
  frame = tester.press([compare()])
  expect selection_in(frame) == "? D00… 400,000 10,000,000 +2400.0"
  expect frame.text().contains("─ D000 upon upon upon ─")
}

test "with no doubts, the comparison's keys stay in view at any size" (size: (Columns, Rows)) {
  var tester = Tester.new(example(), size)
  expect squeezed(tester.press([compare(1)]).text())
    .ends_with("Enter districts y years s sort p print CSV / find Tab browse q quit")
}

test "the longest total leaves room for a suspect area and the keys" {
  rows = "2010,1,Ash,1000\n2020,1,Ash,{Int.max_value()}\n2020,01,Ash,"
  var tester = Tester.new(history_of([rows]), (40, 12))
  frame = tester.press([compare()])
  expect selection_in(frame).starts_with("?") and frame.text().contains("─ Ash")
  expect squeezed(frame.text()).ends_with("p CSV d doubts / find Tab browse q quit")
}
