// Runs the view with no terminal, and reads its frames. Each part of the view has its own tests,
// which share these helpers.
import ./keys { backspace, compare, down, end, escape, left, right, up }
import ./samples { example, zeros }

type Columns = Int where 40 <= it <= 130
type Rows = Int where 12 <= it <= 30
type Amount = Int where 0 <= it <= 70

// What makes a name, a code or a heading take more room.
table Padding | text: Str | times: Size {
  nothing     | ""        | 0
  short       | " upon"   | 3
  words       | " upon"   | 100
  unbroken    | "x"       | 90
  wide        | "區"      | 20
}

fn Padding.after(self, start: Str) -> Text { start + @text.repeat(@times) }

type Tester { atlas: Atlas, state: App, session: ui.Session }

fn Tester.new(take past: History, size: (Int, Int) = (80, 24)) -> Tester {
  atlas = Atlas.of(past)
  Tester { state: App.new(atlas), atlas, session: ui.Session.new(size) }
}

fn Tester.render(edit self) -> tui.Frame {
  @session.render((edit provider) => with ui.View = edit provider { show(edit @state, @atlas) })
}

// Types each group of keys, and returns the last frame.
fn Tester.press(edit self, groups: [Str]) -> tui.Frame {
  for keys in groups {
    _ = @render()
    @session.send_keys(keys)
  }

  @render()
}

// The text, with each run of spaces as one.
fn squeezed(text: Str) -> Text { text.words().list().join(" ") }

fn selection_in(frame: tui.Frame) -> Text { squeezed(ui.highlighted_text(frame)) }

// The lines inside each panel, from the top of the screen down.
fn panels(frame: tui.Frame) -> List<List<Text>> {
  var found = List<List<Text>>()
  for line in frame.text().lines() {
    if line.starts_with("╭") { found.push([]) }
    inside = line.strip_prefix("│") else continue
    found[found.size - 1].push(inside.trim_suffix("│").replace("┃", "").trim())
  }

  found
}

// The lines of the first panel, from `first` up to a blank one or a rule.
fn list_lines(frame: tui.Frame, first: Size) -> List<Text> {
  lines = panels(frame)[0]
  rest = lines[min(first, lines.size)..]
  copy rest[..(rest.find_where(line => line.is_empty() or line.starts_with("─")) else rest.size)]
}

// Each "year: figure" that the details have on one line, and each "…" beside them, in order.
fn items_in(frame: tui.Frame) -> List<Text> {
  var items = List<Text>()
  for line in panels(frame)[1] {
    for piece in line.split_text(" · ") {
      item = " {piece}".cut_text(" in ").1.map(rest => copy rest) else copy piece
      if item == "…" or item.cut(':').0.to_int() is some(year) and year > 1900 { items.push(item) }
    }
  }

  items
}

// This and the next three type on the example, at 80 by 24.
fn frame_after(groups: [Str]) -> tui.Frame {
  var tester = Tester.new(example())
  tester.press(groups)
}

fn screen_after(groups: [Str]) -> Text { squeezed(frame_after(groups).text()) }

fn selection_after(groups: [Str]) -> Text { selection_in(frame_after(groups)) }

fn tree_after(groups: [Str]) -> Text {
  (_, some(rest)) = screen_after(groups).cut_text("Family tree of ") else return "no tree"
  rest.cut_text(" (").0
}

test "Tab goes from a district's tree to its area, and back" {
  expect selection_after(["fenwick\r", compare(1)]).starts_with("Dunmere 13,900 12,650")
  expect tree_after(["fenwick\r", compare(1), "\t"]) == "Fenwick"
}

// A Session doesn't catch a panic, so any would fail this test.
test "any keys can be pressed on a screen of any size" (
  choices: List<u8>,
  columns: u8,
  rows: u8,
  has_doubts: Bool,
) {
  pressed = [
    "\r",
    "\r",
    "\t",
    up,
    down,
    left,
    right,
    backspace,
    escape,
    end,
    "a",
    "r",
    "s",
    "y",
    "/",
    "<",
    ">",
    "d",
  ]
  var tester =
    Tester.new(if has_doubts { zeros() } else { example() }, (columns % 100 + 1, rows % 30 + 1))
  if has_doubts { _ = tester.press([compare(), "d"]) }
  _ = tester.press(choices.first_items(30).map(choice => pressed[choice % pressed.size]))
  expect not tester.session.has_quit()
}
