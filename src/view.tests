// A Session runs the view with no terminal.
import ./samples { example }

const up = "\x1b[A"
const right = "\x1b[C"
const left = "\x1b[D"
const backspace = "\x7f"
const down = "\x1b[B"
const escape = "\x1b"

type Tester { atlas: Atlas, state: App, session: ui.Session }

fn Tester.new(take past: History, size: (Int, Int) = (80, 24)) -> Tester {
  atlas = Atlas.of(past)
  Tester { state: App.new(atlas), atlas, session: ui.Session.new(size) }
}

fn Tester.render(edit self) -> tui.Frame {
  @session.render((edit provider) => with ui.View = edit provider { show(edit @state, @atlas) })
}

// Types each group of keys, and returns the last frame.
fn Tester.press(edit self, groups: [Str]) -> tui.Frame {
  for keys in groups {
    _ = @render()
    @session.send_keys(keys)
  }

  @render()
}

fn frame_after(groups: [Str]) -> tui.Frame {
  var tester = Tester.new(example())
  tester.press(groups)
}

// The screen's text, with each run of spaces as one.
fn screen_after(groups: [Str]) -> Text { frame_after(groups).text().words().list().join(" ") }

fn selection_after(groups: [Str]) -> Text {
  ui.highlighted_text(frame_after(groups)).words().list().join(" ")
}

test "typing narrows the list of districts, and Esc clears it" {
  expect selection_after([]) == "Ashby 101 until 2004"
  expect selection_after([down, "moor"]) == "Moorside 114 since 2018"
  expect selection_after(["moor", down]) == "Northmoor 110 2004 to 2018"
  expect selection_after(["moor", escape]) == "Ashby 101 until 2004"
  expect screen_after(["q"]).contains("No district has had that name.")
}

fn tree_after(groups: [Str]) -> Text {
  (_, some(rest)) = screen_after(groups).cut_text("Family tree of ") else return "no tree"
  rest.cut_text(" (").0
}

test "an old name shows its family tree as it's typed, and Enter opens it" {
  expect screen_after(["konigsau"]).contains("└─ Kingsmead (107) renamed 2013")
  expect selection_after(["konigsau\r"]) == "● Königsau (107) until 2013"
  expect screen_after(["konigsau\r"]).contains("population in 2000: 15,600 · 2010: 15,100")
  expect tree_after(["atlantis\r"]) == "no tree"
}

test "Left and Right step to a predecessor and a successor, and stop at the ends" {
  expect tree_after(["brook\r", right]) == "Northmoor"
  expect tree_after(["brook\r", right, right, right]) == "Moorside"
  expect tree_after(["northmoor\r", left, left]) == "Ashby"
  expect tree_after(["northmoor\r", up, left]) == "Brookfield"
  expect tree_after(["brook\r", right, left]) == "Brookfield"
}

test "Enter steps to any relative, and Backspace retraces the steps" {
  expect tree_after(["carrow\r", down, down, down, "\r"]) == "Carrow Vale"
  expect tree_after(["carrow\r", down, down, down, "\r", up, "\r"]) == "Elmstead"
  expect tree_after(["carrow\r", right, left, backspace]) == "East Carrow"
  expect tree_after(["carrow\r", right, backspace, backspace]) == "Carrow"
}

test "a reused code is pointed out" {
  expect screen_after(["newhaven\r"])
    .contains("Code 101 is also used for an unrelated district: Ashby.")
}

test "Esc goes back to the search, and / starts a new one" {
  expect selection_after(["moor", down, "\r", escape]) == "Northmoor 110 2004 to 2018"
  expect tree_after(["moor\r", "/ivy\r"]) == "Ivy Cross"
}
