// A Session runs the view with no terminal.
import ./history { History }
import ./samples { example }

const down = "\x1b[B"
const escape = "\x1b"

type Tester { atlas: Atlas, state: App, session: ui.Session }

fn Tester.new(take past: History, size: (Int, Int) = (80, 24)) -> Tester {
  atlas = Atlas.of(past)
  Tester { state: App.new(atlas), atlas, session: ui.Session.new(size) }
}

fn Tester.render(edit self) -> tui.Frame {
  @session.render((edit provider) => with ui.View = edit provider { show(edit @state, @atlas) })
}

// Types each group of keys, and returns the last frame.
fn Tester.press(edit self, groups: [Str]) -> tui.Frame {
  for keys in groups {
    _ = @render()
    @session.send_keys(keys)
  }

  @render()
}

fn frame_after(groups: [Str]) -> tui.Frame {
  var tester = Tester.new(example())
  tester.press(groups)
}

// The screen's text, with each run of spaces as one.
fn screen_after(groups: [Str]) -> Text { frame_after(groups).text().words().list().join(" ") }

fn selection_after(groups: [Str]) -> Text {
  ui.highlighted_text(frame_after(groups)).words().list().join(" ")
}

test "typing narrows the list of districts, and Esc clears it" {
  expect selection_after([]) == "Ashby 101 until 2004"
  expect selection_after([down, "moor"]) == "Moorside 114 since 2018"
  expect selection_after(["moor", down]) == "Northmoor 110 2004 to 2018"
  expect selection_after(["moor", escape]) == "Ashby 101 until 2004"
  expect screen_after(["q"]).contains("No district has had that name.")
}
