// Types into the built program, PROGRAM, on a terminal of its own, and checks what it draws.
// Whole screens are tested in src/view.tests.
import exec
import io
import net
import settings
import tasks
import extra/tui

// Plays the program's output on `screen`, which is a terminal emulator, until that shows `text`.
fn wait_for(terminal: net.Conn, edit screen: tui.Pane, text: Str) {
  while not screen.frame(0).text().contains(text) {
    output = tasks.limit_waits(10s, () => terminal.next()) catch _ { none }
    _ = screen.push(output else panic("it didn't show {text}, but {screen.frame(0).text()}"))
  }
}

fn main() {
  program = settings.program("PROGRAM") else panic("PROGRAM isn't set")
  options = exec.Start {
    input: :terminal,
    output: :terminal,
    rows: 24,
    columns: 80,
    input_permit: exec.any_input(),
  }

  io.save("figures.csv", "year,code,name,people\n2010,1,Ashby,1200\n2020,1,Ashvale,1500\n")
  io.save(
    "changes.csv",
    "date,change,old_code,old_name,new_code,new_name\n2015,rename,1,Ashby,1,Ashvale\n",
  )
  :started(child) =
    exec.start("{program} figures.csv changes.csv", options) else panic("it didn't start")
  terminal = Exec.stream(child, :input) else panic("it has no terminal")
  var screen = tui.Pane.new(80, 24, 0)
  wait_for(terminal, edit screen, "Ashby")
  terminal.add("ashby\r".bytes)
  wait_for(terminal, edit screen, "Family tree of Ashby (1)")
  terminal.add("\x1b[C".bytes)
  wait_for(terminal, edit screen, "Family tree of Ashvale (1)")
  terminal.add("\t\r\r".bytes)
  wait_for(terminal, edit screen, "Total: 1,200 → 1,500 (+300, +25.0%)")
  terminal.add("p".bytes)
  wait_for(terminal, edit screen, "Ashvale,1,1,1200,1500,300,25.0")

  // Read to the end, since it can't end while the terminal's buffer is full.
  while tasks.limit_waits(10s, () => terminal.next()) is not none {}
  if not exec.wait_for_end(child) is :exited(0) { panic("it didn't end cleanly") }
}
