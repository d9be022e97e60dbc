// Runs the real main on a fake disk and terminal, and tests how it starts and ends. The files named
// main_*.tests have the other subjects. Time is simulated, so waiting takes no time.
import sockets { FakeSignals }
import system { FakeDisk, FakeEnv, FakeLog, FakeStdin, FakeStdout }
import unix { FakeTerminal }
import ./keys { compare, ctrl_c, ctrl_q, down }
import ./samples {
  ashby_change, ashby_figures, ashby_printout, changes_file, example_changes, example_figures,
  figures_file,
}

// A file that's none is missing.
pub data Files { figures: Text?, changes: Text? }

pub fn files_of(figure_rows: [Str], change_rows: [Str] = [], measure: Str = "people") -> Files {
  Files { figures: figures_file(figure_rows, measure), changes: changes_file(change_rows) }
}

pub fn example_files() -> Files { Files { figures: example_figures, changes: example_changes } }

pub fn ashby_files() -> Files { files_of([ashby_figures], [ashby_change]) }

fn Files.disk(self) -> FakeDisk {
  var disk = FakeDisk.new()
  if @figures is some(text) { disk.files["figures.csv"] = copy text.bytes }
  if @changes is some(text) { disk.files["changes.csv"] = copy text.bytes }
  disk
}

// `output` is all of standard output, and `messages` are the lines of standard error.
pub data Outcome { code: u8, output: Text, messages: List<Text> }

// The printed rows, without their heading.
pub fn Outcome.rows(self) -> Str { @output.cut('\n').1 else panic("there's a heading") }

// `options` are separated by spaces, and `column` may have spaces in it. Each group of keys in
// `typed` comes a second after the last. However main ends, it has to put the terminal back.
pub fn run_main(
  files: Files,
  options: Str = "",
  column: Str? = none,
  typed: [Str] = [],
  take screen: FakeTerminal = FakeTerminal.new(),
) -> Outcome {
  run_as_written()  // If a key were lost, the program would rightly keep running.
  var arguments = "figures.csv changes.csv {options}".words().map(word => copy word)
  if column is some(heading) { arguments.extend(["--column", heading]) }
  with Env = FakeEnv { arguments },
      Fs, Disk = files.disk(),
      Log = FakeLog.new(),
      Signals = FakeSignals.new(),
      Stdin = FakeStdin { input: [], stays_open: true },
      Stdout, Console = FakeStdout.new(),
      Terminal = edit screen {
    for at, group in typed { Stdin.after(1s * (at + 1), group) }
    code = main()
    expect Terminal.mode is :normal
    Outcome { code, output: Stdout.out.utf8() else panic("it's text"), messages: Log.lines }
  }
}

// These are for the tests below that call main themselves, to send a signal or to allow faults.
with Env = FakeEnv { arguments: ["figures.csv", "changes.csv"] },
  Fs, Disk = ashby_files().disk(),
  Log = FakeLog.new(),
  Signals = FakeSignals.new(),
  Stdin = FakeStdin { input: [], stays_open: true },
  Stdout, Console = FakeStdout.new(),
  Terminal = FakeTerminal.new()

test "Ctrl-Q quits, and the terminal is put back" {
  done = run_main(ashby_files(), typed: [ctrl_q])
  expect done.code == 0 and done.output.contains("Ashby")
}

test "Ctrl-C isn't a success" { expect run_main(ashby_files(), typed: [ctrl_c]).code == 130 }

test "p prints the comparison once the screen has closed, and q doesn't" {
  key = each("p", "q")
  done = run_main(ashby_files(), typed: ["{compare()}{key}"])
  expect done.code == 0 and done.output.ends_with(ashby_printout) == (key == "p")
}

test "p prints the areas in the table's order, which picking years again keeps" {
  typed = "{compare(1)}sy{down}\r\rp"
  done = run_main(example_files(), typed: [typed], screen: FakeTerminal { columns: 100, rows: 30 })
  expect done.output.lines().last_items(6).map(row => row.cut(',').0) == [
    "Hartwell + Newhaven",
    "Carrow Vale + East Carrow",
    "Moorside",
    "Kingsmead",
    "Dunmere",
    "Ivy Cross",
  ]
}

test "--from and --to print the comparison without a terminal" {
  options = each("--from 2010 --to 2020", "--from 2020 --to 2010")
  expect run_main(ashby_files(), options, screen: FakeTerminal { attached: false })
    == Outcome { code: 0, output: ashby_printout, messages: [] }
}

test "the terminal is put back after SIGTERM" {
  run_as_written()  // If the signal were lost, the program would rightly keep running.
  Signals.after(1s, :term)
  _ = main()
  expect Terminal.mode is :normal and Signals.exit_signal == :term
}

test "it says so if there's no terminal" {
  Terminal.attached = false
  expect main() == 1 and Log.lines.any(line => line.contains("can't use the terminal"))
}
