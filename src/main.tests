// These tests run the real main on a fake terminal. Time is simulated, so waiting takes no time.
import sockets { FakeSignals }
import system { FakeDisk, FakeEnv, FakeLog, FakeStdin, FakeStdout }
import unix { FakeTerminal }

const ctrl_q = "\x11"

const figures_file = """
  year,code,name,people
  2010,1,Ashby,1200
  2020,1,Ashvale,1500

  """

const changes_file = """
  date,change,old_code,old_name,new_code,new_name
  2015,rename,1,Ashby,1,Ashvale

  """

fn disk_with_files() -> FakeDisk {
  var disk = FakeDisk.new()
  disk.files["figures.csv"] = copy figures_file.bytes
  disk.files["changes.csv"] = copy changes_file.bytes
  disk
}

with Env = FakeEnv { vars: Map(), arguments: ["figures.csv", "changes.csv"] },
  Fs, Disk = disk_with_files(),
  Log = FakeLog.new(),
  Signals = FakeSignals.new(),
  Stdin = FakeStdin { input: [], stays_open: true },
  Stdout, Console = FakeStdout.new(),
  Terminal = FakeTerminal.new()

test "Ctrl-Q quits, and the terminal is put back" {
  // If the key were lost, the program would rightly keep running.
  run_as_written()
  Stdin.after(1s, ctrl_q)
  expect main() == 0 and Terminal.mode is :normal
  expect Stdout.out.contains("Ashby")
}

test "Ctrl-C isn't a success" {
  run_as_written()
  Stdin.after(1s, "\x03")
  expect main() == 130
}

test "the terminal is put back after SIGTERM" {
  run_as_written()  // If the signal were lost, the program would rightly keep running.
  Signals.after(1s, :term)
  _ = main()
  expect Terminal.mode is :normal and Signals.exit_signal == :term
}

test "it says so if there's no terminal" {
  Terminal.attached = false
  expect main() == 1 and Log.lines.any(line => line.contains("can't use the terminal"))
}

test "a mistake in a file is reported with the file's name and the line" {
  run_as_written()
  Fs.files["figures.csv"].extend("2030,1,Ashvale,many\n")
  expect main() == 1
  expect Log.lines[0].starts_with("districts: figures.csv, line 4: \"many\" isn't a count")
}

test "a missing file is reported" {
  run_as_written()
  _ = Fs.files.swap_remove("figures.csv")
  expect main() == 1 and Log.lines[0].contains("no such file")
}

test "a conflict between the files is reported in the one that shows it" {
  run_as_written()
  Fs.files["changes.csv"].extend("2016,rename,1,Ashby,1,Brook\n")
  expect main() == 1 and Log.lines[0].starts_with("districts: changes.csv, line 3: the changes say")
}
