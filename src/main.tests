// These tests run the real main on a fake terminal. Time is simulated, so waiting takes no time.
import sockets { FakeSignals }
import system { FakeDisk, FakeEnv, FakeLog, FakeStdin, FakeStdout }
import unix { FakeTerminal }

const ctrl_q = "\x11"

const figures_file = """
  year,code,name,people
  2010,1,Ashby,1200
  2020,1,Ashvale,1500

  """

const changes_file = """
  date,change,old_code,old_name,new_code,new_name
  2015,rename,1,Ashby,1,Ashvale

  """

fn disk_with_files() -> FakeDisk {
  var disk = FakeDisk.new()
  disk.files["figures.csv"] = copy figures_file.bytes
  disk.files["changes.csv"] = copy changes_file.bytes
  disk
}

with Env = FakeEnv { vars: Map(), arguments: ["figures.csv", "changes.csv"] },
  Fs, Disk = disk_with_files(),
  Log = FakeLog.new(),
  Signals = FakeSignals.new(),
  Stdin = FakeStdin { input: [], stays_open: true },
  Stdout, Console = FakeStdout.new(),
  Terminal = FakeTerminal.new()

test "Ctrl-Q quits, and the terminal is put back" {
  // If the key were lost, the program would rightly keep running.
  run_as_written()
  Stdin.after(1s, ctrl_q)
  expect main() == 0 and Terminal.mode is :normal
  expect Stdout.out.contains("Ashby")
}

test "Ctrl-C isn't a success" {
  run_as_written()
  Stdin.after(1s, "\x03")
  expect main() == 130
}

test "the terminal is put back after SIGTERM" {
  run_as_written()  // If the signal were lost, the program would rightly keep running.
  Signals.after(1s, :term)
  _ = main()
  expect Terminal.mode is :normal and Signals.exit_signal == :term
}

test "it says so if there's no terminal" {
  Terminal.attached = false
  expect main() == 1 and Log.lines.any(line => line.contains("can't use the terminal"))
}

test "a mistake in a file is reported with the file's name and the line" {
  run_as_written()
  Fs.files["figures.csv"].extend("2030,1,Ashvale,many\n")
  expect main() == 1
  expect Log.lines[0].starts_with("districts: figures.csv, line 4: \"many\" isn't a count")
}

test "a missing file is reported" {
  run_as_written()
  _ = Fs.files.swap_remove("figures.csv")
  expect main() == 1 and Log.lines[0].contains("no such file")
}

test "a conflict between the files is reported in the one that shows it" {
  run_as_written()
  Fs.files["changes.csv"].extend("2016,rename,1,Ashby,1,Brook\n")
  expect main() == 1 and Log.lines[0].starts_with("districts: changes.csv, line 3: the changes say")
}

const printed = """
  area,codes_2010,codes_2020,people_2010,people_2020,change,percent
  Ashvale,1,1,1200,1500,300,25.0

  """

fn add_arguments(words: Str) {
  for word in words.words() { Env.arguments.push(word) }
}

test "p prints the comparison once the screen has closed, and q doesn't" {
  run_as_written()
  key = each("p", "q")
  Stdin.after(1s, "\t\r\r{key}")
  expect main() == 0 and Terminal.mode is :normal
  expect Stdout.out.ends_with(printed) == (key == "p")
}

test "--from and --to print the comparison without a terminal" {
  run_as_written()
  Terminal.attached = false
  add_arguments(each("--from 2010 --to 2020", "--from 2020 --to 2010"))
  expect main() == 0 and Stdout.out == printed and Log.lines.is_empty()
}

test "--column chooses the figures that are compared" {
  run_as_written()
  text = "year,code,name,homes,people\n2010,1,Ashby,400,1200\n2020,1,Ashvale,450,1500\n"
  Fs.files["figures.csv"] = copy text.bytes
  add_arguments("--column people --from 2010 --to 2020")
  expect main() == 0 and Stdout.out == printed
}

test "a printout that lacks a figure comes with a warning" {
  run_as_written()
  Fs.files["figures.csv"].extend("2020,2,Brook,7\n")
  add_arguments("--from 2010 --to 2020")
  expect main() == 0 and Stdout.out == "{printed}Brook,2,2,,7,,\n"
  expect Log.lines[0].starts_with("districts: 1 area lacks a figure")
}

test "years that can't be compared are refused" {
  run_as_written()
  (arguments, code, message) = each(
    ("--from 2010 --to 2015", 1, "there are no figures for 2015"),
    ("--from 2010 --to 2010", 1, "--from and --to are the same year"),
    ("--from 2010", 2, "--from and --to go together"),
  )
  add_arguments(arguments)
  expect main() == code and Stdout.out.is_empty() and Log.lines[0].contains(message)
}
