// These tests run the real main on a fake terminal. Time is simulated, so waiting takes no time.
import sockets { FakeSignals }
import system { FakeDisk, FakeEnv, FakeLog, FakeStdin, FakeStdout }
import unix { FakeTerminal }
import ./samples {
  border_figures, cedar_figures, example_changes, example_figures, late_changes, zeros_change,
  zeros_figures,
}

// A file that's none is missing.
pub data Files { figures: Text?, changes: Text? }

pub fn files_of(figure_rows: [Str], change_rows: [Str] = [], measure: Str = "people") -> Files {
  Files {
    figures: samples.figures_file(figure_rows, measure),
    changes: samples.changes_file(change_rows),
  }
}

pub fn example_files() -> Files { Files { figures: example_figures, changes: example_changes } }

fn Files.disk(self) -> FakeDisk {
  var disk = FakeDisk.new()
  if @figures is some(text) { disk.files["figures.csv"] = copy text.bytes }
  if @changes is some(text) { disk.files["changes.csv"] = copy text.bytes }
  disk
}

// `output` is all of standard output, and `messages` are the lines of standard error.
pub data Outcome { code: u8, output: Text, messages: List<Text> }

// The printed rows, without their heading.
pub fn Outcome.rows(self) -> List<Text> { @output.lines()[1..].map(line => copy line) }

// Runs main on the files, with options that are separated by spaces. `column` may have spaces in
// it. Each group of `keys` is typed a second after the last.
pub fn run_main(
  files: Files,
  options: Str = "",
  column: Str? = none,
  keys: [Str] = [],
  take screen: FakeTerminal = FakeTerminal.new(),
) -> Outcome {
  run_as_written()  // If a key were lost, the program would rightly keep running.
  var arguments = "figures.csv changes.csv {options}".words().map(word => copy word)
  if column is some(heading) { arguments.extend(["--column", heading]) }
  with Env = FakeEnv { arguments },
      Fs, Disk = files.disk(),
      Log = FakeLog.new(),
      Signals = FakeSignals.new(),
      Stdin = FakeStdin { input: [], stays_open: true },
      Stdout, Console = FakeStdout.new(),
      Terminal = edit screen {
    for at, group in keys { Stdin.after(1s * (at + 1), group) }
    code = main()
    expect Terminal.mode is :normal
    Outcome { code, output: Stdout.out.utf8() else panic("it's text"), messages: Log.lines }
  }
}

const ctrl_q = "\x11"

const figures_file = """
  year,code,name,people
  2010,1,Ashby,1200
  2020,1,Ashvale,1500

  """

const changes_file = """
  date,change,old_code,old_name,new_code,new_name
  2015,rename,1,Ashby,1,Ashvale

  """

fn disk_with_files() -> FakeDisk {
  var disk = FakeDisk.new()
  disk.files["figures.csv"] = copy figures_file.bytes
  disk.files["changes.csv"] = copy changes_file.bytes
  disk
}

with Env = FakeEnv { vars: Map(), arguments: ["figures.csv", "changes.csv"] },
  Fs, Disk = disk_with_files(),
  Log = FakeLog.new(),
  Signals = FakeSignals.new(),
  Stdin = FakeStdin { input: [], stays_open: true },
  Stdout, Console = FakeStdout.new(),
  Terminal = FakeTerminal.new()

test "Ctrl-Q quits, and the terminal is put back" {
  // If the key were lost, the program would rightly keep running.
  run_as_written()
  Stdin.after(1s, ctrl_q)
  expect main() == 0 and Terminal.mode is :normal
  expect Stdout.out.contains("Ashby")
}

test "Ctrl-C isn't a success" {
  run_as_written()
  Stdin.after(1s, "\x03")
  expect main() == 130
}

test "the terminal is put back after SIGTERM" {
  run_as_written()  // If the signal were lost, the program would rightly keep running.
  Signals.after(1s, :term)
  _ = main()
  expect Terminal.mode is :normal and Signals.exit_signal == :term
}

test "it says so if there's no terminal" {
  Terminal.attached = false
  expect main() == 1 and Log.lines.any(line => line.contains("can't use the terminal"))
}

const printed = """
  area,codes_2010,codes_2020,people_2010,people_2020,change,percent,suspect
  Ashvale,1,1,1200,1500,300,25.0,

  """

fn add_arguments(words: Str) {
  for word in words.words() { Env.arguments.push(word) }
}

test "p prints the comparison once the screen has closed, and q doesn't" {
  run_as_written()
  key = each("p", "q")
  Stdin.after(1s, "\t\r\r{key}")
  expect main() == 0 and Terminal.mode is :normal
  expect Stdout.out.ends_with(printed) == (key == "p")
}

test "--from and --to print the comparison without a terminal" {
  run_as_written()
  Terminal.attached = false
  add_arguments(each("--from 2010 --to 2020", "--from 2020 --to 2010"))
  expect main() == 0 and Stdout.out == printed and Log.lines.is_empty()
}

test "a printout that lacks a figure comes with a warning" {
  run_as_written()
  Fs.files["figures.csv"].extend("2020,2,Brook,7\n")
  add_arguments("--from 2010 --to 2020")
  expect main() == 0 and Stdout.out == "{printed}Brook,2,2,,7,,,\n"
  expect Log.lines[0].starts_with("districts: 1 area lacks a figure")
  expect Log.lines[1].contains("1 doubt and 0 suspect areas")
}

fn write_files(figure_rows: [Str], change_rows: [Str]) {
  Fs.files["figures.csv"] = "year,code,name,people\n{figure_rows.join("\n")}".into_bytes()
  Fs.files["changes.csv"] =
    "date,change,old_code,old_name,new_code,new_name\n{change_rows.join("\n")}".into_bytes()
}

fn write_example() {
  Fs.files["figures.csv"] = copy example_figures.bytes
  Fs.files["changes.csv"] = copy example_changes.bytes
}

const doubts_heading = "year,code,name,file,line,lookalikes,like_code,like_name,like_line"

const zeros_doubts = """
  {doubts_heading}
  2020,01,Ash,figures,2,0,,,
  2010,1,Ash,changes,2,1,01,Ash,2
  2010,2,Birch,changes,2,1,02,Birch,3
  2020,2,Birch,changes,2,1,02,Birch,5

  """

test "--doubts prints the doubts in place of the areas, with no warnings" {
  run_as_written()
  write_files([zeros_figures], [zeros_change])
  add_arguments(each("--doubts --from 2010 --to 2020", "--from 2020 --to 2010 --doubts"))
  expect main() == 0 and Stdout.out == zeros_doubts and Log.lines.is_empty()
}

test "--doubts prints only the heading if there are none" {
  run_as_written()
  write_example()
  add_arguments("--doubts --from 2010 --to 2020")
  expect main() == 0 and Stdout.out == "{doubts_heading}\n" and Log.lines.is_empty()
}

test "a printout marks its suspect areas, and a second warning counts them and the doubts" {
  run_as_written()
  write_files([zeros_figures], [zeros_change])
  add_arguments("--from 2010 --to 2020")
  expect main() == 0
  expect Stdout.out.lines()[1..] == [
    "Birch,02,02,200,330,130,65.0,yes",
    "Cedar,03,03,300,310,10,3.3,",
    "Ash,01,01,100,,,,",
    "Birch,1|2,2,,,,,",
  ]
  advice = "To list the doubts, use --doubts with --from and --to."
  expect Log.lines.size == 2 and Log.lines[0].starts_with("districts: 2 areas lack a figure")
  expect Log.lines[1] == "districts: the comparison has 4 doubts and 1 suspect area. {advice}"
}

test "a blank row brings no second warning" {
  run_as_written()
  write_example()
  add_arguments("--from 2010 --to 2020")
  expect main() == 0
  expect Stdout.out.lines()[1] == "Carrow Vale + East Carrow,103|105,111|115,58600,66050,7450,12.7,"
  expect Log.lines.size == 1 and Log.lines[0].starts_with("districts: 1 area lacks a figure")
}

test "p prints the doubts while they're open, even after a visit to a tree" {
  run_as_written()
  write_files([zeros_figures], [zeros_change])
  Stdin.after(1s, "\t\r\rd\x1b[B\x1b[B\r\tp")
  expect main() == 0 and Stdout.out.ends_with(zeros_doubts) and Log.lines.is_empty()
}

test "once the doubts are closed, p prints the areas and both warnings" {
  run_as_written()
  write_files([zeros_figures], [zeros_change])
  Stdin.after(1s, "\t\r\rd\x1b")
  Stdin.after(2s, "p")
  expect main() == 0 and Stdout.out.ends_with("Birch,1|2,2,,,,,\n")
  expect Log.lines.size == 2 and Log.lines[1].contains("4 doubts and 1 suspect area")
}

const map_heading =
  "code,name,area,area_population_2010,area_population_2020,change,percent,suspect"

test "--map prints a row for each district of the later year" {
  run_as_written()
  write_example()
  add_arguments("--from 2010 --to 2020 --map 2020")
  expect main() == 0
  expect Stdout.out.lines() == [
    map_heading,
    "111,East Carrow,1,58600,66050,7450,12.7,",
    "115,Carrow Vale,1,58600,66050,7450,12.7,",
    "104,Dunmere,2,13900,12650,-1250,-9.0,",
    "101,Newhaven,3,10450,12750,2300,22.0,",
    "108,Hartwell,3,10450,12750,2300,22.0,",
    "107,Kingsmead,4,15100,14200,-900,-6.0,",
    "114,Moorside,5,11950,13400,1450,12.1,",
    "109,Ivy Cross,6,,2050,,,",
  ]
  expect Log.lines.size == 1 and Log.lines[0].starts_with("districts: 1 area lacks a figure")
}

test "the earlier year's map numbers its areas alike" {
  run_as_written()
  write_example()
  add_arguments("--from 2010 --to 2020 --map 2010")
  expect main() == 0
  expect Stdout.out.lines() == [
    map_heading,
    "103,Carrow,1,58600,66050,7450,12.7,",
    "105,Elmstead,1,58600,66050,7450,12.7,",
    "104,Dunmere,2,13900,12650,-1250,-9.0,",
    "106,Fenwick,2,13900,12650,-1250,-9.0,",
    "108,Hartwell,3,10450,12750,2300,22.0,",
    "107,Königsau,4,15100,14200,-900,-6.0,",
    "110,Northmoor,5,11950,13400,1450,12.1,",
    "109,Ivy Cross,6,,2050,,,",
  ]
  expect Log.lines.size == 1 and Log.lines[0].starts_with("districts: 1 area lacks a figure")
}

test "a map keeps its codes as text, and takes the years in either order" {
  run_as_written()
  figure_rows = """
    year,code,name,homes
    2010,9,Ash,10
    2010,10,"Old, Town",30
    2010,007,Birch,0
    2020,11,Ash,44
    2020,007,Birch,5
    """
  write_files([], ["2015,merger,9,Ash,11,Ash", `2015,merger,10,"Old, Town",11,Ash`])
  Fs.files["figures.csv"] = copy figure_rows.bytes
  add_arguments("--from 2020 --to 2010 --map 2010")
  expect main() == 0 and Log.lines.is_empty()
  expect Stdout.out == """
    code,name,area,area_homes_2010,area_homes_2020,change,percent,suspect
    10,"Old, Town",1,40,44,4,10.0,
    9,Ash,1,40,44,4,10.0,
    007,Birch,2,0,5,5,,

    """
}

test "a map marks its suspect areas, and has the same warnings as the comparison" {
  run_as_written()
  write_files([zeros_figures], [zeros_change])
  add_arguments("--from 2010 --to 2020")
  expect main() == 0 and Log.lines.size == 2
  (warnings, start) = (copy Log.lines, Stdout.out.lines().size)

  add_arguments("--map 2010")
  expect main() == 0 and Log.lines[2..] == warnings
  expect Stdout.out.lines()[start + 1..] == [
    "02,Birch,1,200,330,130,65.0,yes",
    "03,Cedar,2,300,310,10,3.3,",
    "01,Ash,3,100,,,,",
    "1,Ash,4,,,,,",
    "2,Birch,4,,,,,",
  ]
}

test "a map gives a code to just one area when a renaming isn't listed" {
  run_as_written()
  write_files(["2010,7,Ivy,1", "2020,7,Ivycross,2"], [])
  add_arguments("--from 2010 --to 2020 --map 2020")
  expect main() == 0 and Stdout.out.lines()[1..] == [",Ivy,1,1,,,,", "7,Ivycross,2,,2,,,"]
}

const border_apart = "Ash,1,1,100,50,-50,-50.0,\nBirch,2,2,100,150,50,50.0,\n"
const border_together = "Ash + Birch,1|2,1|2,200,200,0,0.0,\n"

fn printed_rows() -> Text {
  Stdout.out.cut('\n').1?.utf8() else panic("there's a heading")
}

const late_warning = "districts: 2 splits are dated partway through 2010, starting on line 3 of "
  + "the changes. Such a split is taken to come before that year's count. Any that came after it "
  + "should be dated in 2011."

test "splits that may have come after the earlier count bring a warning, and change no number" {
  run_as_written()
  write_files([border_figures], [late_changes])
  (arguments, rows) = each(
    ("--from 2010 --to 2020", border_apart),
    ("--from 2020 --to 2010 --map 2020", "1,Ash,1,100,50,-50,-50.0,\n2,Birch,2,100,150,50,50.0,\n"),
  )
  add_arguments(arguments)
  expect main() == 0 and printed_rows() == rows and Log.lines == [late_warning]
}

test "p warns of late splits too" {
  run_as_written()
  write_files([border_figures], [late_changes])
  Stdin.after(1s, "\t\r\rp")
  expect main() == 0 and Stdout.out.ends_with(border_apart) and Log.lines == [late_warning]
}

test "--doubts doesn't warn of late splits" {
  run_as_written()
  write_files([border_figures], [late_changes])
  add_arguments("--from 2010 --to 2020 --doubts")
  expect main() == 0 and Log.lines.is_empty()
}

test "no other change is late" {
  run_as_written()
  (change, rows) = each(
    ("2009-12-31,split,1,Ash,2,Birch", border_apart),
    ("2010,split,1,Ash,2,Birch", border_apart),
    ("2011,split,1,Ash,2,Birch", border_together),
    ("2020-12-31,split,1,Ash,2,Birch", border_together),
    ("2010-06-01,merger,3,Cedar,2,Birch", border_apart),
  )
  write_files([border_figures], [change])
  add_arguments("--from 2010 --to 2020")
  expect main() == 0 and printed_rows() == rows and Log.lines.is_empty()
}

test "the warning about late splits comes last" {
  run_as_written()
  write_files([border_figures, cedar_figures], [late_changes])
  add_arguments("--from 2010 --to 2020")
  expect main() == 0 and Log.lines.size == 3 and Log.lines[2] == late_warning
}

// A change is dated in a year that has figures, or in one beside it.
data Dated { kind: u8, decade: u8, offset: u8, day: u8 }

const days: [Str; 5] = ["", "-01-01", "-01-02", "-02-01", "-12-31"]

test "a comparison is printed with the warning exactly when it has late rows" (
  drawn: List<Dated>,
  is_backward: Bool,
  has_map: Bool,
) {
  run_as_written()
  (earlier, later) = each((2000, 2010), (2000, 2020), (2010, 2020))
  var rows = "", late_lines = List<Int>()
  for at, row in drawn.first_items(12) {
    (year, day) = (2000 + 10 * Int(row.decade % 3) + [0, 0, -1, 1][row.offset % 4], row.day % 5)
    kind = ["split", "merger", "rename"][row.kind % 3]
    rows.add("{year}{days[day]},{kind},a{at},Elm,b{at},Oak\n")
    if kind == "split" and year == earlier and day >= 2 { late_lines.push(at + 2) }
  }

  write_files(["2000,1,Ash,90", border_figures], [rows])
  (from, to) = if is_backward { (later, earlier) } else { (earlier, later) }
  add_arguments("--from {from} --to {to}{if has_map { " --map {to}" } else { "" }}")
  expect main() == 0
  warnings = Log.lines.filter(line => line.contains("split"))
  expect warnings.size == min(late_lines.size, 1)
  for warning in warnings {
    expect Log.lines.last() == warning
    expect warning.starts_with("districts: {late_lines.size} split")
    expect warning.contains(" line {late_lines[0]} ") and warning.ends_with(" {earlier + 1}.")
  }
}

const newtowns = "2010,1,Newtown,10\n2010,2,Newtown,20\n2020,1,Newtown,12\n2020,2,Newtown,22"
const newtown_rows = "Newtown,1,1,10,12,2,20.0,\nNewtown,2,2,20,22,2,10.0,\n"

test "namesakes can swap codes in or before the first year of figures" {
  run_as_written()
  date = each("2005-04-01", "2010")
  write_files(
    [newtowns],
    ["{date},rename,1,Newtown,2,Newtown", "{date},rename,2,Newtown,1,Newtown"],
  )
  add_arguments("--from 2010 --to 2020")
  expect main() == 0 and printed_rows() == newtown_rows and Log.lines.is_empty()
}

test "so can three" {
  run_as_written()
  write_files(
    [newtowns, "2010,3,Newtown,30", "2020,3,Newtown,33"],
    [
      "2005-04-01,rename,1,Newtown,2,Newtown",
      "2005-04-01,rename,2,Newtown,3,Newtown",
      "2005-04-01,rename,3,Newtown,1,Newtown",
    ],
  )
  add_arguments("--from 2010 --to 2020")
  expect main() == 0 and Log.lines.is_empty()
  expect printed_rows() == "{newtown_rows}Newtown,3,3,30,33,3,10.0,\n"
}

test "two renamings in a row still need full dates" {
  run_as_written()
  write_files(
    ["2010,1,Ash,100", "2020,3,Cedar,150"],
    ["2015,rename,1,Ash,2,Birch", "2015,rename,2,Birch,3,Cedar"],
  )
  add_arguments("--from 2010 --to 2020")
  expect main() == 1 and Log.lines[0].contains("give the changes full dates")
}
