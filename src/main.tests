// These tests run the real main on a fake terminal. Time is simulated, so waiting takes no time.
import sockets { FakeSignals }
import system { FakeDisk, FakeEnv, FakeLog, FakeStdin, FakeStdout }
import unix { FakeTerminal }
import ./samples {
  border_figures, cedar_figures, example_changes, example_figures, late_changes, zeros_change,
  zeros_figures,
}

const ctrl_q = "\x11"

const figures_file = """
  year,code,name,people
  2010,1,Ashby,1200
  2020,1,Ashvale,1500

  """

const changes_file = """
  date,change,old_code,old_name,new_code,new_name
  2015,rename,1,Ashby,1,Ashvale

  """

fn disk_with_files() -> FakeDisk {
  var disk = FakeDisk.new()
  disk.files["figures.csv"] = copy figures_file.bytes
  disk.files["changes.csv"] = copy changes_file.bytes
  disk
}

with Env = FakeEnv { vars: Map(), arguments: ["figures.csv", "changes.csv"] },
  Fs, Disk = disk_with_files(),
  Log = FakeLog.new(),
  Signals = FakeSignals.new(),
  Stdin = FakeStdin { input: [], stays_open: true },
  Stdout, Console = FakeStdout.new(),
  Terminal = FakeTerminal.new()

test "Ctrl-Q quits, and the terminal is put back" {
  // If the key were lost, the program would rightly keep running.
  run_as_written()
  Stdin.after(1s, ctrl_q)
  expect main() == 0 and Terminal.mode is :normal
  expect Stdout.out.contains("Ashby")
}

test "Ctrl-C isn't a success" {
  run_as_written()
  Stdin.after(1s, "\x03")
  expect main() == 130
}

test "the terminal is put back after SIGTERM" {
  run_as_written()  // If the signal were lost, the program would rightly keep running.
  Signals.after(1s, :term)
  _ = main()
  expect Terminal.mode is :normal and Signals.exit_signal == :term
}

test "it says so if there's no terminal" {
  Terminal.attached = false
  expect main() == 1 and Log.lines.any(line => line.contains("can't use the terminal"))
}

test "a mistake in a file is reported with the file's name and the line" {
  run_as_written()
  Fs.files["figures.csv"].extend("2030,1,Ashvale,many\n")
  expect main() == 1
  expect Log.lines[0].starts_with("districts: figures.csv, line 4: \"many\" isn't a count")
}

test "a missing file is reported" {
  run_as_written()
  _ = Fs.files.swap_remove("figures.csv")
  expect main() == 1 and Log.lines[0].contains("no such file")
}

test "a conflict between the files is reported in the one that shows it" {
  run_as_written()
  Fs.files["changes.csv"].extend("2016,rename,1,Ashby,1,Brook\n")
  expect main() == 1 and Log.lines[0].starts_with("districts: changes.csv, line 3: the changes say")
}

const printed = """
  area,codes_2010,codes_2020,people_2010,people_2020,change,percent,suspect
  Ashvale,1,1,1200,1500,300,25.0,

  """

fn add_arguments(words: Str) {
  for word in words.words() { Env.arguments.push(word) }
}

test "p prints the comparison once the screen has closed, and q doesn't" {
  run_as_written()
  key = each("p", "q")
  Stdin.after(1s, "\t\r\r{key}")
  expect main() == 0 and Terminal.mode is :normal
  expect Stdout.out.ends_with(printed) == (key == "p")
}

test "--from and --to print the comparison without a terminal" {
  run_as_written()
  Terminal.attached = false
  add_arguments(each("--from 2010 --to 2020", "--from 2020 --to 2010"))
  expect main() == 0 and Stdout.out == printed and Log.lines.is_empty()
}

test "--column chooses the figures that are compared" {
  run_as_written()
  text = "year,code,name,homes,people\n2010,1,Ashby,400,1200\n2020,1,Ashvale,450,1500\n"
  Fs.files["figures.csv"] = copy text.bytes
  add_arguments("--column people --from 2010 --to 2020")
  expect main() == 0 and Stdout.out == printed
}

test "--column takes a heading as the file has it, and the printed headings are tidy" {
  run_as_written()
  total = each("Total  population", "Total\u{a0}population")
  (given, measure, numbers) = each(
    ("İl nüfusu", "i\u{307}l nüfusu", "10,12,2,20.0"),
    (total, "total population", "40,50,10,25.0"),
    ("total Population", "total population", "40,50,10,25.0"),
  )
  write_files([], [])
  Fs.files["figures.csv"] =
    "year,code,name,İl nüfusu,{total}\n2010,1,Ash,10,40\n2020,1,Ash,12,50".into_bytes()
  add_arguments("--from 2010 --to 2020 --column")
  Env.arguments.push(given)
  expect main() == 0
  expect Stdout.out.lines() == [
    "area,codes_2010,codes_2020,{measure}_2010,{measure}_2020,change,percent,suspect",
    "Ash,1,1,{numbers},",
  ]

  Env.arguments[Env.arguments.size - 1] = "Total"
  expect main() == 1
}

test "a printout that lacks a figure comes with a warning" {
  run_as_written()
  Fs.files["figures.csv"].extend("2020,2,Brook,7\n")
  add_arguments("--from 2010 --to 2020")
  expect main() == 0 and Stdout.out == "{printed}Brook,2,2,,7,,,\n"
  expect Log.lines[0].starts_with("districts: 1 area lacks a figure")
  expect Log.lines[1].contains("1 doubt and 0 suspect areas")
}

test "years that can't be compared are refused" {
  run_as_written()
  (arguments, code, message) = each(
    ("--from 2010 --to 2015", 1, "there are no figures for 2015"),
    ("--from 15 --to 2020", 1, "there are no figures for 15"),
    ("--from 2010 --to 2010", 1, "--from and --to are the same year"),
    ("--from 2010", 2, "--from and --to go together"),
    ("--doubts", 2, "--doubts needs --from and --to"),
    ("--doubts --to 2020", 2, "--from and --to go together"),
    ("--doubts --from 2010 --to 2015", 1, "there are no figures for 2015"),
  )
  add_arguments(arguments)
  expect main() == code and Stdout.out.is_empty() and Log.lines[0].contains(message)
}

fn write_files(figure_rows: [Str], change_rows: [Str]) {
  Fs.files["figures.csv"] = "year,code,name,people\n{figure_rows.join("\n")}".into_bytes()
  Fs.files["changes.csv"] =
    "date,change,old_code,old_name,new_code,new_name\n{change_rows.join("\n")}".into_bytes()
}

fn bad_count_on(line: Int) -> Text {
  advice = "use digits alone, or a blank if it's unknown"
  "districts: figures.csv, line {line}: \"n/a\" isn't a count: {advice}"
}

const fusion = "2015,fusion,1,Ash,2,Birch"

fn fusion_on(line: Int) -> Text {
  "districts: changes.csv, line {line}: \"fusion\" isn't merger, split or rename"
}

test "each bad row of both files has one message" {
  run_as_written()
  write_files(["2010,1,Ash,n/a", "20x0,2,Birch,x", "2020,2,Birch,3", "2020,2,Birch,4"], [fusion])
  expect main() == 1 and Stdout.out.is_empty()
  expect Log.lines
    == [bad_count_on(2), "districts: figures.csv, line 3: \"20x0\" isn't a year", fusion_on(2)]
}

test "a year under 1000 is a bad cell in either file, alone or in a full date" {
  run_as_written()
  write_files(
    [border_figures, "210,3,Cedar,5"],
    [
      "15,split,1,Ash,2,Birch",
      "0215-04-01,split,1,Ash,2,Birch",
      "999,split,2,Birch,1,Ash",
      "1000,split,2,Birch,1,Ash",
    ],
  )
  add_arguments("--from 2010 --to 2020")
  expect main() == 1 and Stdout.out.is_empty()
  expect Log.lines.map(line => copy line.cut_text(" isn't").0) == [
    `districts: figures.csv, line 6: "210"`,
    `districts: changes.csv, line 2: "15"`,
    `districts: changes.csv, line 3: "0215-04-01"`,
    `districts: changes.csv, line 4: "999"`,
  ]
  expect Log.lines.all(line => line.contains("use a four-digit year"))
}

test "just the bad rows are reported, wherever they are" (are_bad: List<(Bool, Bool)>) {
  run_as_written()
  var figure_rows = "2010,0,Ash,n/a\n", change_rows = ""
  var in_figures: List<Text> = [bad_count_on(2)], in_changes = List<Text>()
  for at, (bad_figure, bad_change) in are_bad.first_items(24) {
    figure_rows.add("2010,1,Ash,{if bad_figure { "n/a" } else { "5" }}\n")
    change_rows.add("{if bad_change { fusion } else { "2015,merger,1,Ash,2,Birch" }}\n")
    if bad_figure { in_figures.push(bad_count_on(at + 3)) }
    if bad_change { in_changes.push(fusion_on(at + 2)) }
  }

  write_files([figure_rows], [change_rows])
  expect main() == 1 and Log.lines == in_figures + in_changes
}

test "after 50 messages, the other mistakes are counted" {
  run_as_written()
  (bad_rows, last) = each(
    (49, "districts: changes.csv, line 1: there's no column headed date"),
    (50, "districts: there is 1 more mistake"),
    (60, "districts: there are 11 more mistakes"),
  )
  write_files(["2010,1,Ash,n/a\n".repeat(bad_rows)], [])
  Fs.files["changes.csv"] = copy "change,old_code,old_name,new_code,new_name\n".bytes
  expect main() == 1
  expect Log.lines == List.filled_by(min(bad_rows, 50), at => bad_count_on(at + 2)) + [copy last]
}

test "a file that can't be read has one message, and the other is still checked" {
  run_as_written()
  (rows, message) = each(
    ("2010,1,Ash,n/a\n2010,2,\"Birch,5", "line 3: a quote isn't closed"),
    ("", "line 1: there are no figures"),
  )
  write_files([rows], [fusion])
  expect main() == 1 and Log.lines == ["districts: figures.csv, {message}", fusion_on(2)]
}

test "a missing file doesn't hide the other's bad rows" {
  run_as_written()
  write_files(["2010,1,Ash,n/a"], [])
  _ = Fs.files.swap_remove("changes.csv")
  expect main() == 1 and Log.lines.size == 2
  expect Log.lines[0] == bad_count_on(2) and Log.lines[1].contains("no such file")
}

test "clashes are reported one at a time, once neither file has a bad cell" {
  run_as_written()
  (rows, clash) = each(
    ("2010,1,A,1\n2010,1,A,2\n2010,1,A,3", "code 1 already has a row for 2010, on line 2"),
    ("2010,1,A,{Int.max_value()}\n2010,2,B,1", "the total for 2010 is too large to count"),
  )
  (change, expected) = each((fusion, fusion_on(2)), ("", "districts: figures.csv, line 3: {clash}"))
  write_files([rows], [change])
  expect main() == 1 and Log.lines == [expected]
}

fn write_example() {
  Fs.files["figures.csv"] = copy example_figures.bytes
  Fs.files["changes.csv"] = copy example_changes.bytes
}

const doubts_heading = "year,code,name,file,line,lookalikes,like_code,like_name,like_line"

const zeros_doubts = """
  {doubts_heading}
  2020,01,Ash,figures,2,0,,,
  2010,1,Ash,changes,2,1,01,Ash,2
  2010,2,Birch,changes,2,1,02,Birch,3
  2020,2,Birch,changes,2,1,02,Birch,5

  """

test "--doubts prints the doubts in place of the areas, with no warnings" {
  run_as_written()
  write_files([zeros_figures], [zeros_change])
  add_arguments(each("--doubts --from 2010 --to 2020", "--from 2020 --to 2010 --doubts"))
  expect main() == 0 and Stdout.out == zeros_doubts and Log.lines.is_empty()
}

test "--doubts prints only the heading if there are none" {
  run_as_written()
  write_example()
  add_arguments("--doubts --from 2010 --to 2020")
  expect main() == 0 and Stdout.out == "{doubts_heading}\n" and Log.lines.is_empty()
}

test "a printout marks its suspect areas, and a second warning counts them and the doubts" {
  run_as_written()
  write_files([zeros_figures], [zeros_change])
  add_arguments("--from 2010 --to 2020")
  expect main() == 0
  expect Stdout.out.lines()[1..] == [
    "Birch,02,02,200,330,130,65.0,yes",
    "Cedar,03,03,300,310,10,3.3,",
    "Ash,01,01,100,,,,",
    "Birch,1|2,2,,,,,",
  ]
  advice = "To list the doubts, use --doubts with --from and --to."
  expect Log.lines.size == 2 and Log.lines[0].starts_with("districts: 2 areas lack a figure")
  expect Log.lines[1] == "districts: the comparison has 4 doubts and 1 suspect area. {advice}"
}

test "a blank row brings no second warning" {
  run_as_written()
  write_example()
  add_arguments("--from 2010 --to 2020")
  expect main() == 0
  expect Stdout.out.lines()[1] == "Carrow Vale + East Carrow,103|105,111|115,58600,66050,7450,12.7,"
  expect Log.lines.size == 1 and Log.lines[0].starts_with("districts: 1 area lacks a figure")
}

test "p prints the doubts while they're open, even after a visit to a tree" {
  run_as_written()
  write_files([zeros_figures], [zeros_change])
  Stdin.after(1s, "\t\r\rd\x1b[B\x1b[B\r\tp")
  expect main() == 0 and Stdout.out.ends_with(zeros_doubts) and Log.lines.is_empty()
}

test "once the doubts are closed, p prints the areas and both warnings" {
  run_as_written()
  write_files([zeros_figures], [zeros_change])
  Stdin.after(1s, "\t\r\rd\x1b")
  Stdin.after(2s, "p")
  expect main() == 0 and Stdout.out.ends_with("Birch,1|2,2,,,,,\n")
  expect Log.lines.size == 2 and Log.lines[1].contains("4 doubts and 1 suspect area")
}

const map_heading =
  "code,name,area,area_population_2010,area_population_2020,change,percent,suspect"

test "--map prints a row for each district of the later year" {
  run_as_written()
  write_example()
  add_arguments("--from 2010 --to 2020 --map 2020")
  expect main() == 0
  expect Stdout.out.lines() == [
    map_heading,
    "111,East Carrow,1,58600,66050,7450,12.7,",
    "115,Carrow Vale,1,58600,66050,7450,12.7,",
    "104,Dunmere,2,13900,12650,-1250,-9.0,",
    "101,Newhaven,3,10450,12750,2300,22.0,",
    "108,Hartwell,3,10450,12750,2300,22.0,",
    "107,Kingsmead,4,15100,14200,-900,-6.0,",
    "114,Moorside,5,11950,13400,1450,12.1,",
    "109,Ivy Cross,6,,2050,,,",
  ]
  expect Log.lines.size == 1 and Log.lines[0].starts_with("districts: 1 area lacks a figure")
}

test "the earlier year's map numbers its areas alike" {
  run_as_written()
  write_example()
  add_arguments("--from 2010 --to 2020 --map 2010")
  expect main() == 0
  expect Stdout.out.lines() == [
    map_heading,
    "103,Carrow,1,58600,66050,7450,12.7,",
    "105,Elmstead,1,58600,66050,7450,12.7,",
    "104,Dunmere,2,13900,12650,-1250,-9.0,",
    "106,Fenwick,2,13900,12650,-1250,-9.0,",
    "108,Hartwell,3,10450,12750,2300,22.0,",
    "107,Königsau,4,15100,14200,-900,-6.0,",
    "110,Northmoor,5,11950,13400,1450,12.1,",
    "109,Ivy Cross,6,,2050,,,",
  ]
  expect Log.lines.size == 1 and Log.lines[0].starts_with("districts: 1 area lacks a figure")
}

test "a map keeps its codes as text, and takes the years in either order" {
  run_as_written()
  figure_rows = """
    year,code,name,homes
    2010,9,Ash,10
    2010,10,"Old, Town",30
    2010,007,Birch,0
    2020,11,Ash,44
    2020,007,Birch,5
    """
  write_files([], ["2015,merger,9,Ash,11,Ash", `2015,merger,10,"Old, Town",11,Ash`])
  Fs.files["figures.csv"] = copy figure_rows.bytes
  add_arguments("--from 2020 --to 2010 --map 2010")
  expect main() == 0 and Log.lines.is_empty()
  expect Stdout.out == """
    code,name,area,area_homes_2010,area_homes_2020,change,percent,suspect
    10,"Old, Town",1,40,44,4,10.0,
    9,Ash,1,40,44,4,10.0,
    007,Birch,2,0,5,5,,

    """
}

test "a map marks its suspect areas, and has the same warnings as the comparison" {
  run_as_written()
  write_files([zeros_figures], [zeros_change])
  add_arguments("--from 2010 --to 2020")
  expect main() == 0 and Log.lines.size == 2
  (warnings, start) = (copy Log.lines, Stdout.out.lines().size)

  add_arguments("--map 2010")
  expect main() == 0 and Log.lines[2..] == warnings
  expect Stdout.out.lines()[start + 1..] == [
    "02,Birch,1,200,330,130,65.0,yes",
    "03,Cedar,2,300,310,10,3.3,",
    "01,Ash,3,100,,,,",
    "1,Ash,4,,,,,",
    "2,Birch,4,,,,,",
  ]
}

test "a map gives a code to just one area when a renaming isn't listed" {
  run_as_written()
  write_files(["2010,7,Ivy,1", "2020,7,Ivycross,2"], [])
  add_arguments("--from 2010 --to 2020 --map 2020")
  expect main() == 0 and Stdout.out.lines()[1..] == [",Ivy,1,1,,,,", "7,Ivycross,2,,2,,,"]
}

test "--map is refused unless it's for one of two years that can be compared" {
  run_as_written()
  write_example()
  (arguments, code, message) = each(
    ("--map 2020", 2, "--map needs --from and --to"),
    ("--map 2020 --to 2020", 2, "--from and --to go together"),
    ("--from 2010 --to 2020 --map 2000", 2, "--map has to be the year of --from or --to"),
    ("--from 2010 --to 2020 --map 2020 --doubts", 2, "--map and --doubts don't go together"),
    ("--from 2010 --to 2015 --map 2015", 1, "there are no figures for 2015"),
    ("--from 2010 --to 2010 --map 2010", 1, "--from and --to are the same year"),
  )
  add_arguments(arguments)
  expect main() == code and Stdout.out.is_empty() and Log.lines[0].contains(message)
}

const border_apart = "Ash,1,1,100,50,-50,-50.0,\nBirch,2,2,100,150,50,50.0,\n"
const border_together = "Ash + Birch,1|2,1|2,200,200,0,0.0,\n"

fn printed_rows() -> Text {
  Stdout.out.cut('\n').1?.utf8() else panic("there's a heading")
}

const late_warning = "districts: 2 splits are dated partway through 2010, starting on line 3 of "
  + "the changes. Such a split is taken to come before that year's count. Any that came after it "
  + "should be dated in 2011."

test "splits that may have come after the earlier count bring a warning, and change no number" {
  run_as_written()
  write_files([border_figures], [late_changes])
  (arguments, rows) = each(
    ("--from 2010 --to 2020", border_apart),
    ("--from 2020 --to 2010 --map 2020", "1,Ash,1,100,50,-50,-50.0,\n2,Birch,2,100,150,50,50.0,\n"),
  )
  add_arguments(arguments)
  expect main() == 0 and printed_rows() == rows and Log.lines == [late_warning]
}

test "p warns of late splits too" {
  run_as_written()
  write_files([border_figures], [late_changes])
  Stdin.after(1s, "\t\r\rp")
  expect main() == 0 and Stdout.out.ends_with(border_apart) and Log.lines == [late_warning]
}

test "--doubts doesn't warn of late splits" {
  run_as_written()
  write_files([border_figures], [late_changes])
  add_arguments("--from 2010 --to 2020 --doubts")
  expect main() == 0 and Log.lines.is_empty()
}

test "no other change is late" {
  run_as_written()
  (change, rows) = each(
    ("2009-12-31,split,1,Ash,2,Birch", border_apart),
    ("2010,split,1,Ash,2,Birch", border_apart),
    ("2011,split,1,Ash,2,Birch", border_together),
    ("2020-12-31,split,1,Ash,2,Birch", border_together),
    ("2010-06-01,merger,3,Cedar,2,Birch", border_apart),
  )
  write_files([border_figures], [change])
  add_arguments("--from 2010 --to 2020")
  expect main() == 0 and printed_rows() == rows and Log.lines.is_empty()
}

test "the warning about late splits comes last" {
  run_as_written()
  write_files([border_figures, cedar_figures], [late_changes])
  add_arguments("--from 2010 --to 2020")
  expect main() == 0 and Log.lines.size == 3 and Log.lines[2] == late_warning
}

// A change is dated in a year that has figures, or in one beside it.
data Dated { kind: u8, decade: u8, offset: u8, day: u8 }

const days: [Str; 5] = ["", "-01-01", "-01-02", "-02-01", "-12-31"]

test "a comparison is printed with the warning exactly when it has late rows" (
  drawn: List<Dated>,
  is_backward: Bool,
  has_map: Bool,
) {
  run_as_written()
  (earlier, later) = each((2000, 2010), (2000, 2020), (2010, 2020))
  var rows = "", late_lines = List<Int>()
  for at, row in drawn.first_items(12) {
    (year, day) = (2000 + 10 * Int(row.decade % 3) + [0, 0, -1, 1][row.offset % 4], row.day % 5)
    kind = ["split", "merger", "rename"][row.kind % 3]
    rows.add("{year}{days[day]},{kind},a{at},Elm,b{at},Oak\n")
    if kind == "split" and year == earlier and day >= 2 { late_lines.push(at + 2) }
  }

  write_files(["2000,1,Ash,90", border_figures], [rows])
  (from, to) = if is_backward { (later, earlier) } else { (earlier, later) }
  add_arguments("--from {from} --to {to}{if has_map { " --map {to}" } else { "" }}")
  expect main() == 0
  warnings = Log.lines.filter(line => line.contains("split"))
  expect warnings.size == min(late_lines.size, 1)
  for warning in warnings {
    expect Log.lines.last() == warning
    expect warning.starts_with("districts: {late_lines.size} split")
    expect warning.contains(" line {late_lines[0]} ") and warning.ends_with(" {earlier + 1}.")
  }
}

const newtowns = "2010,1,Newtown,10\n2010,2,Newtown,20\n2020,1,Newtown,12\n2020,2,Newtown,22"
const newtown_rows = "Newtown,1,1,10,12,2,20.0,\nNewtown,2,2,20,22,2,10.0,\n"

test "namesakes can swap codes in or before the first year of figures" {
  run_as_written()
  date = each("2005-04-01", "2010")
  write_files(
    [newtowns],
    ["{date},rename,1,Newtown,2,Newtown", "{date},rename,2,Newtown,1,Newtown"],
  )
  add_arguments("--from 2010 --to 2020")
  expect main() == 0 and printed_rows() == newtown_rows and Log.lines.is_empty()
}

test "so can three" {
  run_as_written()
  write_files(
    [newtowns, "2010,3,Newtown,30", "2020,3,Newtown,33"],
    [
      "2005-04-01,rename,1,Newtown,2,Newtown",
      "2005-04-01,rename,2,Newtown,3,Newtown",
      "2005-04-01,rename,3,Newtown,1,Newtown",
    ],
  )
  add_arguments("--from 2010 --to 2020")
  expect main() == 0 and Log.lines.is_empty()
  expect printed_rows() == "{newtown_rows}Newtown,3,3,30,33,3,10.0,\n"
}

test "two renamings in a row still need full dates" {
  run_as_written()
  write_files(
    ["2010,1,Ash,100", "2020,3,Cedar,150"],
    ["2015,rename,1,Ash,2,Birch", "2015,rename,2,Birch,3,Cedar"],
  )
  add_arguments("--from 2010 --to 2020")
  expect main() == 1 and Log.lines[0].contains("give the changes full dates")
}
