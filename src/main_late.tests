// The warning about splits that may have come after the earlier count.
import unix { FakeTerminal }
import ./keys { compare }
import ./main { files_of, run_main }
import ./samples { border_figures, cedar_figures, late_changes, late_split }

const border_apart = "Ash,1,1,100,50,-50,-50.0,\nBirch,2,2,100,150,50,50.0,\n"
const border_together = "Ash + Birch,1|2,1|2,200,200,0,0.0,\n"

const late_warning = "districts: 2 splits are dated partway through 2010, starting on line 3 of "
  + "the changes. Such a split is taken to come before that year's count. Any that came after it "
  + "should be dated in 2011."

// A change is dated in a year that has figures, or in one beside it.
data Dated { kind: u8, decade: u8, offset: u8, day: u8 }

const days: [Str; 5] = ["", "-01-01", "-01-02", "-02-01", "-12-31"]

test "splits that may have come after the earlier count bring a warning, and change no number" {
  (options, rows) = each(
    ("--from 2010 --to 2020", border_apart),
    ("--from 2020 --to 2010 --map 2020", "1,Ash,1,100,50,-50,-50.0,\n2,Birch,2,100,150,50,50.0,\n"),
  )
  done = run_main(files_of([border_figures], [late_changes]), options)
  expect done.code == 0 and done.rows() == rows and done.messages == [late_warning]
}

test "p warns of late splits too" {
  done = run_main(files_of([border_figures], [late_changes]), typed: ["{compare()}p"])
  expect done.code == 0 and done.output.ends_with(border_apart) and done.messages == [late_warning]
}

test "one late split is warned of in the singular, even from a screen too small to count it" {
  files = files_of([border_figures], [late_split])
  warning = "districts: 1 split is dated partway through 2010, starting on line 2 of the changes. "
    + "Such a split is taken to come before that year's count. "
    + "Any that came after it should be dated in 2011."
  expect run_main(files, "--from 2010 --to 2020").messages == [warning]
  expect run_main(files, typed: ["{compare()}p"], screen: FakeTerminal { rows: 23 }).messages
    == [warning]
}

test "--doubts doesn't warn of late splits" {
  done = run_main(files_of([border_figures], [late_changes]), "--from 2010 --to 2020 --doubts")
  expect done.code == 0 and done.messages.is_empty()
}

test "no other change is late" {
  (change, rows) = each(
    ("2009-12-31,split,1,Ash,2,Birch", border_apart),
    ("2010,split,1,Ash,2,Birch", border_apart),
    ("2011,split,1,Ash,2,Birch", border_together),
    ("2020-12-31,split,1,Ash,2,Birch", border_together),
    ("2010-06-01,merger,3,Cedar,2,Birch", border_apart),
  )
  done = run_main(files_of([border_figures], [change]), "--from 2010 --to 2020")
  expect done.code == 0 and done.rows() == rows and done.messages.is_empty()
}

test "the warning about late splits comes last" {
  files = files_of([border_figures, cedar_figures], [late_changes])
  done = run_main(files, "--from 2010 --to 2020")
  expect done.code == 0 and done.messages.size == 3 and done.messages[2] == late_warning
}

test "a comparison is printed with the warning exactly when it has late rows" (
  drawn: List<Dated>,
  is_backward: Bool,
  has_map: Bool,
) {
  (earlier, later) = each((2000, 2010), (2000, 2020), (2010, 2020))
  var rows = "", late_lines = List<Int>()
  for at, row in drawn.first_items(12) {
    (year, day) = (2000 + 10 * Int(row.decade % 3) + [0, 0, -1, 1][row.offset % 4], row.day % 5)
    kind = ["split", "merger", "rename"][row.kind % 3]
    rows.add("{year}{days[day]},{kind},a{at},Elm,b{at},Oak\n")
    if kind == "split" and year == earlier and day >= 2 { late_lines.push(at + 2) }
  }

  (from, to) = if is_backward { (later, earlier) } else { (earlier, later) }
  options = "--from {from} --to {to}{if has_map { " --map {to}" } else { "" }}"
  done = run_main(files_of(["2000,1,Ash,90", border_figures], [rows]), options)
  expect done.code == 0
  warnings = done.messages.filter(line => line.contains("split"))
  expect warnings.size == min(late_lines.size, 1)
  for warning in warnings {
    expect done.messages.last() == warning
    expect warning.starts_with("districts: {late_lines.size} split")
    expect warning.contains(" line {late_lines[0]} ") and warning.ends_with(" {earlier + 1}.")
  }
}
