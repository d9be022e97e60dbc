// What main prints when figures are missing: the warnings, the suspect areas and the doubts.
import ./keys { compare, down, escape }
import ./main { Files, Outcome, example_files, files_of, run_main }
import ./samples { ashby_change, ashby_figures, ashby_printout, zeros_change, zeros_figures }

const doubts_heading = "year,code,name,file,line,lookalikes,like_code,like_name,like_line"

const readme_figures: Str = embed "../example/doubts/figures.csv"
const readme_changes: Str = embed "../example/doubts/changes.csv"

const zeros_doubts = """
  {doubts_heading}
  2020,01,Ash,figures,2,0,,,
  2010,1,Ash,changes,2,1,01,Ash,2
  2010,2,Birch,changes,2,1,02,Birch,3
  2020,2,Birch,changes,2,1,02,Birch,5

  """

test "a printout that lacks a figure comes with a warning" {
  files = files_of([ashby_figures, "2020,2,Brook,7"], [ashby_change])
  done = run_main(files, "--from 2010 --to 2020")
  expect done.code == 0 and done.output == "{ashby_printout}Brook,2,2,,7,,,\n"
  expect done.messages[0].starts_with("districts: 1 area lacks a figure")
  expect done.messages[1].contains("1 doubt and 0 suspect areas")
}

test "a printout marks its suspect areas, and a second warning counts them and the doubts" {
  done = run_main(files_of([zeros_figures], [zeros_change]), "--from 2010 --to 2020")
  expect done.code == 0
  expect done.rows().lines() == [
    "Birch,02,02,200,330,130,65.0,yes",
    "Cedar,03,03,300,310,10,3.3,",
    "Ash,01,01,100,,,,",
    "Birch,1|2,2,,,,,",
  ]
  advice = "To list the doubts, use --doubts with --from and --to."
  expect done.messages.size == 2
  expect done.messages[0].starts_with("districts: 2 areas lack a figure")
  expect done.messages[1] == "districts: the comparison has 4 doubts and 1 suspect area. {advice}"
}

test "a blank row brings no second warning" {
  done = run_main(example_files(), "--from 2010 --to 2020")
  expect done.code == 0
  expect done.rows().lines()[0]
    == "Carrow Vale + East Carrow,103|105,111|115,58600,66050,7450,12.7,"
  expect done.messages.size == 1
  expect done.messages[0].starts_with("districts: 1 area lacks a figure")
}

test "--doubts prints the doubts in place of the areas, with no warnings" {
  options = each("--doubts --from 2010 --to 2020", "--from 2020 --to 2010 --doubts")
  expect run_main(files_of([zeros_figures], [zeros_change]), options)
    == Outcome { code: 0, output: zeros_doubts, messages: [] }
}

test "README.md's example of doubts prints what it shows" {
  files = Files { figures: readme_figures, changes: readme_changes }
  expect run_main(files, "--from 2010 --to 2020 --doubts").output == zeros_doubts
}

test "--doubts prints only the heading if there are none" {
  expect run_main(example_files(), "--doubts --from 2010 --to 2020")
    == Outcome { code: 0, output: "{doubts_heading}\n", messages: [] }
}

test "p prints the doubts while they're open, even after a visit to a tree" {
  files = files_of([zeros_figures], [zeros_change])
  done = run_main(files, typed: ["{compare()}d{down}{down}\r\tp"])
  expect done.code == 0 and done.output.ends_with(zeros_doubts) and done.messages.is_empty()
}

test "once the doubts are closed, p prints the areas and both warnings" {
  files = files_of([zeros_figures], [zeros_change])
  done = run_main(files, typed: ["{compare()}d{escape}", "p"])
  expect done.code == 0 and done.output.ends_with("Birch,1|2,2,,,,,\n")
  expect done.messages.size == 2 and done.messages[1].contains("4 doubts and 1 suspect area")
}
