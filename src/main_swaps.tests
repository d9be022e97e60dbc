// What main prints when districts pass their codes to each other.
import ./main { Outcome, files_of, run_main }

const newtowns = "2010,1,Newtown,10\n2010,2,Newtown,20\n2020,1,Newtown,12\n2020,2,Newtown,22"
const newtown_rows = "Newtown,1,1,10,12,2,20.0,\nNewtown,2,2,20,22,2,10.0,\n"

// As text, 10 is before 9.
fn nine_and_ten(year: Int, ten_in_2010: Str = "2010,10,Newtown,20") -> Outcome {
  files = files_of(
    ["2010,9,Newtown,10", ten_in_2010, "2020,9,Newtown,12", "2020,10,Newtown,22"],
    ["{year},rename,10,Newtown,9,Newtown", "{year},rename,9,Newtown,10,Newtown"],
  )
  run_main(files, "--from 2010 --to 2020")
}

test "two namesakes can swap codes in or before the first year of figures" {
  date = each("2005-04-01", "2010")
  rows = "{date},rename,1,Newtown,2,Newtown\n{date},rename,2,Newtown,1,Newtown"
  done = run_main(files_of([newtowns], [rows]), "--from 2010 --to 2020")
  expect done.code == 0 and done.rows() == newtown_rows and done.messages.is_empty()
}

test "three namesakes can pass their codes around before the first year of figures" {
  files = files_of(
    [newtowns, "2010,3,Newtown,30", "2020,3,Newtown,33"],
    [
      "2005-04-01,rename,1,Newtown,2,Newtown",
      "2005-04-01,rename,2,Newtown,3,Newtown",
      "2005-04-01,rename,3,Newtown,1,Newtown",
    ],
  )
  done = run_main(files, "--from 2010 --to 2020")
  expect done.code == 0 and done.messages.is_empty()
  expect done.rows() == "{newtown_rows}Newtown,3,3,30,33,3,10.0,\n"
}

test "namesakes' areas go by their new codes only if they swapped before any row named them" {
  expect nine_and_ten(2005).rows().lines()
    == ["Newtown,10,10,20,22,2,10.0,", "Newtown,9,9,10,12,2,20.0,"]
  expect nine_and_ten(2015).rows().lines()
    == ["Newtown,9,10,10,22,12,120.0,", "Newtown,10,9,20,12,-8,-40.0,"]
}

test "after the first year of figures, each namesake in a swap needs a row, even a blank one" {
  refused = nine_and_ten(2015, ten_in_2010: "")
  expect refused.code == 1
  expect refused.messages[0].contains(
    "changes.csv, line 3: Newtown (10) both gains ground and ends on this date"
  )
  accepted = nine_and_ten(2015, ten_in_2010: "2010,10,Newtown,")
  expect accepted.code == 0 and accepted.rows().lines()[1] == "Newtown,10,9,,12,,,"
}

test "two renamings in a row need full dates" {
  files = files_of(
    ["2010,1,Ash,100", "2020,3,Cedar,150"],
    ["2015,rename,1,Ash,2,Birch", "2015,rename,2,Birch,3,Cedar"],
  )
  done = run_main(files, "--from 2010 --to 2020")
  expect done.code == 1 and done.messages[0].contains("give the changes full dates")
}
