// What main prints when districts pass their codes to each other.
import ./main { files_of, run_main }

const newtowns = "2010,1,Newtown,10\n2010,2,Newtown,20\n2020,1,Newtown,12\n2020,2,Newtown,22"
const newtown_rows = "Newtown,1,1,10,12,2,20.0,\nNewtown,2,2,20,22,2,10.0,\n"

test "two namesakes can swap codes in or before the first year of figures" {
  date = each("2005-04-01", "2010")
  rows = "{date},rename,1,Newtown,2,Newtown\n{date},rename,2,Newtown,1,Newtown"
  done = run_main(files_of([newtowns], [rows]), "--from 2010 --to 2020")
  expect done.code == 0 and done.rows() == newtown_rows and done.messages.is_empty()
}

test "three namesakes can pass their codes around before the first year of figures" {
  files = files_of(
    [newtowns, "2010,3,Newtown,30", "2020,3,Newtown,33"],
    [
      "2005-04-01,rename,1,Newtown,2,Newtown",
      "2005-04-01,rename,2,Newtown,3,Newtown",
      "2005-04-01,rename,3,Newtown,1,Newtown",
    ],
  )
  done = run_main(files, "--from 2010 --to 2020")
  expect done.code == 0 and done.messages.is_empty()
  expect done.rows() == "{newtown_rows}Newtown,3,3,30,33,3,10.0,\n"
}

test "two renamings in a row need full dates" {
  files = files_of(
    ["2010,1,Ash,100", "2020,3,Cedar,150"],
    ["2015,rename,1,Ash,2,Birch", "2015,rename,2,Birch,3,Cedar"],
  )
  done = run_main(files, "--from 2010 --to 2020")
  expect done.code == 1 and done.messages[0].contains("give the changes full dates")
}
