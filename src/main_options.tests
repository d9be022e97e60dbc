// How the command line chooses a column and two years, and when it's refused.
import ./main { ashby_files, example_files, files_of, run_main }
import ./samples { ashby_change, ashby_printout }

test "--column chooses the figures that are compared" {
  rows = ["2010,1,Ashby,400,1200", "2020,1,Ashvale,450,1500"]
  files = files_of(rows, [ashby_change], measure: "homes,people")
  done = run_main(files, "--column people --from 2010 --to 2020")
  expect done.code == 0 and done.output == ashby_printout
}

test "--column takes a heading as the file has it, and the printed headings are tidy" {
  total = each("Total  population", "Total\u{a0}population")
  (given, measure, numbers) = each(
    ("İl nüfusu", "i\u{307}l nüfusu", "10,12,2,20.0"),
    (total, "total population", "40,50,10,25.0"),
    ("total Population", "total population", "40,50,10,25.0"),
  )
  files = files_of(["2010,1,Ash,10,40", "2020,1,Ash,12,50"], measure: "İl nüfusu,{total}")
  done = run_main(files, "--from 2010 --to 2020", column: given)
  expect done.code == 0
  expect done.output.lines() == [
    "area,codes_2010,codes_2020,{measure}_2010,{measure}_2020,change,percent,suspect",
    "Ash,1,1,{numbers},",
  ]

  expect run_main(files, "--from 2010 --to 2020", column: "Total").code == 1
}

test "years that can't be compared are refused" {
  (options, code, message) = each(
    ("--from 2010 --to 2015", 1, "there are no figures for 2015"),
    ("--from 15 --to 2020", 1, "there are no figures for 15"),
    ("--from 2010 --to 2010", 1, "--from and --to are the same year"),
    ("--from 2010", 2, "--from and --to go together"),
    ("--doubts", 2, "--doubts needs --from and --to"),
    ("--doubts --to 2020", 2, "--from and --to go together"),
    ("--doubts --from 2010 --to 2015", 1, "there are no figures for 2015"),
  )
  done = run_main(ashby_files(), options)
  expect done.code == code and done.output.is_empty() and done.messages[0].contains(message)
}

test "a year that no file can have just has no figures, unless it's 0 or has five digits" {
  (from, code, message) = each(
    (999, 1, "there are no figures for 999"),
    (0, 2, "--from must be 1 to 9999"),
    (10000, 2, "--from must be 1 to 9999"),
  )
  done = run_main(example_files(), "--from {from} --to 2020")
  expect done.code == code and done.messages[0].contains(message)
}

test "--map is refused unless it's for one of two years that can be compared" {
  (options, code, message) = each(
    ("--map 2020", 2, "--map needs --from and --to"),
    ("--map 2020 --to 2020", 2, "--from and --to go together"),
    ("--from 2010 --to 2020 --map 2000", 2, "--map has to be the year of --from or --to"),
    ("--from 2010 --to 2020 --map 2020 --doubts", 2, "--map and --doubts don't go together"),
    ("--from 2010 --to 2015 --map 2015", 1, "there are no figures for 2015"),
    ("--from 2010 --to 2010 --map 2010", 1, "--from and --to are the same year"),
  )
  done = run_main(example_files(), options)
  expect done.code == code and done.output.is_empty() and done.messages[0].contains(message)
}
