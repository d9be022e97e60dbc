// How main reads the two files, and reports what's wrong with them.
import ./main { Files, files_of, run_main }
import ./samples { ashby_change, ashby_figures, border_figures }

const fusion = "2015,fusion,1,Ash,2,Birch"

fn fusion_on(line: Int) -> Text {
  "districts: changes.csv, line {line}: \"fusion\" isn't merger, split or rename"
}

fn bad_count_on(line: Int) -> Text {
  advice = "use digits alone, or a blank if it's unknown"
  "districts: figures.csv, line {line}: \"n/a\" isn't a count: {advice}"
}

// Returns the messages, which have to be all that comes of the files.
fn refusal(files: Files, options: Str = "") -> List<Text> {
  done = run_main(files, options)
  expect done.code == 1 and done.output.is_empty()
  done.messages
}

test "each file can have its own separator, spare spaces and columns, in any order" {
  files = Files {
    figures: "Pop\tNAME\tcode\tyear\n 100 \tAsh,  Upper\t 1\t 2010\n110\tAsh, Upper\t1\t2020\n",
    changes: """
      new_name;new_code;old_name;old_code;change;date;note
      Ash, Upper;1;Elm;2;MERGER;2005;by decree
      """,
  }

  done = run_main(files, "--from 2010 --to 2020")
  expect done.code == 0 and done.messages.is_empty()
  expect done.output.lines() == [
    "area,codes_2010,codes_2020,pop_2010,pop_2020,change,percent,suspect",
    `"Ash, Upper",1,1,100,110,10,10.0,`,
  ]
}

test "a mistake in a file is reported with the file's name and the line" {
  expect refusal(files_of([ashby_figures, "2030,1,Ashvale,many"], [ashby_change]))[0]
    .starts_with("districts: figures.csv, line 4: \"many\" isn't a count")
}

test "a conflict between the files is reported in the one that shows it" {
  expect refusal(files_of([ashby_figures], [ashby_change, "2016,rename,1,Ashby,1,Brook"]))[0]
    .starts_with("districts: changes.csv, line 3: the changes say")
}

test "a missing file is reported" {
  files = Files { ..files_of([], [ashby_change]), figures: none }
  expect refusal(files)[0].contains("no such file")
}

test "a missing file doesn't hide the other's bad rows" {
  messages = refusal(Files { ..files_of(["2010,1,Ash,n/a"]), changes: none })
  expect messages.size == 2
  expect messages[0] == bad_count_on(2) and messages[1].contains("no such file")
}

test "a file that can't be read has one message, and the other is still checked" {
  (rows, message) = each(
    ("2010,1,Ash,n/a\n2010,2,\"Birch,5", "line 3: a quote isn't closed"),
    ("", "line 1: there are no figures"),
  )
  expect refusal(files_of([rows], [fusion])) == ["districts: figures.csv, {message}", fusion_on(2)]
}

test "each bad row of both files has one message" {
  rows = ["2010,1,Ash,n/a", "20x0,2,Birch,x", "2020,2,Birch,3", "2020,2,Birch,4"]
  expect refusal(files_of(rows, [fusion]))
    == [bad_count_on(2), "districts: figures.csv, line 3: \"20x0\" isn't a year", fusion_on(2)]
}

test "a gain can't be listed, though a family tree can show one" {
  rows = ["2015,gain,1,Ash,2,Birch", "2015,gained ground,1,Ash,2,Birch"]
  expect refusal(files_of([border_figures], rows), "--from 2010 --to 2020") == [
    `districts: changes.csv, line 2: "gain" isn't merger, split or rename`,
    `districts: changes.csv, line 3: "gained ground" isn't merger, split or rename`,
  ]
}

test "a year under 1000 is a bad cell in either file, alone or in a full date" {
  files = files_of(
    [border_figures, "210,3,Cedar,5"],
    [
      "15,split,1,Ash,2,Birch",
      "0215-04-01,split,1,Ash,2,Birch",
      "999,split,2,Birch,1,Ash",
      "1000,split,2,Birch,1,Ash",
    ],
  )
  messages = refusal(files, "--from 2010 --to 2020")
  expect messages.map(line => copy line.cut_text(" isn't").0) == [
    `districts: figures.csv, line 6: "210"`,
    `districts: changes.csv, line 2: "15"`,
    `districts: changes.csv, line 3: "0215-04-01"`,
    `districts: changes.csv, line 4: "999"`,
  ]
  expect messages.all(line => line.contains("use a four-digit year"))
}

test "just the bad rows are reported, wherever they are" (are_bad: List<(Bool, Bool)>) {
  var figure_rows = "2010,0,Ash,n/a\n", change_rows = ""
  var in_figures: List<Text> = [bad_count_on(2)], in_changes = List<Text>()
  for at, (bad_figure, bad_change) in are_bad.first_items(24) {
    figure_rows.add("2010,1,Ash,{if bad_figure { "n/a" } else { "5" }}\n")
    change_rows.add("{if bad_change { fusion } else { "2015,merger,1,Ash,2,Birch" }}\n")
    if bad_figure { in_figures.push(bad_count_on(at + 3)) }
    if bad_change { in_changes.push(fusion_on(at + 2)) }
  }

  expect refusal(files_of([figure_rows], [change_rows])) == in_figures + in_changes
}

test "after 50 messages, the other mistakes are counted" {
  (bad_rows, last) = each(
    (49, "districts: changes.csv, line 1: there's no column headed date"),
    (50, "districts: there is 1 more mistake"),
    (60, "districts: there are 11 more mistakes"),
  )
  files = Files {
    figures: samples.figures_file(["2010,1,Ash,n/a\n".repeat(bad_rows)]),
    changes: samples.changes_file([]).trim_prefix("date,"),
  }

  expect refusal(files)
    == List.filled_by(min(bad_rows, 50), at => bad_count_on(at + 2)) + [copy last]
}

test "clashes are reported one at a time, once neither file has a bad cell" {
  (rows, clash) = each(
    ("2010,1,A,1\n2010,1,A,2\n2010,1,A,3", "code 1 already has a row for 2010, on line 2"),
    ("2010,1,A,{Int.max_value()}\n2010,2,B,1", "the total for 2010 is too large to count"),
  )
  (change, expected) = each((fusion, fusion_on(2)), ("", "districts: figures.csv, line 3: {clash}"))
  expect refusal(files_of([rows], [change])) == [expected]
}
