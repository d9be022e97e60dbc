import ./samples

const headings = samples.changes_file([])

fn refusal(text: Str) -> Text {
  samples.refusal_of(() => { _ = parse(text) })
}

test "a row has a date, a kind, an old district and a new one" {
  [change] = parse("{headings}2015-04-01,Merger,1,Ashby,9,Northmoor")[..] else panic("one row")
  expect change.line == 2 and "{change.date}" == "2015-04-01" and change.year() == 2015
  expect change.kind is :merger
  expect change.from.title() == "Ashby (1)" and change.to.title() == "Northmoor (9)"
}

test "a kind has a second spelling" {
  kinds = parse("{headings}2015,merge,1,A,2,B\n2016,renaming,2,B,2,C").map(change => change.kind)
  expect kinds == [Kind.merger, :rename]
}

test "a year stands for its first day" {
  expect "{parse("{headings}2015,rename,1,Ashby,1,Ashvale")[0].date}" == "2015-01-01"
}

test "the list may be empty" { expect parse(headings).is_empty() }

test "a date has to be real" {
  date = each("", "0", "0000-01-01", "2015-02-30", "1/4/2015", "01-04-2015")
  advice = if date is "0" | "0000-01-01" { ": use a four-digit year, from 1000 on" } else { "" }
  expect refusal("{headings}{date},split,1,Ashby,2,Brook")
    == "2: \"{date}\" isn't a year, or a date such as 2015-04-01{advice}"
}

test "a mistake is reported with its line" {
  expect refusal("date,change,old_code\n") == "1: there's no column headed old_name"
  expect refusal("{headings}2015,moved,1,A,2,B") == "2: \"moved\" isn't merger, split or rename"
  expect refusal("{headings}2015,split,1,A,2,") == "2: a district needs both a code and a name"
}

test "neither code can have the mark that joins codes in the printout" {
  expect refusal("{headings}2015,rename,{each("1|2,A,3,B", "3,A,1|2,B")}")
    == "2: code 1|2 has a | in it, which joins an area's codes in the CSV"
}

test "any text is read or refused" (text: Text) { _ = refusal(headings + text) }
