import ./samples { changes_file }

// Each row is written as "merger A B", and a district's code is its name.
fn outcome(rows: [Str], existing: Str = "") -> Text {
  var text = changes_file([])
  for row in rows {
    [kind, from, to] = row.words().list()[..] else panic("a row has three words")
    text.add("2015,{kind},{from},{from},{to},{to}\n")
  }

  listed = changes.parse(text)
  completed = complete(listed, key => existing.contains(key.code))
  swap =
    EarlySwap.among(listed, 2015, first_counted: 2010, exists: key => existing.contains(key.code))
  check(completed, key => existing.contains(key.code), swap) catch e {
    return "{e.line}: {e.message}"
  }

  completed[rows.size..].map(row => "{row.kind.name} {row.from.code} {row.to.code}").join(", ")
}

test "nothing is added to a change that's listed in full" {
  expect outcome(["merger A C", "merger B C"], "AB") == ""
  expect outcome(["merger A A", "merger B A"], "AB") == ""
  expect outcome(["split A B", "split A C"], "A") == ""
  expect outcome(["split A A", "split A B"], "A") == ""
  expect outcome(["rename A B"], "A") == ""
}

test "a district lives on when a part breaks away" {
  expect outcome(["split A B"], "A") == "split A A"
  expect outcome(["split A C", "split B C"], "AB") == "split A A, split B B"
}

test "a district keeps its own ground when it takes in more" {
  expect outcome(["merger B A", "merger C A"], "ABC") == "merger A A"
  expect outcome(["merger B A"]) == "merger A A"
  expect outcome(["merger B A", "merger B C"]) == "merger A A, merger C C"
  expect outcome(["split A B"], "AB") == "split A A, gain B B"
}

test "taking in ground is a merger just if one into it is listed, before or after the split" {
  expect outcome(["split A B", "merger C B"], "ABC") == "split A A, merger B B"
  expect outcome(["merger C B", "split A B"], "ABC") == "split A A, merger B B"
  expect outcome(["split A B", "merger C D"], "ABCD") == "split A A, gain B B, merger D D"
}

test "rows that contradict each other are refused" {
  expect outcome(["split A B", "split A B"]) == "3: this row repeats an earlier one"
  expect outcome(["rename A C", "rename B C"]).starts_with("2: a renaming has one old and one new")
  expect outcome(["rename A B", "split A C"]).starts_with("2: a renaming has one old and one new")
  expect outcome(["merger A A"]) == "2: no other district takes part in this merger"
}

test "two changes in a row can't share a date" {
  expect outcome(["merger A C", "merger B C", "rename C D"], "AB")
    .starts_with("2: C (C) both gains ground and ends on this date")
}
