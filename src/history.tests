import ./samples { history_of }

// Describes each district as "Ashby (1) ..2015 > 2", where 2 is its successor's Id.
fn outline(built: History) -> List<Text> {
  built.districts.map(district => {
    span = "{district.began.map(year => "{year}") else ""}..{district.ended.map(year => "{year}") else ""}"
    "{district.label.title()} {span}{district.fates.map(link => " > {link.to}").join("")}"
  })
}

fn refusal(figure_rows: [Str], change_rows: [Str]) -> Text {
  _ = history_of(figure_rows, change_rows) catch Conflict(conflict) {
    return match conflict {
      :in_figures(mistake) => "figures {mistake.line}: {mistake.message}"
      :in_changes(mistake) => "changes {mistake.line}: {mistake.message}"
    }
  }

  "accepted"
}

test "a district keeps its figures through the years, however its name is capitalized or accented" {
  built = history_of(["2020,1,ZURICH,7", "2010,1,Zürich,5"])
  expect outline(built) == ["Zürich (1) .."] and built.years == [2010, 2020]
  expect built.districts[0].counts == Map.of_pairs([(Year(2010), Count(5)), (2020, 7)])
}

test "a district that a change begins is spelled as the changes have it, even if it lived on" {
  built = history_of(
    [
      "2010,1,München,5", "2010,2,Aubing,6", "2010,3,Pasing,7", "2020,1,München,9",
      "2020,2,Aubing,4",
    ],
    ["2015,split,2,AUBING,1,MUNCHEN", "2015,merger,3,PASING,1,Munchen"],
  )
  expect built.districts.map(district => copy district.label.name)
    == ["München", "Aubing", "Pasing", "MUNCHEN", "AUBING"]
}

test "a change ends its old districts and begins its new ones, before that year's figures" {
  built = history_of(["2010,1,A,5", "2010,2,B,6", "2015,1,A,12"], ["2015-12-31,merger,2,B,1,A"])
  expect outline(built) == ["A (1) ..2015 > 2", "B (2) ..2015 > 2", "A (1) 2015.."]
  expect built.districts.map(district => district.exists_in(2014)) == [true, true, false]
  expect built.districts.map(district => district.exists_in(2015)) == [false, false, true]
  expect built.districts[2].counts[2015] == 12 and built.districts[2].origins == built.links
}

test "changes are applied by date, whatever their order in the file" {
  built = history_of(["2010,1,A,5"], ["2015-07-01,rename,1,B,1,C", "2015,rename,1,A,1,B"])
  expect outline(built) == ["A (1) ..2015 > 1", "B (1) 2015..2015 > 2", "C (1) 2015.."]
}

test "a reused code is another district, even if no change says so" {
  expect outline(history_of(["2010,1,A,5", "2020,1,Z,6"])) == ["A (1) ..", "Z (1) .."]
  expect outline(history_of(["2010,1,A,5", "2020,1,Z,6"], ["2015,rename,1,A,2,A"]))
    == ["A (1) ..2015 > 1", "A (2) 2015..", "Z (1) .."]
}

test "a code belongs to the district that was last counted under it" {
  rows = ["2000,1,A,5", "2010,1,Z,6"]
  expect refusal(rows, ["2015,rename,1,Z,1,Y"]) == "accepted"
  expect refusal(rows, ["2015,rename,1,A,1,Y"]).starts_with("changes 2: code 1 still belongs to Z")
}

test "two districts can swap codes" {
  built = history_of(["2010,1,A,5", "2010,2,B,6"], ["2015,rename,1,A,2,A", "2015,rename,2,B,1,B"])
  expect outline(built) == ["A (1) ..2015 > 2", "B (2) ..2015 > 3", "A (2) 2015..", "B (1) 2015.."]
}

test "namesakes can swap codes too" {
  built = history_of(["2010,1,A,5", "2010,2,A,6"], ["2015,rename,1,A,2,A", "2015,rename,2,A,1,A"])
  expect outline(built) == ["A (1) ..2015 > 2", "A (2) ..2015 > 3", "A (2) 2015..", "A (1) 2015.."]
}

test "a namesake that took a code before the first count has the other as its one predecessor" {
  built = history_of(["2010,1,A,5", "2010,2,A,6"], ["2005,rename,1,A,2,A", "2005,rename,2,A,1,A"])
  expect outline(built) == ["A (2) ..2005 > 2", "A (1) ..2005 > 3", "A (1) 2005..", "A (2) 2005.."]
}

// The order of their areas in the CSV depends on this.
test "namesakes that were named before their swap begin in the order of its rows" {
  named = ["2000,rename,1,X,1,A", "2000,rename,2,Y,2,A"]
  built = history_of(["2010,1,A,5"], named + ["2005,rename,1,A,2,A", "2005,rename,2,A,1,A"])
  expect outline(built).last_items(2) == ["A (2) 2005..", "A (1) 2005.."]
}

// Five namesakes pass their codes among themselves in each year. Some keep theirs, and the others
// swap in one ring or several.
test "namesakes can swap codes in any way and any year, and each keeps its own past" (
  swaps: List<(u8, u8, u8)>,
) {
  var rows = "", first_codes = List.filled_by(5, code => code)
  for year in 2007..=2012 {
    var givers = List.filled_by(5, code => code)
    for (when, one, other) in swaps {
      if 2007 + Int(when % 6) == year { givers.swap(one % 5, other % 5) }
    }

    for code, giver in givers {
      if giver != code { rows.add("{year},rename,{giver},Ash,{code},ÄSH\n") }
    }

    first_codes = givers.map(giver => first_codes[giver])
  }

  built = history_of([List.filled_by(5, code => "2010,{code},Ash,5").join("\n")], [rows])
  latest = built.districts.filter(district => district.ended is none)
  expect latest.size == 5
  for district in latest {
    var first = copy district
    while first.origins is [link] { first = built.districts[link.from] }
    expect first.origins.is_empty()
    expect first.label.code == "{first_codes[district.label.code.to_int() else panic("a number")]}"
  }
}

test "what may be two changes in a row, and no swap of namesakes, is refused" {
  rows = each(
    "2005,rename,1,A,2,A\n2005,rename,2,A,3,A",
    "2005,rename,1,A,2,B\n2005,rename,2,B,1,A",
    "2005,rename,5,A,6,A\n2005,rename,6,A,7,A\n2005,rename,1,A,2,A\n2005,rename,2,A,1,A",
    "2015,rename,1,A,2,A\n2015,rename,2,A,1,A",
  )
  expect refusal(["2010,1,A,5"], [rows]).contains("both gains ground and ends on this date")
}

test "rows that could be two changes in a row to one district are refused" {
  (rows, first_change) =
    each(("2010,1,A,5", "2015,rename,1,A,2,A"), ("2010,1,A,5\n2010,2,A,6", "2015,merger,1,A,2,A"))
  expect refusal([rows], [first_change, "2015,rename,2,A,3,A"])
    .starts_with("changes 2: A (2) both gains ground and ends on this date")
}

test "a district can pass its code to its namesake, on one date or two" {
  rows = ["2010,1,A,5", "2010,2,A,6"]
  expect outline(history_of(rows, ["2015,rename,1,A,2,A", "2015,rename,2,A,3,A"]))
    == ["A (1) ..2015 > 2", "A (2) ..2015 > 3", "A (2) 2015..", "A (3) 2015.."]
  expect outline(history_of(rows, ["2015-01-02,rename,1,A,2,A", "2015,rename,2,A,3,A"]))
    == ["A (1) ..2015 > 3", "A (2) ..2015 > 2", "A (3) 2015..", "A (2) 2015.."]
}

test "a district can't be counted or changed after it has ended" {
  split = ["2015,split,1,A,2,B", "2015,split,1,A,3,C"]
  expect refusal(["2010,1,A,5", "2020,1,A,2"], split)
    .starts_with("figures 3: the changes say that A (1) ended in 2015")
  expect refusal(["2010,1,A,5"], split + ["2016,rename,1,A,1,D"])
    .starts_with("changes 4: the changes say that A (1) ended in 2015")
}

test "a new district can't take a code that's in use" {
  rows = ["2010,1,A,5", "2010,2,B,6", "2010,3,C,7"]
  taken = "code 1 still belongs to A (1): list what became of that district"
  expect refusal(rows, ["2015,merger,2,B,1,Z", "2015,merger,3,C,1,Z"]) == "changes 2: {taken}"
  expect refusal(rows, ["2015,merger,2,B,1,Z"]) == "changes 2: {taken}"
  expect refusal(rows, ["2015,rename,2,B,1,A"]) == "changes 2: {taken}"
  expect refusal(rows, ["2015,split,2,B,4,Y", "2015,split,2,B,4,Z"])
    .starts_with("changes 3: code 4 still belongs to Y (4)")
}
