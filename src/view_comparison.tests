import ./figures { Count }
import ./keys { compare, down, end, escape, up }
import ./samples {
  border_figures, cedar_figures, example, history_of, late_changes, late_split, zeros,
}

test "picking two years shows each area's totals" {
  screen = screen_after([compare(1)])
  expect screen.contains("population, 2010 to 2020: 6 areas by name")
  expect screen.contains("Carrow Vale + East Carrow 58,600 66,050 +7,450 +12.7")
  expect screen.contains("Kingsmead 15,100 14,200 -900 -6.0")
  expect screen.contains("Total: 110,000 → 119,050 (+9,050, +8.2%)")
  expect screen.contains("2010: Carrow (103) 51,200 + Elmstead (105) 7,400")
  expect screen.contains("2020: East Carrow (111) 31,300 + Carrow Vale (115) 34,750")
}

test "the years can be picked in either order, and changed" {
  expect screen_after(["\t", down, down, "\r\r"]).contains("2000 to 2020")
  expect screen_after([compare(1), "y\r\r"]).contains("2000 to 2010: 8 areas")
  expect screen_after([compare(1), "y\r", escape]).contains("2010 to 2020")
  expect screen_after(["\t\r", up, "\r"]).contains("Pick the first year")
}

test "one year isn't enough to compare" {
  var tester = Tester.new(history_of(["2010,1,A,5"]))
  expect tester.press([compare()]).text().contains("That takes figures for two years")
  expect not tester.press([escape]).text().contains("Compare two years")
}

test "s changes the order" {
  expect selection_after([compare(1), "s"]).starts_with("Hartwell + Newhaven")
  expect selection_after([compare(1), "ss"]).starts_with("Carrow Vale + East Carrow")
}

test "sorting keeps the two years" {
  expect screen_after([compare(), "s"]).contains("2000 to 2010: 8 areas by percent change")
}

test "picking years again keeps the order" {
  var tester = Tester.new(example(), (100, 30))
  expect tester.press([compare(1), "s", "y", down, "\r\r"])
    .text()
    .contains("2010 to 2020: 6 areas by percent change")
}

test "an area that lacks a figure has no change, and there's a warning" {
  expect selection_after([compare(1), down.repeat(5)]) == "Ivy Cross no figure 2,050"
  expect screen_after([compare(1)]).contains("1 area lacks a figure, and isn't compared.")
  expect not screen_after(["\t\r{down}\r"]).contains("lacks a figure")
}

test "there's no overall total if no area can be compared" {
  var tester = Tester.new(history_of(["2010,1,A,5", "2020,1,Z,6"]))
  screen = tester.press([compare()]).text()
  expect screen.contains("2 areas lack a figure") and not screen.contains("Total:")
}

test "a suspect area is marked and counted, and stays in the total" {
  var tester = Tester.new(zeros())
  frame = tester.press([compare()])
  expect list_lines(frame, 1).map(line => squeezed(line)) == [
    "? Birch 200 330 +130 +65.0",
    "Cedar 300 310 +10 +3.3",
    "Ash 100 no figure",
    "Birch no figure no figure",
  ]
  expect frame.text().contains("? Birch")
  expect frame.text().contains("Total: 500 → 640") and frame.text().contains("1 area is suspect")
  expect not screen_after([compare(1)]).contains("suspect")
}

test "doubts that make no area suspect are shown only by their key" {
  var tester = Tester.new(history_of([border_figures, "2020,3,Cedar,5"]))
  screen = tester.press([compare()]).text()
  expect screen.contains("d doubts") and not screen.contains("suspect")
}

test "the mark follows its area in every order, however wide the figures are" (
  size: (Columns, Rows),
  count: Count,
) {
  rows = "2010,1,Ash,5\n2020,1,Ash,4\n2010,2,Elm,1\n2020,2,Elm,{count / 2 + 1}\n2020,02,Elm,1"
  var tester = Tester.new(history_of([rows]))
  _ = tester.press([compare()])
  tester.session.resize(size)
  for (keys, is_marked) in [("", false), (down, true), ("s", true), (down, false), (end, false)] {
    expect selection_in(tester.press([keys])).starts_with("?") == is_marked
  }
}

test "80 by 24 has room to count the late splits, beside the other warnings" {
  var tester = Tester.new(history_of([border_figures, cedar_figures], [late_changes]))
  frame = tester.press([compare()])
  expect list_lines(frame, 1).map(line => squeezed(line)) == [
    "Ash 100 50 -50 -50.0",
    "Birch 100 150 +50 +50.0",
    "? Cedar 10 11 +1 +10.0",
    "Cedar Vale no figure 5",
  ]
  for text in [
    "Total: 210 → 211",
    "1 area lacks a figure, and isn't compared.",
    "1 area is suspect",
    "2 splits in 2010 may have come after the count.",
  ] {
    expect frame.text().contains(text)
  }
}

test "a screen under 80 by 24 doesn't count the late splits" {
  size = each((80, 24), (79, 24), (80, 23))
  var tester = Tester.new(history_of([border_figures], [late_split]), size)
  expect tester.press([compare()]).text().contains("1 split in 2010 may have come after the count.")
    == (size == (80, 24))
}

test "a narrow table drops the change, so that figures of eight digits are whole" {
  var tester = Tester.new(history_of(["2010,1,Ash,10000000", "2020,1,Ash,11000000"]), (40, 12))
  expect selection_in(tester.press([compare()])) == "Ash 10,000,000 11,000,000 +10.0"
  tester.session.resize((80, 12))
  expect selection_in(tester.render()) == "Ash 10,000,000 11,000,000 +1,000,000 +10.0"
  tester.session.resize((40, 12))
  expect selection_in(tester.render()) == "Ash 10,000,000 11,000,000 +10.0"
}

test "the table takes keys after its columns have changed behind the dialog" {
  var tester = Tester.new(example())
  _ = tester.press([compare(1), "y"])
  tester.session.resize((40, 12))
  expect selection_in(tester.press([escape, down])).starts_with("Dunmere")
}
