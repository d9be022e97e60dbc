import ./keys { compare, down, escape }
import ./samples { history_of, zeros }

test "d lists the doubts, and the selected one survives a resize and a visit to its tree" {
  var tester = Tester.new(zeros())
  expect tester.press([compare()])
    .text()
    .lines()[23]
    .contains("Enter districts  y years  s sort  p CSV  d doubts")
  frame = tester.press(["d", down, down])
  expect list_lines(frame, 1).map(line => squeezed(line))
    == ["Ash 01 2020", "Ash 1 2010", "Birch 2 2010", "Birch 2 2020"]
  tester.session.resize((40, 12))
  small = tester.render()
  expect selection_in(tester.press(["\r"])) == "● Birch (2) until 2015"
  for shown in [frame, small, tester.press(["\t"])] {
    expect selection_in(shown) == "Birch 2 2010"
    expect panels(shown)[0].last_items(4) == [
      "Birch (2) has no 2010 row.",
      "See line 2 of the changes.",
      "1 lookalike in the figures:",
      "Birch (02) on line 3",
    ]
  }

  expect selection_in(tester.press([down, "\r"])) == "● Birch (2) since 2015"
}

test "the common keys work in the doubts, and Esc returns to the area that was selected" {
  var tester = Tester.new(zeros())
  expect tester.press([compare(), down, "d"]).text().contains("It has no lookalikes.")
  expect tester.press([each("/", "\t")]).text().contains("Find a district")
  expect selection_in(tester.press(["birch\r\t"])) == "Ash 01 2020"
  expect selection_in(tester.press([escape])).starts_with("Cedar")
}

test "s, y and d do nothing in the doubts, and Tab leaves them as they were" {
  var tester = Tester.new(zeros())
  doubts = tester.press([compare(), down, "\r", escape, "d", down])
  expect selection_in(doubts) == "Ash 1 2010"
  expect tester.press([each("s", "y", "d")]).text() == doubts.text()
  expect tester.press(["\t"]).text().contains("Find a district")
  expect selection_in(tester.press(["\t"])) == "Ash 1 2010"
  areas = tester.press([escape])
  expect areas.text().contains("areas by name") and selection_in(areas).starts_with("Cedar")
}

test "with no doubts, d isn't named and does nothing" {
  expect not screen_after([compare(1)]).contains("doubt")
  expect screen_after([compare(1), "d"]) == screen_after([compare(1)])
}

test "a long name or code leaves room for the other, and for the line" {
  (code, name) = (Padding.unbroken.after("7"), Padding.words.after("Ash"))
  rows = "2010,1,{name},5\n2020,{code},{name},5\n2020,8,{name},5"
  var tester = Tester.new(history_of([rows]), (40, 12))
  expect panels(tester.press([compare(), "d"]))[0].last_items(2)
    == ["2 lookalikes. The first is:", "Ash upon up… (7xxxxxxxxx…) on line 3"]
}
