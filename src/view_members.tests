import ./keys { compare, down, escape }
import ./samples { zeros }

test "Enter lists an area's districts, and goes on to their trees" {
  screen = screen_after([compare(1), "\r"])
  expect screen.contains("Carrow (103) until 2012 51,200")
    and screen.contains("Total: 58,600 → 66,050")
  expect selection_after([compare(1), "\r", down.repeat(3)]) == "West Carrow (112) 2012 to 2016"
  expect tree_after([compare(1), "\r", down, "\r"]) == "Elmstead"
  expect selection_after([compare(1), "\r", down, "\r\t"]).starts_with("Elmstead (105)")
  expect screen_after([compare(1), "\r", escape]).contains("6 areas by name")
}

test "an area's districts have each figure under its own year" {
  expect selection_after([compare(1), down.repeat(5), "\r"])
    == "Ivy Cross (109) no changes no figure 2,050"
}

test "the keys of the table of areas do nothing while an area is open" {
  var tester = Tester.new(zeros())
  opened = tester.press([compare(), down, "\r"])
  expect selection_in(opened).starts_with("Cedar (03)")
  expect tester.press([each("d", "p", "s", "y")]).text() == opened.text()
  expect not tester.session.has_quit()
}
