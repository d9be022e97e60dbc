import ./keys { down, escape }
import ./samples { example }

test "typing narrows the list of districts, and Esc clears it" {
  expect selection_after([]) == "Ashby 101 until 2004"
  expect selection_after([down, "moor"]) == "Moorside 114 since 2018"
  expect selection_after(["moor", down]) == "Northmoor 110 2004 to 2018"
  expect selection_after(["moor", escape]) == "Ashby 101 until 2004"
  expect screen_after(["q"]).contains("No district has had that name.")
}

test "an old name shows its family tree as it's typed, and Enter opens it" {
  expect screen_after(["konigsau"]).contains("└─ Kingsmead (107) renamed 2013")
  expect selection_after(["konigsau\r"]) == "● Königsau (107) until 2013"
  expect screen_after(["konigsau\r"]).contains("population in 2000: 15,600 · 2010: 15,100")
  expect tree_after(["atlantis\r"]) == "no tree"
}

test "Esc goes back to the search, and / starts a new one" {
  expect selection_after(["moor", down, "\r", escape]) == "Northmoor 110 2004 to 2018"
  expect tree_after(["moor\r", "/ivy\r"]) == "Ivy Cross"
}

test "a short terminal shows the matches" {
  var tester = Tester.new(example(), (80, 12))
  screen = squeezed(tester.press(["carrow"]).text())
  for row in ["│ Carrow 103", "│ Carrow Vale 115", "│ East Carrow 111"] {
    expect screen.contains(row)
  }

  expect selection_in(tester.press([down.repeat(3)])) == "West Carrow 112 2012 to 2016"
  expect tester.press(["\r"]).text().contains("Family tree of West Carrow (112)")
}
