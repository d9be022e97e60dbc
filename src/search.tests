import ./samples { example, history_of }

fn found(past: History, query: Str) -> List<Text> {
  Index.of(past).find(query).map(id => past.districts[id].label.title())
}

test "every name, old or new, finds its district first" {
  past = example()
  for id, district in past.districts {
    matches = Index.of(past).find(district.label.name)
    expect matches.has(id) and past.districts[matches[0]].label.name == district.label.name
  }
}

test "case, accents and spaces are ignored" {
  expect found(example(), "  KONIGS ") == ["Königsau (107)"]
  expect found(history_of(["2010,1,Saint-Denis,5"]), "saint denis") == ["Saint-Denis (1)"]
}

test "the closest matches come first" {
  expect found(example(), "carrow")
    == ["Carrow (103)", "Carrow Vale (115)", "East Carrow (111)", "West Carrow (112)"]
}

test "a code finds each district that has had it, and tells namesakes apart" {
  expect found(example(), "101") == ["Ashby (101)", "Newhaven (101)"]
  expect found(history_of(["2010,1,Ash,5", "2010,2,Ash,6"]), "ash 1") == ["Ash (1)"]
}

test "an empty query lists everything, and an unknown name nothing" {
  expect found(example(), "").size == example().districts.size
  expect found(example(), "atlantis").is_empty()
}
