import ./samples { example, history_of }

fn found(past: History, query: Str) -> List<Text> {
  Index.of(past).find(query).map(id => past.districts[id].label.title())
}

test "every name, old or new, finds its district first" {
  past = example()
  for id, district in past.districts {
    matches = Index.of(past).find(district.label.name)
    expect matches.has(id) and past.districts[matches[0]].label.name == district.label.name
  }
}

test "case, accents and spaces are ignored" {
  expect found(example(), "  KONIGS ") == ["Königsau (107)"]
  expect found(history_of(["2010,1,Saint-Denis,5"]), "saint denis") == ["Saint-Denis (1)"]
}

test "the closest matches come first" {
  expect found(example(), "carrow")
    == ["Carrow (103)", "Carrow Vale (115)", "East Carrow (111)", "West Carrow (112)"]
}

test "of two districts with one name, the newer comes first" {
  expect found(history_of(["2010,1,Ash,5"], ["2015,rename,1,Ash,2,Ash"]), "ash")
    == ["Ash (2)", "Ash (1)"]
}

test "a code finds each district that has had it, and tells namesakes apart" {
  expect found(example(), "101") == ["Ashby (101)", "Newhaven (101)"]
  expect found(history_of(["2010,1,Ash,5", "2010,2,Ash,6"]), "ash 1") == ["Ash (1)"]
}

test "an empty query lists everything, and an unknown name nothing" {
  expect found(example(), "").size == example().districts.size
  expect found(example(), "atlantis").is_empty()
}

// Parts of names, with how someone might type each. Some begin others, and some look like codes.
table Word | written: Str  | typed: Str {
  ash      | "Ash"         | "ASH"
  ashby    | "Ashby"       | "ashby"
  konig    | "König"       | "konig"
  koln     | "Ko\u{308}ln" | "KÖLN"
  strasse  | "Straße"      | "STRASSE"
  izmir    | "İzmir"       | "izmir"
  volos    | "Βόλος"       | "ΒΟΛΟΣ"
  kyoto    | "京都"        | "京都"
  aquila   | "L’Aquila"    | "l'aquila"
  saint    | "St.,"        | "st.,"
  one      | "1"           | "1"
  twelve   | "12"          | "12"
}

type Name = List<Word> where 1 <= it.size <= 3

test "each name in a line of renamings finds its district, however it's typed" (
  first: Name,
  later: List<Name>,
) {
  names = [first] + later.first_items(12)
  cells = List.filled_by(names.size, at => {
    "{at + 1},\" {names[at].map(word => word.written).join("\u{a0} ")}\""
  })

  renamings = List.filled_by(names.size - 1, at => "{2001 + at},rename,{cells[at]},{cells[at + 1]}")
  past = history_of(["2000,{cells[0]},5"], renamings.map(row => row[..]))
  index = Index.of(past)
  for at, name in names {
    matches = index.find(" {name.map(word => word.typed).join("  ")} ")
    codes = matches.map(id => past.districts[id].label.code.to_int() else panic("it's a number"))
    place = codes.find(at + 1) else panic("it wasn't found")
    expect Set.of(matches).size == matches.size

    // Only a namesake, or a district with the name as its code, comes before it.
    expect codes[..place].all(code => names[code - 1] == name or name[0].typed == "{code}")
    expect index.find("{at + 1}").has(matches[place])
  }
}
