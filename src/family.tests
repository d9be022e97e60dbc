import ./samples { example, history_of, id_of }

fn drawing(past: History, name: Str) -> List<Text> {
  Tree.of(past, id_of(past, name)).rows.map(row => {
    "{row.branch}{past.districts[row.id].label.name}{if row.has_more { " …" } else { "" }}"
  })
}

fn unrelated(past: History, name: Str) -> List<Text> {
  unrelated_with_same_code(past, id_of(past, name)).map(id => copy past.districts[id].label.name)
}

test "predecessors are above a district, and successors below" {
  expect drawing(example(), "Northmoor")
    == ["┌─ Ashby", "├─ Brookfield", "Northmoor", "└─ Moorside"]
  expect drawing(example(), "Carrow")
    == ["Carrow", "├─ East Carrow", "└─ West Carrow", "   └─ Carrow Vale"]
  expect drawing(example(), "Carrow Vale")
    == ["   ┌─ Carrow", "┌─ West Carrow", "├─ Elmstead", "Carrow Vale"]
  expect drawing(example(), "Ivy Cross") == ["Ivy Cross"]
}

test "every link is in the trees of both its ends" {
  past = example()
  for link in past.links {
    expect Tree.of(past, link.from).rows.any(row => row.id == link.to and row.link == link)
    expect Tree.of(past, link.to).rows.any(row => row.id == link.from and row.link == link)
  }
}

test "a branch that two paths lead to is drawn once" {
  past = history_of(
    ["2000,1,A,5"],
    [
      "2001,split,1,A,2,B",
      "2001,split,1,A,3,C",
      "2002,merger,2,B,4,D",
      "2002,merger,3,C,4,D",
      "2003,rename,4,D,4,E",
    ],
  )
  expect drawing(past, "A") == ["A", "├─ B", "│  └─ D", "│     └─ E", "└─ C", "   └─ D …"]
}

test "a long line is marked where it's cut off, and goes on in that district's own tree" {
  renamings = List.filled_by(10, n => "{2001 + n},rename,1,N{n},1,N{n + 1}")
  past = history_of(["2000,1,N0,5"], renamings.map(row => row[..]))
  expect drawing(past, "N0").last() == "{" ".repeat(21)}└─ N8 …"
  expect drawing(past, "N8").last() == "   └─ N10"
}

test "a branch is drawn on the shortest path to it, so that a long one doesn't cut it off" {
  renamings = List.filled_by(5, n => "{2002 + n},rename,1,N{n},1,N{n + 1}")
  others = [
    "2001,split,9,A,1,N0",
    "2001,split,9,A,2,B",
    "2010,merger,1,N5,3,M",
    "2010,merger,2,B,3,M",
    "2011,rename,3,M,3,Y",
    "2012,rename,3,Y,3,Z",
  ]
  past = history_of(["2000,9,A,5"], renamings.map(row => row[..]) + others)
  expect drawing(past, "A")[7..]
    == ["│{" ".repeat(17)}└─ M …", "└─ B", "   └─ M", "      └─ Y", "         └─ Z"]
}

test "a reused code isn't in the tree, and is named as unrelated" {
  expect drawing(example(), "Newhaven") == ["┌─ Hartwell", "Newhaven"]
  expect unrelated(example(), "Newhaven") == ["Ashby"]
    and unrelated(example(), "Ashby") == ["Newhaven"]
  expect unrelated(example(), "Königsau").is_empty()
    and unrelated(example(), "Kingsmead").is_empty()
}
