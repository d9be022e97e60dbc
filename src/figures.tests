import unicode
import ./samples

const headings = samples.figures_file([], "population")

fn refusal(text: Str, heading: Str? = none) -> Text {
  samples.refusal_of(() => { _ = parse(text, heading).check() })
}

test "a row has a year, a district and a count, which may be blank" {
  figures = parse("{headings}2010,007,Ashby,120\n2020,007,Ashby,\n")
  ashby = Label { code: "007", name: "Ashby" }
  expect figures.measure == "population"
  expect figures.rows == [
    Figure { line: 2, year: 2010, district: ashby, count: 120 },
    Figure { line: 3, year: 2020, district: ashby, count: none },
  ]
}

test "a spreadsheet's export is read as it is" {
  figures = parse("\u{feff}Name; Code ;People;Year;\r\n\"Ash,\n by \";1;5;2010;\r\n;;;;\r\n")
  expect figures.measure == "people"
  expect figures.rows.map(row => row.district.title()) == ["Ash, by (1)"]
}

test "one of several columns of figures has to be chosen" {
  text = "year,code,name,people,homes\n2010,1,Ashby,5,2\n"
  expect parse(text, "Homes").rows[0].count == 2
  expect refusal(text) == "1: choose the column of figures with --column, from: people, homes"
  expect refusal(text, "year") == refusal(text)
}

// Tidying or lowering a heading changes many of these, and some differ only in case.
const pieces: [Str; 12] = ["İ", "i", "I", "ı", "Σ", "σ", "ς", "ẞ", " ", "\u{a0}", "\n", "\t"]

test "any heading that's given as the file has it chooses its own column, unless it's repeated" (
  drawn: [List<u8>; 3],
) {
  given = drawn.map(choices => "x{choices.first_items(3).map(at => pieces[at % 12]).join("")}")
  text = "year,code,name,\"{given.join("\",\"")}\"\n2010,1,Ashby,0,1,2"
  printed = given.map(heading => unicode.lower(unicode.words(heading).join(" ")))
  for at, heading in given {
    if Set.of(printed).size < 3 {
      expect refusal(text, heading).starts_with("1: ")
    } else {
      chosen = parse(text, heading)
      expect chosen.rows[0].count == at and chosen.measure == printed[at]
    }
  }
}

test "a heading isn't taken for another that differs only in case" {
  text = "year,code,name,il,İl,ας,ασ\n2010,1,Ashby,0,1,2,3"
  for at, heading in ["il", "İl", "ας", "ασ"] { expect parse(text, heading).rows[0].count == at }
}

test "a heading can be given in a case that doesn't lower to its own" {
  text = "year,code,name,il,ασ\n2010,1,Ashby,0,1"
  for at, heading in ["İL", "ΑΣ"] { expect parse(text, heading).rows[0].count == at }
}

test "only digits make a count" {
  cell = each("-1", "1.5", "1,234", "n/a", "9223372036854775808")
  expect refusal("{headings}2010,1,Ashby,\"{cell}\"").starts_with("2: \"{cell}\" isn't a count")
}

test "a mistake is reported with its line" {
  expect refusal("") == "1: there's no column headed year"
  expect refusal(headings) == "1: there are no figures"
  expect refusal("year,code,name\n") == "1: there's no column of figures beside year, code and name"
  expect refusal("{headings}20100,1,Ashby,5") == "2: \"20100\" isn't a year"
  expect refusal("{headings}2010,,Ashby,5") == "2: a district needs both a code and a name"
  expect refusal("{headings}2010,1,A\x1b,5") == "2: a code or a name has a control character in it"
  expect refusal("{headings}\n2010,1,\"Ashby,5") == "3: a quote isn't closed"
  expect refusal("{headings}2010,1,Ashby,5\n2010,1,Brook,6")
    == "3: code 1 already has a row for 2010, on line 2"
  expect refusal("{headings}2010,1,Ashby,9223372036854775807\n2010,2,Brook,1")
    == "3: the total for 2010 is too large to count"
}

test "a code can't have the mark that joins codes in the printout, though a name can" {
  expect refusal("{headings}2010,1|2,Ashby,5")
    == "2: code 1|2 has a | in it, which joins an area's codes in the CSV"
  expect refusal("{headings}2010,1,Bolzano|Bozen,5") == "accepted"
}

test "the heading of the figures can't have a control character, since it's printed" {
  expect refusal("year,code,name,people\x1b[2J\n2010,1,Ashby,5")
    == "1: the heading of the figures has a control character in it"
}

test "any text is read or refused" (text: Text) { _ = refusal(headings + text) }
