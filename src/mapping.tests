import csv
import ./muddle { Muddle }
import ./printout
import ./samples { decade, example, history_of }

// Each row's code, name and area.
fn listed(past: History, year: Year) -> List<Text> {
  rows(past, Report.of(past, decade), year).map(row => {
    "{row.code},{past.districts[row.district].label.name},{row.area}"
  })
}

test "a district that came and went between the years is on neither map" {
  past = example()
  expect past.districts.any(district => district.label.name == "West Carrow")
  expect not listed(past, each(2010, 2020)).any(row => row.contains("West Carrow"))
}

test "an area's rows go by the exact text of their codes" {
  past = history_of(
    ["2010,a,A,1", "2010,9,B,1", "2010,B,C,1", "2010,10,D,1"],
    ["2015,merger,a,A,5,E", "2015,merger,9,B,5,E", "2015,merger,B,C,5,E", "2015,merger,10,D,5,E"],
  )
  expect listed(past, 2010) == ["10,D,0", "9,B,0", "B,C,0", "a,A,0"]
  expect listed(past, 2020) == ["5,E,0"]
}

test "a code that two areas share goes to the one with the year's row, even a blank one" {
  past = history_of(["2010,1,A,{each("5", "")}", "2020,1,Z,99"])
  expect listed(past, 2010) == ["1,A,0", ",Z,1"]
  expect listed(past, 2020) == [",A,0", "1,Z,1"]
}

test "a code that two areas share goes to neither if neither has a row" {
  past = history_of(["2000,1,A,5", "2010,2,B,6", "2020,1,Z,99"])
  expect listed(past, 2010) == [",A,0", "2,B,1", ",Z,2"]
}

test "districts that share a code within one area both keep it" {
  past = history_of(
    [each("2010,1,Elm,5", "2010,1,Ash,5", "2000,1,Elm,5"), "2020,3,Oak,9"],
    ["2015,merger,1,Elm,3,Oak", "2015,merger,1,Ash,3,Oak"],
  )
  expect listed(past, 2010) == ["1,Ash,0", "1,Elm,0"]
}

test "a blank code is first in its area" {
  past = history_of(
    ["2010,1,Ash,5", "2010,2,Yew,6", "2020,3,Oak,9"],
    ["2015,merger,1,Ash,3,Oak", "2015,merger,2,Elm,3,Oak"],
  )
  expect listed(past, 2010) == [",Elm,0", "1,Ash,0", "2,Yew,1"]
}

// A slow model of the printed map's rows, which takes its numbers from the printed comparison.
fn model_rows(past: History, shown: Report, year: Year) -> List<List<Text>> {
  compared = csv.rows(printout.to_csv(past, shown), ',')[1..].map(row => copy row[3..])
  var expected = List<List<Text>>()
  for at, area in shown.areas {
    var cells = List<List<Text>>()
    for id in area.members.filter(each => past.districts[each].exists_in(year)) {
      label = past.districts[id].label
      sharers = List.filled_by(past.districts.size, other => other).filter(other => {
        past.districts[other].exists_in(year) and past.districts[other].label.code == label.code
      })

      keeps_code = sharers.all(other => area.members.has(other))
        or sharers.any(
          other => area.members.has(other) and past.districts[other].listed_in.has(year)
        )
      start: List<Text> = [if keeps_code { label.code } else { "" }, label.name, "{at + 1}"]
      cells.push(start + compared[at])
    }

    expected.append(cells.sorted())
  }

  expected
}

test "the printed map is the slow model's" (files: Muddle) {
  (past, year) = (files.history(), each(2010, 2020))
  shown = Report.of(past, decade)
  printed = csv.rows(printout.map_to_csv(past, shown, year), ',')
  expect printed[1..] == model_rows(past, shown, year)
  expect printed.size - 1 == past.districts.count(district => district.exists_in(year))
}

test "a shape is joined to one area at most, and to the one that the comparison gives it" (
  files: Muddle,
) {
  (past, (year, column)) = (files.history(), each((2010, 1), (2020, 2)))
  shown = Report.of(past, decade)
  var joined = Map<Text, Text>()
  for row in csv.rows(printout.map_to_csv(past, shown, year), ',')[1..] {
    if not row[0].is_empty() { expect joined.get_or_insert(row[0], row[2]) == row[2] }
  }

  for figure in past.figures.filter(row => row.year == year) {
    expect joined.has(figure.district.code)
  }

  for at, row in csv.rows(printout.to_csv(past, shown), ',')[1..] {
    for code in row[column].split('|').filter(each => not each.is_empty()) {
      expect joined[code] == "{at + 1}"
    }
  }
}
