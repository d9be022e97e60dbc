import ./areas { Period }
import ./samples { example, history_of }

const period = Period { earlier: 2010, later: 2020 }

// Each row's code, name and area.
fn listed(past: History, year: Year) -> List<Text> {
  rows(past, Report.of(past, period), year).map(row => {
    "{row.code},{past.districts[row.district].label.name},{row.area}"
  })
}

test "a district that came and went between the years is on neither map" {
  past = example()
  expect past.districts.any(district => district.label.name == "West Carrow")
  expect not listed(past, each(2010, 2020)).any(row => row.contains("West Carrow"))
}

test "an area's rows go by the exact text of their codes" {
  past = history_of(
    ["2010,a,A,1", "2010,9,B,1", "2010,B,C,1", "2010,10,D,1"],
    ["2015,merger,a,A,5,E", "2015,merger,9,B,5,E", "2015,merger,B,C,5,E", "2015,merger,10,D,5,E"],
  )
  expect listed(past, 2010) == ["10,D,0", "9,B,0", "B,C,0", "a,A,0"]
  expect listed(past, 2020) == ["5,E,0"]
}

test "a code that two areas share goes to the one with the year's row, even a blank one" {
  past = history_of(["2010,1,A,{each("5", "")}", "2020,1,Z,99"])
  expect listed(past, 2010) == ["1,A,0", ",Z,1"]
  expect listed(past, 2020) == [",A,0", "1,Z,1"]
}

test "it goes to neither if neither has a row" {
  past = history_of(["2000,1,A,5", "2010,2,B,6", "2020,1,Z,99"])
  expect listed(past, 2010) == [",A,0", "2,B,1", ",Z,2"]
}

test "districts that share a code within one area both keep it" {
  past = history_of(
    [each("2010,1,Elm,5", "2010,1,Ash,5", "2000,1,Elm,5"), "2020,3,Oak,9"],
    ["2015,merger,1,Elm,3,Oak", "2015,merger,1,Ash,3,Oak"],
  )
  expect listed(past, 2010) == ["1,Ash,0", "1,Elm,0"]
}

test "a blank code is first in its area" {
  past = history_of(
    ["2010,1,Ash,5", "2010,2,Yew,6", "2020,3,Oak,9"],
    ["2015,merger,1,Ash,3,Oak", "2015,merger,2,Elm,3,Oak"],
  )
  expect listed(past, 2010) == [",Elm,0", "1,Ash,0", "2,Yew,1"]
}
