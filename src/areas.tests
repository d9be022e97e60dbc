import ./samples { decade, history_of }

// Describes each area by its members' names.
fn names(past: History, period: Period = decade) -> List<Text> {
  group(past, period).map(area => area.map(id => copy past.districts[id].label.name).join(" "))
}

const counted = ["2010,1,A,", "2010,2,B,", "2010,3,C,"]

test "districts that haven't changed are areas by themselves" {
  expect names(history_of(counted)) == ["A", "B", "C"]
}

test "a merger, a split and a renaming in one year make separate areas" {
  rows = ["2015,merger,1,A,4,M", "2015,merger,2,B,4,M", "2015,split,3,C,5,S", "2015,split,3,C,6,T"]
  expect names(history_of(counted + ["2010,7,D,"], rows + ["2015,rename,7,D,7,R"]))
    == ["A B M", "C S T", "D R"]
}

test "a district that's in neither year still ties its neighbors together" {
  rows = ["2012,split,1,A,4,X", "2012,split,1,A,5,Y", "2014,merger,5,Y,6,Z", "2014,merger,2,B,6,Z"]
  expect names(history_of(counted, rows)) == ["A B X Y Z", "C"]
}

test "a split doesn't undo a merger" {
  rows = ["2012,merger,1,A,4,M", "2012,merger,2,B,4,M", "2014,split,4,M,1,A", "2014,split,4,M,2,B"]
  expect names(history_of(counted, rows)) == ["A B M A B", "C"]
}

test "only the changes after the earlier year and up to the later one count" {
  past = history_of(counted, ["2015,merger,1,A,4,M", "2015,merger,2,B,4,M"])
  expect names(past, Period { earlier: 2010, later: 2014 }) == ["A", "B", "C"]
  expect names(past, Period { earlier: 2014, later: 2015 }) == ["A B M", "C"]
  expect names(past, Period { earlier: 2015, later: 2016 }) == ["C", "M"]
}

test "a reused code ties nothing together" {
  rows = ["2012,merger,1,A,2,B", "2014,split,3,C,1,A"]
  expect names(history_of(counted, rows)) == ["A B B", "C A C"]
}
