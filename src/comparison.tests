import ./changes
import ./samples { decade, history_of }

fn summary(compared: [Area]) -> List<(Text, Count?, Count?)> {
  compared.map(area => (area.name, area.before.total, area.after.total))
}

test "an area's totals are the sums of its districts' figures" {
  past = history_of(
    ["2010,1,A,10", "2010,2,B,20", "2010,3,C,7", "2020,4,M,33", "2020,6,T,1", "2020,5,S,4"],
    ["2015,merger,1,A,4,M", "2015,merger,2,B,4,M", "2015,split,3,C,6,T", "2015,split,3,C,5,S"],
  )
  expect summary(compare(past, decade)) == [("M", 30, 33), ("S + T", 7, 5)]
  expect overall(compare(past, decade)) == Totals { before: 37, after: 38 }
}

test "one missing figure leaves an area without a total, and out of the overall totals" {
  rows = ["2010,1,A,10", "2010,3,C,7", "2020,4,M,33", "2020,3,C,8", each("2010,2,B,", "")]
  compared = compare(history_of(rows, ["2015,merger,1,A,4,M", "2015,merger,2,B,4,M"]), decade)
  expect summary(compared) == [("M", none, 33), ("C", 7, 8)]
  expect overall(compared) == Totals { before: 7, after: 8 }
}

test "two districts that only share a code aren't compared" {
  compared = compare(history_of(["2010,1,A,10", "2020,1,Z,99"]), decade)
  expect summary(compared) == [("A", 10, none), ("Z", none, 99)]
}

test "ground from a district that has no figure spoils the comparison, even under a known code" {
  past = history_of(
    ["2010,1,A,10", "2010,2,B,20", "2020,2,B,35", "2020,3,C,50"],
    ["2012,merger,1,A,2,B", "2015,rename,1,Z,3,C"],
  )
  expect summary(compare(past, decade)) == [("B", 30, 35), ("C", none, 50)]
}

test "a district that gains ground before it's named is new, unless it has a blank earlier row" {
  (earlier_row, before) = each(("", some(Count(30))), ("2010,3,C,", none))
  kind = each("split", "merger")
  past = history_of(
    ["2010,1,A,10", "2010,2,B,20", "2020,3,C,500", earlier_row],
    ["2015,{kind},1,A,3,C", "2015,{kind},2,B,3,C"],
  )
  expect compare(past, decade).map(area => area.before.total) == [before]
}

test "a district that's founded and then loses a part needs two dates" {
  (date, before) = each(("2015-07-01", some(Count(30))), ("2015", none))
  past = history_of(
    ["2010,1,A,10", "2010,2,B,20", "2020,3,M,25", "2020,4,S,8"],
    ["2015,merger,1,A,3,M", "2015,merger,2,B,3,M", "{date},split,3,M,4,S"],
  )
  expect summary(compare(past, decade)) == [("M + S", before, 33)]
}

test "a percentage is rounded away from zero, and there's none from zero" {
  expect Totals { before: 2000, after: 2003 }.per_mille() == 2
  expect Totals { before: 2000, after: 1995 }.per_mille() == -3
  expect Totals { before: 0, after: 5 }.per_mille() is none
  expect Totals { before: 1, after: Int.max_value() }.per_mille() == 9223372036854775806000
}

type Small = Int where 0 <= it <= 3

// A label from a pool so small that rows often contradict each other.
fn label(number: Small, is_renamed: Bool) -> Text {
  "{number},{if is_renamed { "New" } else { "Old" }}"
}

test "careless files are refused, or else each figure is in one area" (
  counted: List<(Bool, Small, Bool)>,
  changed: List<(Small, changes.Kind, Small, Bool, Small, Bool)>,
) {
  rows = counted.first_items(4)
  figure_rows = rows.map(
    ((is_later, code, name)) => "{if is_later { 2020 } else { 2010 }},{label(code, name)},1"
  )
  change_rows = changed.first_items(4)
    .map(((step, kind, old_code, old_name, new_code, new_name)) => {
      "{2010 + 5 * step},{kind.name},{label(old_code, old_name)},{label(new_code, new_name)}"
    })

  past = history_of(figure_rows.map(row => row[..]), change_rows.map(row => row[..])) catch _ {
    return
  }

  compared = compare(past, decade)
  before = compared.flat_map(area => copy area.before.districts)
  after = compared.flat_map(area => copy area.after.districts)
  expect before.count(id => past.districts[id].counts.has(2010)) == rows.count(row => not row.0)
  expect after.count(id => past.districts[id].counts.has(2020)) == rows.count(row => row.0)
}
