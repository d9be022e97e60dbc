import ./samples { decade, history_of }

test "areas are in the chosen order, with those that can't be compared last" {
  before = [
    "2010,1,Big,1000", "2010,2,Ätna,50", "2010,3,Empty,0", "2010,4,Small,10", "2010,5,Absent,",
  ]
  after = [
    "2020,1,Big,1100", "2020,2,Ätna,40", "2020,3,Empty,7", "2020,4,Small,20", "2020,5,Absent,9",
  ]
  (order, expected) = each(
    (Order.name, "Ätna Big Empty Small Absent"),
    (Order.percent, "Small Big Ätna Empty Absent"),
    (Order.change, "Big Small Empty Ätna Absent"),
  )
  report = Report.of(history_of(before[..] + after), decade, order)
  expect report.areas.map(area => area.name[..]).join(" ") == expected
  expect report.overall == Totals { before: 1060, after: 1167 } and report.incomplete_count == 1
}
