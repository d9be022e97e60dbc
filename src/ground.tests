// Checks everything from the files to the printout against a model that has real ground.
import csv
import ./areas { Period }
import ./comparison
import ./country { Census, Country, Gap, Reform, Step, people }
import ./history { History, Id }
import ./printout
import ./report { Order, Report }

// The plots of each smallest area: sets that overlap are joined until none do.
fn smallest_areas(later: Census, earlier_census: Int) -> List<List<Int>> {
  var joined = List<Set<Int>>()
  for place in later.places {
    var plots = copy place.may_hold[earlier_census]
    for other in joined.filter(each => each.has_any(plots)) { plots.add_all(other) }
    joined.retain(each => not each.has_any(plots))
    joined.push(plots)
  }

  joined.map(plots => plots.keys().sorted()).sorted()
}

fn plots_of(districts: [Id], past: History, census: Census) -> List<Int> {
  districts
    .flat_map(id => {
      label = past.districts[id].label
      place = census.places.first_where(each => each.cells() == "{label.code},{label.name}")
        else panic("{label.title()} wasn't there in {census.year}")
      copy place.plots
    })
    .sorted()
}

fn total_of(plots: [Int], census: Census) -> Int? {
  if plots.any(plot => census.uncounted.has(plot)) { none } else { people(plots, census.year) }
}

// The plots that a map would shade for a cell of the printout, such as "3|12".
fn plots_drawn(codes: Str, census: Census) -> List<Int> {
  codes.split('|')
    .list()
    .flat_map(code => {
      place = census.places.first_where(each => "{each.code}" == code)
        else panic("{code} wasn't a code in {census.year}")
      copy place.plots
    })
    .sorted()
}

fn cell(number: Int?) -> Text { number.map(known => "{known}") else "" }

// `expected` has each area's plots.
fn check_report(
  past: History,
  earlier: Census,
  later: Census,
  order: Order,
  expected: [List<Int>],
) {
  shown = Report.of(past, Period { earlier: earlier.year, later: later.year }, order)
  var found = List<List<Int>>(), compared = List<Int>(), incomplete_count = 0
  for row in csv.rows(printout.to_csv(past, shown), ',')[1..] {
    plots = plots_drawn(row[1], earlier)
    (before, after) = (total_of(plots, earlier), total_of(plots, later))
    expect plots_drawn(row[2], later) == plots and row[3] == cell(before) and row[4] == cell(after)
    if before is some(from) and after is some(to) {
      expect row[5] == "{to - from}"
      compared.extend(plots)
    } else {
      expect row[5].is_empty() and row[6].is_empty()
      incomplete_count += 1
    }

    found.push(plots)
  }

  expect found.sorted() == expected and shown.incomplete_count == incomplete_count
  expect shown.overall.before == people(compared, earlier.year)
  expect shown.overall.after == people(compared, later.year)
}

// Merging a map's shapes by their area has to give that area's ground, in either year.
fn check_maps(past: History, earlier: Census, later: Census) {
  shown = Report.of(past, Period { earlier: earlier.year, later: later.year })
  compared =
    csv.rows(printout.to_csv(past, shown), ',')[1..].map(row => plots_drawn(row[1], earlier))
  for census in [earlier, later] {
    rows = csv.rows(printout.map_to_csv(past, shown, census.year), ',')
    expect rows[1..].map(row => "{row[0]},{row[1]}").sorted()
      == census.places.map(place => place.cells()).sorted()
    for at, plots in compared {
      shapes = rows[1..].filter(row => row[2] == "{at + 1}")
      expect shapes.flat_map(row => plots_drawn(row[0], census)).sorted() == plots
      for row in shapes {
        expect row[3] == cell(total_of(plots, earlier)) and row[4] == cell(total_of(plots, later))
      }
    }
  }
}

fn check_areas(model: Country) {
  past = model.history()
  for index, earlier in model.censuses {
    for later in model.censuses[index + 1..] {
      var found = List<List<Int>>()
      for area in comparison.compare(past, Period { earlier: earlier.year, later: later.year }) {
        plots = plots_of(area.before.districts, past, earlier)
        expect plots_of(area.after.districts, past, later) == plots
        expect area.before.total == total_of(plots, earlier)
        expect area.after.total == total_of(plots, later)
        found.push(plots)
      }

      expected = smallest_areas(later, index)
      expect found.sorted() == expected
      check_report(past, earlier, later, Order.all[later.year % Order.all.size], expected)
      check_maps(past, earlier, later)
    }
  }
}

test "areas are the smallest that cover the same ground" (steps: List<Step>) {
  var model = Country.new(6, plots_each: 2)
  for step in steps.first_items(25) { model.take_step(step) }
  model.take_count()
  check_areas(model)
}

test "areas are the smallest even when many changes share a date, and figures are missing" (
  first_gaps: List<Gap>,
  years: List<(List<Reform>, List<Gap>)>,
) {
  var model = Country.new(10, plots_each: 3, first_gaps.first_items(2))
  for (reforms, gaps) in years.first_items(4) {
    for reform in reforms.first_items(2) { model.enact(reform) }
    model.take_count(gaps.first_items(2))
  }

  model.take_count()
  check_areas(model)
}
