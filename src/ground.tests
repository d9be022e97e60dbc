// Checks everything from the files to the totals against a model that has real ground.
import ./areas { Period }
import ./comparison
import ./country { Census, Country, Gap, Reform, Step, people }
import ./history { History, Id }

// The plots of each smallest area: sets that overlap are joined until none do.
fn smallest_areas(later: Census, earlier_census: Int) -> List<List<Int>> {
  var joined = List<Set<Int>>()
  for place in later.places {
    var plots = copy place.may_hold[earlier_census]
    for other in joined.filter(each => each.has_any(plots)) { plots.add_all(other) }
    joined.retain(each => not each.has_any(plots))
    joined.push(plots)
  }

  joined.map(plots => plots.keys().sorted()).sorted()
}

fn plots_of(districts: [Id], past: History, census: Census) -> List<Int> {
  districts
    .flat_map(id => {
      label = past.districts[id].label
      place = census.places.first_where(each => each.cells() == "{label.code},{label.name}")
        else panic("{label.title()} wasn't there in {census.year}")
      copy place.plots
    })
    .sorted()
}

fn total_of(plots: [Int], census: Census) -> Int? {
  if plots.any(plot => census.uncounted.has(plot)) { none } else { people(plots, census.year) }
}

fn check_areas(model: Country) {
  past = model.history()
  for index, earlier in model.censuses {
    for later in model.censuses[index + 1..] {
      var found = List<List<Int>>()
      for area in comparison.compare(past, Period { earlier: earlier.year, later: later.year }) {
        plots = plots_of(area.before.districts, past, earlier)
        expect plots_of(area.after.districts, past, later) == plots
        expect area.before.total == total_of(plots, earlier)
        expect area.after.total == total_of(plots, later)
        found.push(plots)
      }

      expect found.sorted() == smallest_areas(later, index)
    }
  }
}

test "areas are the smallest that cover the same ground" (steps: List<Step>) {
  var model = Country.new(6, plots_each: 2)
  for step in steps.first_items(25) { model.take_step(step) }
  model.take_count()
  check_areas(model)
}

test "so they are when many changes share a date, and figures are missing" (
  first_gaps: List<Gap>,
  years: List<(List<Reform>, List<Gap>)>,
) {
  var model = Country.new(10, plots_each: 3, first_gaps.first_items(2))
  for (reforms, gaps) in years.first_items(4) {
    for reform in reforms.first_items(2) { model.enact(reform) }
    model.take_count(gaps.first_items(2))
  }

  model.take_count()
  check_areas(model)
}
