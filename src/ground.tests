// Checks everything from the files to the totals against a model that has real ground.
import ./areas { Period }
import ./comparison
import ./country { Census, Country, Step, people }
import ./history { History, Id }

// The plots of each smallest area: sets that overlap are joined until none do.
fn smallest_areas(later: Census, earlier_census: Int) -> List<List<Int>> {
  var joined = List<Set<Int>>()
  for place in later.places {
    var plots = copy place.may_hold[earlier_census]
    for other in joined.filter(each => each.has_any(plots)) { plots.add_all(other) }
    joined.retain(each => not each.has_any(plots))
    joined.push(plots)
  }

  joined.map(plots => plots.keys().sorted()).sorted()
}

fn plots_of(districts: [Id], past: History, census: Census) -> List<Int> {
  districts
    .flat_map(id => {
      label = past.districts[id].label
      place = census.places.first_where(each => each.cells() == "{label.code},{label.name}")
        else panic("{label.title()} wasn't there in {census.year}")
      copy place.plots
    })
    .sorted()
}

fn check_areas(model: Country) {
  past = model.history()
  for index, earlier in model.censuses {
    for later in model.censuses[index + 1..] {
      var found = List<List<Int>>()
      for area in comparison.compare(past, Period { earlier: earlier.year, later: later.year }) {
        plots = plots_of(area.before.districts, past, earlier)
        expect plots_of(area.after.districts, past, later) == plots
        expect area.before.total == people(plots, earlier.year)
        expect area.after.total == people(plots, later.year)
        found.push(plots)
      }

      expect found.sorted() == smallest_areas(later, index)
    }
  }
}

test "areas are the smallest that cover the same ground" (steps: List<Step>) {
  var model = Country.new(6, plots_each: 2)
  for step in steps.first_items(25) { model.take_step(step) }
  model.take_count()
  check_areas(model)
}
