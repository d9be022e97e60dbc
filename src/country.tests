// A model that has real ground, for the tests.
//
// A country of plots goes through random changes, and writes the two files as it does. The program
// never sees the plots. Codes and names are reused as soon as they're free.
import ./history { History }
import ./samples { history_of }
import ./sheet { Year }

// `is_brief` leaves out the row from a district to itself, as real lists do.
pub type Step =
  | merge(first: u8, second: u8, name: u8)
  | absorb(keeper: u8, other: u8, is_brief: Bool)
  | split(whole: u8, cut: u8, name: u8)
  | break_away(whole: u8, cut: u8, is_brief: Bool)
  | transfer(giver: u8, taker: u8, cut: u8)
  | rename(district: u8, name: u8)
  | count

// `may_hold` has, for each count so far, the plots that the district could hold for all that a
// reader of the files can tell, who knows only that count's map.
pub data Place { code: Int, name: Text, plots: List<Int>, may_hold: List<Set<Int>> = [] }

pub fn Place.cells(self) -> Text { "{@code},{@name}" }

// The map at a count.
pub data Census { year: Year, places: List<Place> }

pub data Country {
  places: List<Place>,
  year: Year = 1900,
  day: Int = 1,
  censuses: List<Census> = [],
  figure_rows: List<Text> = [],
  change_rows: List<Text> = [],
}

// Begins with a count of equal districts, which all have one name.
pub fn Country.new(district_count: Int, plots_each: Int) -> Country {
  places = List.filled_by(district_count, at => Place {
    code: at + 1,
    name: "Ash",
    plots: List.filled_by(plots_each, plot => at * plots_each + plot),
  })

  var country = Country { places }
  country.take_count()
  country
}

// Reads the two files. The order of their rows mustn't matter.
pub fn Country.history(self) -> History {
  history_of(
    @figure_rows.reversed().map(row => row[..]),
    @change_rows.reversed().map(row => row[..]),
  )
}

// Each plot has a bit of its own, so two totals are equal only if they're of the same plots.
pub fn people(plots: [Int], year: Int) -> Int { plots.sum(plot => (1 << plot) * year) }

pub fn Country.take_count(edit self) {
  for edit place in @places {
    place.may_hold.push(Set.of(place.plots))
    @figure_rows.push("{@year},{place.cells()},{people(place.plots, @year)}")
  }

  @censuses.push(Census { year: @year, places: @places })
  (@year, @day) = (@year + 1, 1)
}

fn Country.pick(edit self, choice: u8) -> Place { @places.remove(Int(choice) % @places.size) }

fn Country.new_place(self, name: u8, plots: [Int]) -> Place {
  var code = 1
  while @places.any(place => place.code == code) { code += 1 }
  Place { code, name: ["Ash", "Birch", "Cedar"][name % 3], plots }
}

// Adds a district, whose ground came from `sources`.
fn Country.found(
  edit self,
  take place: Place,
  kind: Str,
  sources: [Place],
  is_brief: Bool = false,
) {
  place.may_hold = List.filled(@censuses.size, Set<Int>())
  for source in sources {
    for census, plots in source.may_hold { place.may_hold[census].add_all(plots) }
    if not (is_brief and source.cells() == place.cells()) {
      date = "{@year}-{(1 + @day / 28).zero_pad(2)}-{(1 + @day % 28).zero_pad(2)}"
      @change_rows.push("{date},{kind},{source.cells()},{place.cells()}")
    }
  }

  @places.push(place)
}

fn Country.can_cut(self, choice: u8) -> Bool { @places[Int(choice) % @places.size].plots.size > 1 }

fn cut_in_two(place: Place, cut: u8) -> (List<Int>, List<Int>) {
  at = 1 + Int(cut) % (place.plots.size - 1)
  (copy place.plots[..at], copy place.plots[at..])
}

pub fn Country.take_step(edit self, step: Step) {
  @day += 1
  has_several = @places.size > 1
  match step {
    :merge(first, second, name) if has_several => {
      (a, b) = (@pick(first), @pick(second))
      @found(@new_place(name, a.plots + b.plots), "merger", [a, b])
    }
    :absorb(keeper, other, is_brief) if has_several => {
      (a, b) = (@pick(keeper), @pick(other))
      @found(Place { ..a, plots: a.plots + b.plots }, "merger", [a, b], is_brief)
    }
    :split(whole, cut, name) if @can_cut(whole) => {
      source = @pick(whole)
      (left, right) = cut_in_two(source, cut)
      @found(@new_place(name, left), "split", [source])
      @found(@new_place(cut, right), "split", [source])
    }
    :break_away(whole, cut, is_brief) if @can_cut(whole) => {
      source = @pick(whole)
      (kept, lost) = cut_in_two(source, cut)
      @found(Place { ..source, plots: kept }, "split", [source], is_brief)
      @found(@new_place(cut, lost), "split", [source])
    }
    :transfer(giver, taker, cut) if has_several and @can_cut(giver) => {
      (a, b) = (@pick(giver), @pick(taker))
      (kept, lost) = cut_in_two(a, cut)
      @found(Place { ..a, plots: kept }, "split", [a], is_brief: true)
      @found(Place { ..b, plots: b.plots + lost }, "split", [a, b], is_brief: true)
    }
    :rename(district, name) => {
      source = @pick(district)
      @found(@new_place(name, source.plots), "rename", [source])
    }
    :count => @take_count()
    else => {}
  }
}
