// A model that has real ground, for the tests.
//
// A country of plots goes through random changes, and writes the two files as it does. The program
// never sees the plots. Codes and names are reused as soon as they're free.
import ./history { History }
import ./samples { history_of }
import ./sheet { Year }

// `is_brief` leaves out the row from a district to itself, as real lists do.
pub type Step =
  | merge(first: u8, second: u8, name: u8)
  | absorb(keeper: u8, other: u8, is_brief: Bool)
  | split(whole: u8, cut: u8, name: u8)
  | break_away(whole: u8, cut: u8, is_brief: Bool)
  | transfer(giver: u8, taker: u8, cut: u8)
  | rename(district: u8, name: u8)
  | renumber(first: u8, others: u8, is_cycle: Bool)
  | count

// Part of a reform. `taker` is a district that's already there, and `heir` is one of a few new
// ones, so that several moves often give ground to the same one.
pub type Move =
  | shift_border(plot: u8, taker: u8)
  | carve_out(plot: u8, heir: u8)
  | share_out(district: u8, first_taker: u8)
  | abolish(district: u8, heir: u8)

// Moves that all take effect on one date. `shuffle` chooses the new districts' codes and names.
pub data Reform { moves: List<Move>, shuffle: u8, is_brief: Bool }

const heir_count = 4
const names: [Str; 3] = ["Ash", "Birch", "Cedar"]

// `may_hold` has, for each count so far, the plots that the district could hold for all that a
// reader of the files can tell, who knows only that count's map. `life` is a position in
// `Country.lives`.
pub data Place {
  code: Int,
  name: Text,
  plots: List<Int>,
  may_hold: List<Set<Int>> = [],
  life: Size = 0,
}

// A district from one change to the next. `parents` are the lives that its ground came from.
pub data Life { code: Int, name: Text, parents: List<Size> = [] }

pub fn Place.cells(self) -> Text { "{@code},{@name}" }

// The map at a count. `uncounted` has the plots of the districts that were given no figure.
pub data Census { year: Year, places: List<Place>, uncounted: Set<Int> }

// A district, by its position, whose figure is blank or whose whole row is left out.
pub type Gap = blank(u8) | no_row(u8)

fn Gap.position(self, place_count: Int) -> Int {
  match self {
    :blank(choice) | :no_row(choice) => Int(choice) % place_count
  }
}

pub data Country {
  places: List<Place>,
  lives: List<Life>,
  year: Year = 1900,
  day: Int = 1,
  censuses: List<Census> = [],
  figure_rows: List<Text> = [],
  change_rows: List<Text> = [],
}

// Begins with a count of equal districts, which all have one name.
pub fn Country.new(district_count: Int, plots_each: Int, gaps: [Gap] = []) -> Country {
  places = List.filled_by(district_count, at => Place {
    code: at + 1,
    name: "Ash",
    plots: List.filled_by(plots_each, plot => at * plots_each + plot),
    life: at,
  })

  var country = Country {
    lives: places.map(place => Life { code: place.code, name: place.name }),
    places,
  }

  country.take_count(gaps)
  country
}

// Reads the two files. The order of their rows mustn't matter.
pub fn Country.history(self) -> History {
  history_of(
    @figure_rows.reversed().map(row => row[..]),
    @change_rows.reversed().map(row => row[..]),
  )
}

// Each plot has a bit of its own, so two totals are equal only if they're of the same plots.
pub fn people(plots: [Int], year: Int) -> Int { plots.sum(plot => (1 << plot) * year) }

pub fn Country.take_count(edit self, gaps: [Gap] = []) {
  var uncounted = Set<Int>()
  size = @places.size
  for at, edit place in @places {
    place.may_hold.push(Set.of(place.plots))
    gap = gaps.first_where(each => each.position(size) == at)
    if gap is not none { uncounted.extend(place.plots) }
    start = "{@year},{place.cells()},"
    match gap {
      none => @figure_rows.push("{start}{people(place.plots, @year)}")
      some(:blank(_)) => @figure_rows.push(start)

      // The files can't know of a district that they've never named.
      some(:no_row(_)) => if @censuses.is_empty() { @figure_rows.push(start) }
    }
  }

  @censuses.push(Census { year: @year, places: @places, uncounted })
  (@year, @day) = (@year + 1, 1)
}

fn Country.pick(edit self, choice: u8) -> Place { @places.remove(Int(choice) % @places.size) }

fn new_place(others: [Place], name: u8, plots: [Int]) -> Place {
  var code = 1
  while others.any(place => place.code == code) { code += 1 }
  Place { code, name: names[name % 3], plots }
}

// Adds a district, whose ground came from `sources`.
fn Country.found(
  edit self,
  take place: Place,
  kind: Str,
  sources: [Place],
  is_brief: Bool = false,
) {
  for source in sources {
    if not (is_brief and source.cells() == place.cells()) { @list_change(kind, source, place) }
  }

  @settle(place, sources)
}

fn Country.list_change(edit self, kind: Str, source: Place, place: Place) {
  date = "{@year}-{(1 + @day / 28).zero_pad(2)}-{(1 + @day % 28).zero_pad(2)}"
  @change_rows.push("{date},{kind},{source.cells()},{place.cells()}")
}

// Puts a district on the map, without writing anything in the files.
fn Country.settle(edit self, take place: Place, sources: [Place]) {
  place.may_hold = List.filled(@censuses.size, Set<Int>())
  for source in sources {
    for census, plots in source.may_hold { place.may_hold[census].add_all(plots) }
  }

  place.life = @lives.size
  @lives.push(Life { code: place.code, name: place.name, parents: sources.map(each => each.life) })
  @places.push(place)
}

fn Country.can_cut(self, choice: u8) -> Bool { @places[Int(choice) % @places.size].plots.size > 1 }

fn cut_in_two(place: Place, cut: u8) -> (List<Int>, List<Int>) {
  at = 1 + Int(cut) % (place.plots.size - 1)
  (copy place.plots[..at], copy place.plots[at..])
}

pub fn Country.take_step(edit self, step: Step) {
  @day += 1
  has_several = @places.size > 1
  match step {
    :merge(first, second, name) if has_several => {
      (a, b) = (@pick(first), @pick(second))
      @found(new_place(@places, name, a.plots + b.plots), "merger", [a, b])
    }
    :absorb(keeper, other, is_brief) if has_several => {
      (a, b) = (@pick(keeper), @pick(other))
      @found(Place { ..a, plots: a.plots + b.plots }, "merger", [a, b], is_brief)
    }
    :split(whole, cut, name) if @can_cut(whole) => {
      source = @pick(whole)
      (left, right) = cut_in_two(source, cut)
      @found(new_place(@places, name, left), "split", [source])
      @found(new_place(@places, cut, right), "split", [source])
    }
    :break_away(whole, cut, is_brief) if @can_cut(whole) => {
      source = @pick(whole)
      (kept, lost) = cut_in_two(source, cut)
      @found(Place { ..source, plots: kept }, "split", [source], is_brief)
      @found(new_place(@places, cut, lost), "split", [source])
    }
    :transfer(giver, taker, cut) if has_several and @can_cut(giver) => {
      (a, b) = (@pick(giver), @pick(taker))
      (kept, lost) = cut_in_two(a, cut)
      @found(Place { ..a, plots: kept }, "split", [a], is_brief: true)
      @found(Place { ..b, plots: b.plots + lost }, "split", [a, b], is_brief: true)
    }
    :rename(district, name) => {
      source = @pick(district)
      @found(new_place(@places, name, source.plots), "rename", [source])
    }
    :renumber(first, others, is_cycle) => {
      // On one date, each takes the next one's code. The last takes the first's, or a free one.
      free_code = new_place(@places, 0, []).code
      var sources = List<Place>()
      for _ in 0..=(Int(others) % @places.size) { sources.push(@pick(first)) }
      last_code = if is_cycle { sources[0].code } else { free_code }
      for at, source in sources {
        @found(Place { ..source, code: sources.get(at + 1)?.code else last_code }, "rename", [
          source,
        ])
      }
    }
    :count => @take_count()
    else => {}
  }
}

fn Place.overlaps(self, other: Place) -> Bool { @plots.any(plot => other.plots.has(plot)) }

// Returns each plot's owner after the moves: a position in `places`, or for an heir, one past them.
fn owners_after(places: [Place], moves: [Move]) -> List<Int> {
  var owners = List.filled(places.sum(place => place.plots.size), 0)
  for at, place in places {
    for plot in place.plots { owners[plot] = at }
  }

  (plot_count, place_count) = (owners.size, places.size)
  for move in moves {
    match move {
      :shift_border(plot, taker) => owners[Int(plot) % plot_count] = Int(taker) % place_count
      :carve_out(plot, heir) => owners[Int(plot) % plot_count] = place_count + heir % heir_count
      :share_out(district, first_taker) => {
        for at, plot in places[Int(district) % place_count].plots {
          owners[plot] = (at + first_taker) % place_count
        }
      }
      :abolish(district, heir) => for plot in places[Int(district) % place_count].plots {
        owners[plot] = place_count + heir % heir_count
      }
    }
  }

  owners
}

// Returns the map after a reform. A district lives on if it keeps any of its own ground, and the
// new ones take the codes of those that don't before they take any others.
fn redrawn(before: [Place], reform: Reform) -> List<Place> {
  owners = owners_after(before, reform.moves)
  var after = List<Place>(), unnamed = List<List<Int>>()
  for owner, plots in List.filled_by(owners.size, plot => plot).group_by(plot => owners[plot]) {
    if before.get(owner) is some(place) and place.plots.any(plot => plots.has(plot)) {
      after.push(Place { ..place, plots })
    } else {
      unnamed.push(plots)
    }
  }

  for plots in unnamed {
    freed = before.filter(former => not after.any(place => place.code == former.code))
    if freed.is_empty() {
      after.push(new_place(after, reform.shuffle, plots))
    } else {
      // With the same name too, it would be the same district.
      former = freed[Int(reform.shuffle) % freed.size]
      name = names.filter(each => each != former.name)[reform.shuffle / 4 % 2]
      after.push(Place { code: former.code, name, plots })
    }
  }

  after
}

// Redraws the map, and lists each old district that overlaps a new one.
pub fn Country.enact(edit self, reform: Reform) {
  @day += 1
  before = replace(edit @places, [])
  after = redrawn(before, reform)
  for place in after {
    sources = before.filter(source => source.overlaps(place))
    if sources is [only] and only.cells() == place.cells() and only.plots.size == place.plots.size {
      @places.push(only)
      continue
    }

    for source in sources {
      heirs = after.filter(heir => heir.overlaps(source))
      if reform.is_brief and source.cells() == place.cells() and heirs.size <= 2 { continue }

      // Some lists call it a merger when a district is shared out among others.
      is_shared_out = sources.size > 1 and not heirs.any(heir => heir.cells() == source.cells())
      kind = if heirs.size > 1 {
        if is_shared_out and reform.shuffle % 2 == 1 { "merger" } else { "split" }
      } else {
        if sources.size > 1 { "merger" } else { "rename" }
      }

      @list_change(kind, source, place)
    }

    @settle(place, sources)
  }
}
