// Adds up each area's figures in two years.
import text_search
import ./areas { Period }
import ./figures { Count }
import ./history { History, Id, is_there }
import ./sheet { Year }

// An area's districts in one year. `total` is none if any of them has no figure. There's always a
// district, since each one that ends has a successor and each one that begins has a predecessor.
pub data Side { districts: List<Id>, total: Count? } where not districts.is_empty()

// `members` also has the districts that came and went between the two years.
pub data Area { name: Text, members: List<Id>, before: Side, after: Side }

pub data Totals { before: Count, after: Count }

pub fn Totals.change(self) -> Int { @after - @before }

// The change in tenths of a percent, with halves rounded away from zero. It's none if there was
// nothing to begin with.
pub fn Totals.per_mille(self) -> i128? {
  claim (result is none) == (@before == 0)
  claim if result is some(rounded) {
    -@before <= 2 * (rounded * @before - 1000 * (@after - @before)) <= @before
  }

  (i128(@change()) * 1000).div_round(@before, :half_up)
}

// Returns none if a figure is missing, so that the area can't be compared.
pub fn Area.totals(self) -> Totals? {
  claim (result is not none) == has_both_totals(self)
  claim if result is some(both) { both.before == @before.total and both.after == @after.total }

  Totals { before: try @before.total, after: try @after.total }
}

// Whether `side` has just those members that were there in the year, and the sum of their whole
// figures or else no total at all.
pub spec fn adds_up(side: Side, past: History, members: [Id], year: Year) -> Bool {
  if not (every id in members { id < past.districts.size }) { return false }
  side.districts
      == members.filter(id => past.districts.get(id) is some(district) and is_there(district, year))
    and if every id in side.districts { figure_of(past, id, year) is not none } {
      side.total is some(total)
        and total == side.districts.sum(id => figure_of(past, id, year) else 0)
    } else {
      side.total is none
    }
}

spec fn figure_of(past: History, id: Id, year: Year) -> Count? {
  district = try past.districts.get(id)
  district.counts.get(year)
}

// Whether each district counts toward one area in a year that it was there, and none otherwise.
pub spec fn counts_each_once(compared: [Area], past: History, period: Period) -> Bool {
  every id, district in past.districts {
    compared.count(area => area.before.districts.has(id))
        == if is_there(district, period.earlier) { 1 } else { 0 }
      and compared.count(area => area.after.districts.has(id))
        == if is_there(district, period.later) { 1 } else { 0 }
  }
}

pub proof fn any_order_counts_each_once(
  sorted: [Area],
  compared: [Area],
  past: History,
  period: Period,
) {
  require is_permutation(sorted, compared), counts_each_once(compared, past, period)
  claim counts_each_once(sorted, past, period)
}

pub fn compare(past: History, period: Period) -> List<Area> {
  claim result.map(area => area.members) == areas.group(past, period)
  claim every area in result {
    adds_up(area.before, past, area.members, period.earlier)
      and adds_up(area.after, past, area.members, period.later)
  }

  claim counts_each_once(result, past, period)

  groups = areas.group(past, period)
  compared = groups.map(members => {
    after = side_of(past, members, period.later)
    Area {
      name: name_of(past, after),
      members,
      before: side_of(past, members, period.earlier),
      after,
    }
  })

  prove every id, district in past.districts {
    every area in compared {
      area.before.districts.has(id) == (area.members.has(id) and is_there(district, period.earlier))
        and area.after.districts.has(id)
          == (area.members.has(id) and is_there(district, period.later))
    }
  }

  prove every id in 0..past.districts.size {
    compared.count(area => area.members.has(id)) == groups.count(members => members.has(id))
  }

  compared
}

fn side_of(past: History, members: [Id], year: Year) -> Side {
  claim adds_up(result, past, members, year)

  districts = members.filter(id => past.districts[id].exists_in(year))
  if districts.any(id => not past.districts[id].counts.has(year)) {
    return Side { districts, total: none }
  }

  Side { districts, total: districts.sum(id => past.districts[id].counts[year]) }
}

fn name_of(past: History, side: Side) -> Text {
  names = side.districts.map(id => copy past.districts[id].label.name)
  names.sorted_by(name => text_search.fold(name)).join(" + ")
}

pub spec fn has_both_totals(area: Area) -> Bool {
  area.before.total is not none and area.after.total is not none
}

// An area that lacks a figure in one year is left out of the other year too.
pub spec fn is_total_of_comparable(totals: Totals, compared: [Area]) -> Bool {
  totals.before
      == compared.sum(area => if has_both_totals(area) { area.before.total else 0 } else { 0 })
    and totals.after
      == compared.sum(area => if has_both_totals(area) { area.after.total else 0 } else { 0 })
}

// Adds up the areas that can be compared, which cover the same ground in both years as a whole too.
pub fn overall(compared: [Area]) -> Totals {
  claim is_total_of_comparable(result, compared)

  known = compared.filter_map(area => area.totals())
  Totals { before: known.sum(totals => totals.before), after: known.sum(totals => totals.after) }
}
