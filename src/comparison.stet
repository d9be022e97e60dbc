// Adds up each area's figures in two years.
import text_search
import ./areas { Period, is_there }
import ./figures { Count }
import ./history { History, Id }
import ./sheet { Year }

// An area's districts in one year. `total` is none if any of them has no figure. There's always a
// district, since each one that ends has a successor and each one that begins has a predecessor.
pub data Side { districts: List<Id>, total: Count? } where not districts.is_empty()

// `members` also has the districts that came and went between the two years.
pub data Area { name: Text, members: List<Id>, before: Side, after: Side }

pub data Totals { before: Count, after: Count }

pub fn Totals.change(self) -> Int { @after - @before }

// The change in tenths of a percent, with halves rounded away from zero. It's none if there was
// nothing to begin with.
pub fn Totals.per_mille(self) -> i128? { (i128(@change()) * 1000).div_round(@before, :half_up) }

// Returns none if a figure is missing, so that the area can't be compared.
pub fn Area.totals(self) -> Totals? {
  Totals { before: try @before.total, after: try @after.total }
}

// Whether `side` has just those members that were there in the year, and the sum of their whole
// figures or else no total at all.
spec fn adds_up(side: Side, past: History, members: [Id], year: Year) -> Bool {
  if not (every id in members { id < past.districts.size }) { return false }
  side.districts
      == members.filter(id => past.districts.get(id) is some(district) and is_there(district, year))
    and if every id in side.districts { figure_of(past, id, year) is not none } {
      side.total is some(total)
        and total == side.districts.sum(id => figure_of(past, id, year) else 0)
    } else {
      side.total is none
    }
}

spec fn figure_of(past: History, id: Id, year: Year) -> Count? {
  district = try past.districts.get(id)
  district.counts.get(year)
}

pub fn compare(past: History, period: Period) -> List<Area> {
  claim result.map(area => area.members) == areas.group(past, period)
  claim every area in result {
    adds_up(area.before, past, area.members, period.earlier)
      and adds_up(area.after, past, area.members, period.later)
  }

  areas.group(past, period).map(members => {
    after = side_of(past, members, period.later)
    Area {
      name: name_of(past, after),
      members,
      before: side_of(past, members, period.earlier),
      after,
    }
  })
}

fn side_of(past: History, members: [Id], year: Year) -> Side {
  claim adds_up(result, past, members, year)

  districts = members.filter(id => past.districts[id].exists_in(year))
  if districts.any(id => not past.districts[id].counts.has(year)) {
    return Side { districts, total: none }
  }

  Side { districts, total: districts.sum(id => past.districts[id].counts[year]) }
}

fn name_of(past: History, side: Side) -> Text {
  names = side.districts.map(id => copy past.districts[id].label.name)
  names.sorted_by(name => text_search.fold(name)).join(" + ")
}

// Adds up the areas that can be compared, which cover the same ground in both years as a whole too.
pub fn overall(compared: [Area]) -> Totals {
  known = compared.filter_map(area => area.totals())
  Totals { before: known.sum(totals => totals.before), after: known.sum(totals => totals.after) }
}
