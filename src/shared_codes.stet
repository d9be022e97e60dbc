// Who may show a code that several districts seem to have in one year.
//
// That can happen if the list leaves out a change, and a map would then join the code's shape to
// several areas. So among rivals, a code goes to the one that has the year's row of figures for it,
// or else to none. The two kinds of CSV differ, on purpose, in who the rivals are:
// - In the CSV of areas they're districts, even within one area, so a code is listed once at most.
// - On a map they're areas. Districts that share a code within its area all keep it, since each has
//   a row of its own, and those rows have the same numbers.
import ./history { History, Id }
import ./mapping { MapRow }
import ./sheet { Year }

// A district's code, and the rival that would show it. `has_row` is about the year's figures.
data Bid { code: Str, rival: Size, has_row: Bool }

// Returns, for each code of the year, the one district that the CSV of areas may list it for.
pub fn owning_districts(past: History, year: Year) -> Map<Text, Id?> {
  var bids = List<Bid>()
  for id, district in past.districts {
    if district.exists_in(year) {
      bids.push(Bid { code: district.label.code, rival: id, has_row: district.listed_in.has(year) })
    }
  }

  winners(bids)
}

// Returns, for each code of the year, the one area that may show it on a map.
pub fn owning_areas(past: History, placed: [MapRow], year: Year) -> Map<Text, Size?> {
  claim every row in placed { result.has(row.code) }

  // A row's code is denied to its area only if a row in another area has that code too.
  claim every row in placed {
    if result.get(row.code) is some(owner) and owner != row.area {
      any other in placed { other.code == row.code and other.area != row.area }
    }
  }

  winners(placed.map(row => Bid {
    code: row.code,
    rival: row.area,
    has_row: past.districts[row.district].listed_in.has(year),
  }))
}

fn winners(bids: [Bid]) -> Map<Text, Size?> {
  claim every bid in bids { result.has(bid.code) }
  claim loses_only_shared(result, bids)

  var owners = Map<Text, Size?>()
  for at, bid in bids {
    invariant every done in bids[..at] { owners.has(done.code) }
    invariant every code, _ in owners {
      any done in bids[..at] { done.code == code }
    }

    invariant loses_only_shared(owners, bids)

    edit owner = owners.get_or_insert(bid.code, bid.rival)
    if owner != bid.rival { owner = none }
  }

  for bid in bids {
    invariant every each in bids { owners.has(each.code) }
    invariant loses_only_shared(owners, bids)

    if bid.has_row { owners[bid.code] = bid.rival }
  }

  owners
}

// Whether a bid loses only if another rival bids for its code too.
spec fn loses_only_shared(owners: Map<Text, Size?>, bids: [Bid]) -> Bool {
  every bid in bids {
    if owners.get(bid.code) is some(owner) and owner != bid.rival {
      any other in bids { other.code == bid.code and other.rival != bid.rival }
    }
  }
}
