// A reform is all the changes of one date, which take effect together. This module adds the
// handovers that lists usually leave unsaid, and checks that they make sense as a whole.
//
// Throughout, `exists` says whether earlier rows show a district to be there just before the
// reform.
import time { Date }
import ./changes { Change }
import ./early_swap { EarlySwap }
import ./handover { Handover, LinkKind, as_listed, is_warranted }
import ./sheet { LabelKey, Mistake }

// How many handovers lead out of and into each district.
type Tally { outgoing: Map<LabelKey, Int> = Map(), incoming: Map<LabelKey, Int> = Map() }

fn Tally.of(handovers: [Handover]) -> Tally {
  var tally = Tally {}
  for given in handovers {
    tally.outgoing.increment(given.from.key())
    tally.incoming.increment(given.to.key())
  }

  tally
}

// Returns the rows' handovers, and then one to itself for each district that takes part and lives
// on. So every old district in the result ends, and every new one begins.
pub fn complete(rows: [Change], exists: fn(LabelKey) -> Bool) -> List<Handover> {
  // No row is lost, and nothing is added that would tie two districts together or make up a merger.
  claim every row in rows { result.has(as_listed(row)) }
  claim every given in result { is_warranted(given, rows) }

  listed = rows.map(row => Handover.of(row))
  tally = Tally.of(listed)
  unsaid = kept_by_losers(rows, tally) + kept_by_gainers(rows, tally, exists)
  listed + unsaid
}

// If a split names only the part that broke away, the rest lives on.
fn kept_by_losers(rows: [Change], tally: Tally) -> List<Handover> {
  claim every given in result { is_warranted(given, rows) }

  var kept = List<Handover>()
  for row in rows {
    if row.kind is not :split { continue }
    from = row.from.key()
    if tally.outgoing[from] == 1 and from != row.to.key() {
      kept.push(Handover.to_itself(row.from, :split, row))
    }
  }

  kept
}

// A district that takes in ground keeps its own. A merger that names only one old district is into
// one that was there already.
fn kept_by_gainers(rows: [Change], tally: Tally, exists: fn(LabelKey) -> Bool) -> List<Handover> {
  claim every given in result { is_warranted(given, rows) }

  mergers = Mergers.among(rows)
  var kept = List<Handover>(), gainers = Set<LabelKey>()
  for row in rows {
    if row.kind is :rename { continue }
    to = row.to.key()
    if tally.outgoing.has(to) { continue }
    was_there = exists(to) or (row.kind is :merger and tally.incoming[to] == 1)
    if was_there and gainers.add(to) {
      kept.push(Handover.to_itself(row.to, mergers.kind_of_gain(row.date, to), row))
    }
  }

  kept
}

// The date and the new district of each listed merger.
type Mergers { targets: Set<(Date, LabelKey)> }

fn Mergers.among(rows: [Change]) -> Mergers {
  Mergers {
    targets: Set.of(rows.filter(row => row.kind is :merger).map(row => (row.date, row.to.key()))),
  }
}

// A gainer has merged only if the list says so. Otherwise just a border has moved.
fn Mergers.kind_of_gain(self, date: Date, gainer: LabelKey) -> LinkKind {
  if @targets.has((date, gainer)) { :merger } else { :gain }
}

// Fails at the first of a complete reform's handovers that contradicts the others.
pub fn check(handovers: [Handover], exists: fn(LabelKey) -> Bool, swap: EarlySwap) {
  pairs = distinct_pairs(handovers)
  tally = Tally.of(handovers)
  for given in handovers {
    (from, to) = (given.from.key(), given.to.key())
    is_alone = tally.outgoing[from] == 1 and tally.incoming[to] == 1
    if given.kind is :rename and not is_alone {
      fail mistake(given, "a renaming has one old and one new district, but other rows share these")
    }

    // A renaming never goes into a district that's already there, so it can only mean that this one
    // takes over the code of a namesake that ends.
    replaces_namesake = given.kind is :rename and (exists(to) or swap.has(to))
    if tally.outgoing.has(to) and not pairs.has((to, to)) and not replaces_namesake {
      advice = "give the changes full dates to put them in order"
      fail mistake(given, "{given.to.title()} both gains ground and ends on this date: {advice}")
    }

    if given.kind is not :rename and is_alone {
      fail mistake(given, "no other district takes part in this {given.kind.name}")
    }
  }
}

// Returns each handover's old and new district, and fails if a pair comes twice.
fn distinct_pairs(handovers: [Handover]) -> Set<(LabelKey, LabelKey)> {
  var pairs = Set<(LabelKey, LabelKey)>()
  for given in handovers {
    if not pairs.add((given.from.key(), given.to.key())) {
      fail mistake(given, "this row repeats an earlier one")
    }
  }

  pairs
}

fn mistake(given: Handover, message: Str) -> Mistake { Mistake { line: given.line, message } }
