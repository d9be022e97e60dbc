// A reform is all the changes of one date, which take effect together. This module checks that they
// make sense as a whole, and adds the rows that lists usually leave unsaid.
import ./changes { Change }
import ./handover { Handover, LinkKind, as_listed, is_warranted }
import ./sheet { LabelKey, Mistake }

// How many rows lead out of and into each district, and which pairs of districts have a row.
type Tally {
  outgoing: Map<LabelKey, Int> = Map(),
  incoming: Map<LabelKey, Int> = Map(),
  pairs: Set<(LabelKey, LabelKey)> = Set(),
}

fn Tally.of(rows: [Handover]) -> Tally {
  var tally = Tally {}
  for row in rows {
    (from, to) = (row.from.key(), row.to.key())
    tally.outgoing.increment(from)
    tally.incoming.increment(to)
    if not tally.pairs.add((from, to)) { fail mistake(row, "this row repeats an earlier one") }
  }

  tally
}

fn mistake(row: Handover, message: Str) -> Mistake { Mistake { line: row.line, message } }

// Returns the rows, and a row to itself for each district that takes part and lives on. So every
// old district in the result ends, and every new one begins. `exists` says whether a district is
// known to be there just before the reform, and `follows_count` whether any figures come before it.
pub fn complete(
  listed_rows: [Change],
  exists: fn(LabelKey) -> Bool,
  follows_count: Bool,
) -> List<Handover> {
  // No row is lost, and none is added that would tie two districts together or make up a merger.
  claim if succeeds {
    every row in listed_rows { result.has(as_listed(row)) }
  }

  claim if succeeds {
    every row in result { is_warranted(row, listed_rows) }
  }

  rows = listed_rows.map(row => Handover.of(row))
  listed = Tally.of(rows)
  var completed = copy rows, continued = Set<LabelKey>()

  // If a split names only the part that broke away, the rest lives on.
  for row in rows {
    from = row.from.key()
    if row.kind is :split and listed.outgoing[from] == 1 and from != row.to.key() {
      continued.add(from)
      completed.push(Handover { ..row, to: row.from })
    }
  }

  // A district that takes in ground keeps its own. A merger that names only one old district is
  // into one that was there already.
  merged_into = Set.of(rows.filter(row => row.kind is :merger).map(row => (row.date, row.to.key())))
  for row in rows {
    to = row.to.key()
    if row.kind is :rename or listed.outgoing.has(to) { continue }
    was_there = exists(to) or (row.kind is :merger and listed.incoming[to] == 1)
    if was_there and continued.add(to) {
      kind: LinkKind = if merged_into.has((row.date, to)) { :merger } else { :gain }
      completed.push(Handover { ..row, kind, from: row.to })
    }
  }

  // Until a count has named the districts, a swap of codes is itself the sign that they're there.
  swapping = if follows_count { Set<LabelKey>() } else { swapping_namesakes(rows) }
  tally = Tally.of(completed)
  for row in completed { check(row, tally, key => exists(key) or swapping.has(key)) }

  // Areas with one name are listed as their districts began. Those that a swap brings in go by
  // code.
  if swapping.any(key => not exists(key)) {
    completed.sort_by(row => if swapping.has(row.to.key()) { row.to.code[..] } else { "" })
  }

  completed
}

// Returns the districts that the rows rename in a ring, so that each takes a namesake's code.
fn swapping_namesakes(rows: [Handover]) -> Set<LabelKey> {
  var next = Map<LabelKey, LabelKey>()
  for row in rows {
    (from, to) = (row.from.key(), row.to.key())
    if row.kind is :rename and from.folded_name == to.folded_name and from != to { next[from] = to }
  }

  // Once each chain has been removed from its start, only the rings are left.
  taken = Set.of(next.values())
  for start in next.keys().filter(key => not taken.has(key)) {
    var key = start
    while next.swap_remove(key) is some(to) { key = to }
  }

  Set.of(next.keys())
}

fn check(row: Handover, tally: Tally, exists: fn(LabelKey) -> Bool) {
  (from, to) = (row.from.key(), row.to.key())
  is_alone = tally.outgoing[from] == 1 and tally.incoming[to] == 1
  if row.kind is :rename and not is_alone {
    fail mistake(row, "a renaming has one old and one new district, but other rows share these")
  }

  // A renaming never goes into a district that's already there, so it can only mean that this one
  // takes over the code of a namesake that ends.
  replaces_namesake = row.kind is :rename and exists(to)
  if tally.outgoing.has(to) and not tally.pairs.has((to, to)) and not replaces_namesake {
    advice = "give the changes full dates to put them in order"
    fail mistake(row, "{row.to.title()} both gains ground and ends on this date: {advice}")
  }

  if row.kind is not :rename and is_alone {
    fail mistake(row, "no other district takes part in this {row.kind.name}")
  }
}
