// Namesakes that swap codes before the files have named them all.
//
// Such rows could also be one district's two changes in a row, which need two dates. But a list of
// changes often goes back further than the figures. So up to the first year of figures, a ring of
// renamings among namesakes is itself the sign that they're all there. After that, it's refused.
import ./changes { Change }
import ./handover { Handover }
import ./sheet { LabelKey, Year }

// Most reforms have no early swap, and then this is empty.
pub type EarlySwap { namesakes: Set<LabelKey> = Set() }

// `rows` are a reform in `year`, and `first_counted` is the first year of figures. `exists` says
// whether earlier rows show a district to be there.
pub fn EarlySwap.among(
  rows: [Change],
  year: Year,
  first_counted: Year,
  exists: fn(LabelKey) -> Bool,
) -> EarlySwap {
  if year > first_counted { return EarlySwap {} }
  namesakes = renamed_in_rings(rows)
  if namesakes.all(exists) { EarlySwap {} } else { EarlySwap { namesakes } }
}

pub fn EarlySwap.has(self, district: LabelKey) -> Bool { @namesakes.has(district) }

// Moves the swap's handovers to the end, in order of their new codes as text.
pub fn EarlySwap.put_in_order(self, edit handovers: List<Handover>) {
  claim is_permutation(handovers, old handovers)

  if @namesakes.is_empty() { return }
  handovers.sort_by(given => if @has(given.to.key()) { given.to.code[..] } else { "" })
}

// Returns the districts that the rows rename in a ring, so that each takes a namesake's code.
fn renamed_in_rings(rows: [Change]) -> Set<LabelKey> {
  var next = Map<LabelKey, LabelKey>()
  for row in rows {
    (from, to) = (row.from.key(), row.to.key())
    if row.kind is :rename and from.folded_name == to.folded_name and from != to { next[from] = to }
  }

  // Once each chain has been removed from its start, only the rings are left.
  taken = Set.of(next.values())
  for start in next.keys().filter(key => not taken.has(key)) {
    var key = start
    while next.swap_remove(key) is some(to) { key = to }
  }

  Set.of(next.keys())
}
