// A handover is ground passing from an old district to a new one. Each listed change is one, and a
// reform supplies more, for the districts that live on.
import time { Date }
import ./changes { Change, Kind }
import ./sheet { Label, is_same }

// A `gain` leads from a district to its next self, when a split gives it ground and no merger does.
pub table LinkKind | verb: Str {
  merger           | "merged"
  split            | "split"
  rename           | "renamed"
  gain             | "gained ground"
}

// `line` and `date` are those of the listed change that it is, or that it follows from.
pub data Handover { line: Size, date: Date, kind: LinkKind, from: Label, to: Label }

pub fn Handover.of(row: Change) -> Handover {
  claim result == as_listed(row)

  kind: LinkKind = match row.kind {
    :merger => :merger
    :split => :split
    :rename => :rename
  }

  Handover { line: row.line, date: row.date, kind, from: row.from, to: row.to }
}

// The district takes part in `row`, and lives on.
pub fn Handover.to_itself(district: Label, kind: LinkKind, row: Change) -> Handover {
  Handover { line: row.line, date: row.date, kind, from: district, to: district }
}

pub spec fn link_kind_of(kind: Kind) -> LinkKind {
  match kind {
    :merger => :merger
    :split => :split
    :rename => :rename
  }
}

pub spec fn as_listed(row: Change) -> Handover {
  Handover {
    line: row.line,
    date: row.date,
    kind: link_kind_of(row.kind),
    from: row.from,
    to: row.to,
  }
}

// Whether the handover is listed, or only says that a district in a listed change lives on.
spec fn follows_from(given: Handover, listed: [Change]) -> Bool {
  any row in listed {
    given == as_listed(row)
      or (given.date == row.date
        and given.from == given.to
        and (given.to == row.from or given.to == row.to))
  }
}

// Whether it's a merger only if one into its new district is listed on its date.
spec fn makes_up_no_merger(given: Handover, listed: [Change]) -> Bool {
  given.kind is not :merger or any row in listed {
    row.kind is :merger and row.date == given.date and is_same(row.to, given.to)
  }
}

pub spec fn is_warranted(given: Handover, listed: [Change]) -> Bool {
  follows_from(given, listed) and makes_up_no_merger(given, listed)
}
