// Lays out a district's family tree as rows, with its predecessors above it and its successors
// below.
import ./history { District, History, Id, Link }

// More generations wouldn't fit across a screen. Stepping to the last one shows those beyond it.
const generations_shown = 8

pub table Direction | last_corner: Str {
  back              | "┌─ "
  forward           | "└─ "
}

fn Direction.links(self, district: District) -> [Link] {
  match self {
    :back => district.origins[..]
    :forward => district.fates[..]
  }
}

// Returns the district's own predecessors or successors.
pub fn Direction.relatives(self, district: District) -> List<Id> {
  @links(district).map(link => @far_end(link))
}

fn Direction.far_end(self, link: Link) -> Id {
  match self {
    :back => link.from
    :forward => link.to
  }
}

// `link` joins the district to the one that its branch comes from. `has_more` says that the branch
// goes on, either at another row for the same district or beyond the generations that are shown.
pub data Row { id: Id, branch: Text = "", link: Link? = none, has_more: Bool = false }

pub data Tree { rows: List<Row>, subject_row: Size } where subject_row < rows.size

pub fn Tree.subject(self) -> Id { @rows[@subject_row].id }

pub fn Tree.of(past: History, subject: Id) -> Tree {
  above = branches(past, subject, :back).reversed()
  Tree {
    subject_row: above.size,
    rows: above + [Row { id: subject }] + branches(past, subject, :forward),
  }
}

// Districts can split and merge again, so each one's branch is drawn only once. Otherwise a tree
// could double in size with every generation. It's drawn where it's nearest to the subject, since
// further out it could be cut off too soon.
type Walk {
  direction: Direction,
  nearest: Map<Id, Int>,
  rows: List<Row> = [],
  drawn: Set<Id> = Set(),
}

// Returns the first generation that each relative is in. It leaves out the last one that's shown,
// where no branch begins.
fn nearest_generations(past: History, subject: Id, direction: Direction) -> Map<Id, Int> {
  var nearest = Map<Id, Int>(), latest: List<Id> = [subject]
  for generation in 1..generations_shown {
    for parent in replace(edit latest, []) {
      for id in direction.relatives(past.districts[parent]) {
        if nearest.has(id) { continue }
        nearest[id] = generation
        latest.push(id)
      }
    }
  }

  nearest
}

// The rows are in order outward from the subject.
fn branches(past: History, subject: Id, direction: Direction) -> List<Row> {
  var walk = Walk { direction, nearest: nearest_generations(past, subject, direction) }
  walk.add_relatives(past, subject, "", 1)
  walk.rows
}

fn Walk.add_relatives(edit self, past: History, parent: Id, indent: Str, generation: Int) {
  direction = @direction
  var links = copy direction.links(past.districts[parent])

  // The rows above the subject are turned over, and should still read in the file's order.
  if direction is :back { links.reverse() }
  for index, link in links {
    id = direction.far_end(link)
    is_last = index == links.size - 1
    goes_on = not direction.links(past.districts[id]).is_empty()
    is_drawn_here = goes_on and @nearest.get(id) == generation and @drawn.add(id)
    corner = if is_last { direction.last_corner } else { "├─ " }
    @rows.push(Row { id, branch: indent + corner, link, has_more: goes_on and not is_drawn_here })
    if is_drawn_here {
      @add_relatives(past, id, indent + if is_last { "   " } else { "│  " }, generation + 1)
    }
  }
}

// Returns the other districts that have had this one's code, but aren't among its forerunners or
// descendants.
pub fn unrelated_with_same_code(past: History, subject: Id) -> List<Id> {
  code = past.districts[subject].label.code
  var descendants = Set.of([subject])
  for link in past.links {
    if descendants.has(link.from) { descendants.add(link.to) }
  }

  var forerunners = Set.of([subject])
  for link in reverse past.links {
    if forerunners.has(link.to) { forerunners.add(link.from) }
  }

  var unrelated = List<Id>()
  for id, district in past.districts {
    if district.label.code == code and not descendants.has(id) and not forerunners.has(id) {
      unrelated.push(id)
    }
  }

  unrelated
}
