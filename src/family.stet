// Lays out a district's family tree as rows, with its predecessors above it and its successors
// below.
import ./history { District, History, Id, Link }

// More generations wouldn't fit across a screen. Stepping to the last one shows those beyond it.
const generations_shown = 8

pub table Direction | last_corner: Str {
  back              | "┌─ "
  forward           | "└─ "
}

fn Direction.links(self, district: District) -> [Link] {
  match self {
    :back => district.origins[..]
    :forward => district.fates[..]
  }
}

// Returns the district's own predecessors or successors.
pub fn Direction.relatives(self, district: District) -> List<Id> {
  @links(district).map(link => @far_end(link))
}

fn Direction.far_end(self, link: Link) -> Id {
  match self {
    :back => link.from
    :forward => link.to
  }
}

// `link` joins the district to the one that its branch comes from. `has_more` says that the branch
// goes on, either at another row for the same district or beyond the generations that are shown.
pub data Row { id: Id, branch: Text = "", link: Link? = none, has_more: Bool = false }

pub data Tree { rows: List<Row>, subject_row: Size } where subject_row < rows.size

pub fn Tree.subject(self) -> Id { @rows[@subject_row].id }

// Whether ground passed straight between the two, in this direction from `id`.
pub spec fn joins(link: Link, id: Id, relative: Id, direction: Direction) -> Bool {
  match direction {
    :back => link.to == id and link.from == relative
    :forward => link.from == id and link.to == relative
  }
}

pub spec fn shows_relatives(rows: [Row], past: History, id: Id, direction: Direction) -> Bool {
  every link in past.links {
    match direction {
      :back => link.to != id or any row in rows { row.id == link.from }
      :forward => link.from != id or any row in rows { row.id == link.to }
    }
  }
}

// Whether the rows have the subject's own relatives, and each one's in turn unless it's marked as
// going on. So stepping to the marked ones leads to all the rest.
pub spec fn leads_to_all(rows: [Row], past: History, subject: Id, direction: Direction) -> Bool {
  shows_relatives(rows, past, subject, direction) and every row in rows {
    row.has_more or shows_relatives(rows, past, row.id, direction)
  }
}

// Whether each row is joined by its link to the subject or to another row. Links only lead to newer
// districts, so each such chain ends at the subject.
pub spec fn has_no_strangers(
  rows: [Row],
  past: History,
  subject: Id,
  direction: Direction,
) -> Bool {
  every row in rows {
    row.link is some(link)
      and past.links.has(link)
      and (joins(link, subject, row.id, direction)
        or any other in rows { joins(link, other.id, row.id, direction) })
  }
}

pub fn Tree.of(past: History, subject: Id) -> Tree {
  claim result.subject() == subject
  claim leads_to_all(result.rows[..result.subject_row], past, subject, :back)
  claim leads_to_all(result.rows[result.subject_row + 1..], past, subject, :forward)
  claim has_no_strangers(result.rows[..result.subject_row], past, subject, :back)
  claim has_no_strangers(result.rows[result.subject_row + 1..], past, subject, :forward)

  above = branches(past, subject, :back).reversed()
  Tree {
    subject_row: above.size,
    rows: above + [Row { id: subject }] + branches(past, subject, :forward),
  }
}

// Districts can split and merge again, so each one's branch is drawn only once. Otherwise a tree
// could double in size with every generation. It's drawn where it's nearest to the subject, since
// further out it could be cut off too soon.
type Walk {
  direction: Direction,
  nearest: Map<Id, Int>,
  rows: List<Row> = [],
  drawn: Set<Id> = Set(),
}

// Returns the first generation that each relative is in. It leaves out the last one that's shown,
// where no branch begins.
fn nearest_generations(past: History, subject: Id, direction: Direction) -> Map<Id, Int> {
  var nearest = Map<Id, Int>(), latest: List<Id> = [subject]
  for generation in 1..generations_shown {
    for parent in replace(edit latest, []) {
      for id in direction.relatives(past.districts[parent]) {
        if nearest.has(id) { continue }
        nearest[id] = generation
        latest.push(id)
      }
    }
  }

  nearest
}

// The rows are in order outward from the subject.
fn branches(past: History, subject: Id, direction: Direction) -> List<Row> {
  claim leads_to_all(result, past, subject, direction)
  claim has_no_strangers(result, past, subject, direction)

  var walk = Walk { direction, nearest: nearest_generations(past, subject, direction) }
  walk.add_relatives(past, subject, "", 1)
  walk.rows
}

fn Walk.add_relatives(edit self, past: History, parent: Id, indent: Str, generation: Int) {
  claim @direction == old @direction and (old @rows).is_prefix_of(@rows)
  claim leads_to_all(@rows[(old @rows).size..], past, parent, @direction)
  claim has_no_strangers(@rows[(old @rows).size..], past, parent, @direction)

  direction = @direction
  var links = copy direction.links(past.districts[parent])

  // The rows above the subject are turned over, and should still read in the file's order.
  if direction is :back { links.reverse() }
  prove every link in past.links {
    if joins(link, parent, direction.far_end(link), direction) { links.has(link) }
  }

  prove every link in links {
    past.links.has(link) and joins(link, parent, direction.far_end(link), direction)
  }

  spec first = @rows.size
  for index, link in links {
    invariant every done in links[..index] {
      any row in @rows[first..] { row.id == direction.far_end(done) }
    }

    invariant every row in @rows[first..] {
      row.has_more or shows_relatives(@rows[first..], past, row.id, direction)
    }

    invariant has_no_strangers(@rows[first..], past, parent, direction)

    id = direction.far_end(link)
    is_last = index == links.size - 1
    goes_on = not direction.links(past.districts[id]).is_empty()
    is_drawn_here = goes_on and @nearest.get(id) == generation and @drawn.add(id)
    corner = if is_last { direction.last_corner } else { "├─ " }
    @rows.push(Row { id, branch: indent + corner, link, has_more: goes_on and not is_drawn_here })
    if is_drawn_here {
      @add_relatives(past, id, indent + if is_last { "   " } else { "│  " }, generation + 1)
    }
  }
}

// Returns the other districts that have had this one's code, but aren't among its forerunners or
// descendants.
pub fn unrelated_with_same_code(past: History, subject: Id) -> List<Id> {
  code = past.districts[subject].label.code
  var descendants = Set.of([subject])
  for link in past.links {
    if descendants.has(link.from) { descendants.add(link.to) }
  }

  var forerunners = Set.of([subject])
  for link in reverse past.links {
    if forerunners.has(link.to) { forerunners.add(link.from) }
  }

  var unrelated = List<Id>()
  for id, district in past.districts {
    if district.label.code == code and not descendants.has(id) and not forerunners.has(id) {
      unrelated.push(id)
    }
  }

  unrelated
}
