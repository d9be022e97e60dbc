// Checks the family trees against a model that knows whose ground each district was made from.
import ./app { Browser }
import ./country { Country, Reform, Step }
import ./family { Direction, Tree }
import ./history { History, Id }

// `parents` is what the model says, for each of the history's districts.
type Kin { past: History, parents: List<List<Id>> }

// A country with few districts, so that its lines get long and often meet again.
fn Kin.after(steps: [Step], reforms: [Reform]) -> Kin {
  var model = Country.new(3, plots_each: 4)
  for step in steps.first_items(30) { model.take_step(step) }
  for reform in reforms.first_items(4) { model.enact(reform) }
  past = model.history()
  expect past.districts.size == model.lives.size

  // Those that share a code and a name came one after another.
  var ids = List<Id>()
  for life in model.lives {
    ids.push(
      all_ids(past).first_where(id => {
        past.districts[id].label.title() == "{life.name} ({life.code})" and not ids.has(id)
      }) else panic("{life.name} ({life.code}) is missing")
    )
  }

  var parents = List.filled(ids.size, List<Id>())
  for at, life in model.lives { parents[ids[at]] = life.parents.map(parent => ids[parent]) }
  Kin { past, parents }
}

fn all_ids(past: History) -> List<Id> { List.filled_by(past.districts.size, id => Id(id)) }

// Returns the predecessors or successors that are at most so many generations away, in order.
fn Kin.relatives(self, subject: Id, direction: Direction, generations: Int? = none) -> List<Id> {
  var found = Set<Id>(), latest: List<Id> = [subject]
  for _ in 0..(generations else @parents.size) {
    next = match direction {
      :back => latest.flat_map(id => copy @parents[id])
      :forward => all_ids(@past).filter(id => @parents[id].any(parent => latest.has(parent)))
    }

    latest.clear()
    for id in next {
      if found.add(id) { latest.push(id) }
    }
  }

  found.keys().sorted()
}

fn rows_toward(tree: Tree, direction: Direction) -> [family.Row] {
  match direction {
    :back => tree.rows[..tree.subject_row]
    :forward => tree.rows[tree.subject_row + 1..]
  }
}

test "a tree shows just the relatives within eight generations, and each link once" (
  steps: List<Step>,
  reforms: List<Reform>,
  choice: u8,
) {
  kin = Kin.after(steps, reforms)
  subject = Int(choice) % kin.parents.size
  tree = Tree.of(kin.past, subject)
  expect tree.subject() == subject
  for direction in Direction.all {
    rows = rows_toward(tree, direction)
    shown = Set.of(rows.map(row => row.id)).keys().sorted()
    expect shown == kin.relatives(subject, direction, generations: 8)
    expect Set.of(rows.map(row => row.link)).size == rows.size
  }
}

test "stepping to each … leads to all of a district's relatives, and to no others" (
  steps: List<Step>,
  reforms: List<Reform>,
  choice: u8,
) {
  kin = Kin.after(steps, reforms)
  subject = Int(choice) % kin.parents.size
  for direction in Direction.all {
    var seen = Set<Id>(), opened = Set<Id>(), to_open: List<Id> = [subject]
    while to_open.pop() is some(id) {
      for row in rows_toward(Tree.of(kin.past, id), direction) {
        seen.add(row.id)
        if row.has_more and opened.add(row.id) { to_open.push(row.id) }
      }
    }

    expect seen.keys().sorted() == kin.relatives(subject, direction)
  }
}

test "a step goes to a predecessor or a successor, and can reach each of them" (
  steps: List<Step>,
  reforms: List<Reform>,
  choice: u8,
) {
  kin = Kin.after(steps, reforms)
  subject = Int(choice) % kin.parents.size
  start = Browser.of(kin.past, subject)
  for direction in Direction.all {
    var reached = Set<Id>()
    for selected in 0..start.tree.rows.size {
      var browser = Browser { ..start, selected }
      browser.step(kin.past, direction)
      reached.add(browser.tree.subject())
    }

    nearest = kin.relatives(subject, direction, generations: 1)
    expect reached.keys().sorted() == if nearest.is_empty() { [subject] } else { nearest }
  }
}

test "a district with the same code is called unrelated unless it's a relative" (
  steps: List<Step>,
  reforms: List<Reform>,
  choice: u8,
) {
  kin = Kin.after(steps, reforms)
  subject = Int(choice) % kin.parents.size
  line = kin.relatives(subject, :back) + [subject] + kin.relatives(subject, :forward)
  code = kin.past.districts[subject].label.code
  expect family.unrelated_with_same_code(kin.past, subject) == all_ids(kin.past)
    .filter(id => kin.past.districts[id].label.code == code and not line.has(id))
}
