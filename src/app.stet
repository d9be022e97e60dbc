// The state of the interface, and what the user can do to it. It knows nothing about drawing.
import ./family { Direction, Tree }
import ./history { History, Id }
import ./search { Index }

// What was loaded. It never changes, so it's kept out of App, which is copied for each key.
pub data Atlas { past: History, index: Index }

pub fn Atlas.of(take past: History) -> Atlas { Atlas { index: Index.of(past), past } }

pub data Search { query: Text = "", matches: Frozen<List<Id>>, selected: Size = 0 }

pub fn Search.of(atlas: Atlas, query: Str) -> Search {
  Search { query, matches: Frozen.of(atlas.index.find(query)) }
}

pub fn Search.choice(self) -> Id? { try @matches.get(@selected) }

// An open family tree. `trail` has the districts that the user stepped through to reach it.
pub data Browser { tree: Frozen<Tree>, selected: Size, trail: List<Id> }

pub fn Browser.of(past: History, subject: Id, take trail: List<Id> = []) -> Browser {
  tree = Tree.of(past, subject)
  Browser { selected: tree.subject_row, tree: Frozen.of(tree), trail }
}

pub fn Browser.choice(self) -> Id { @tree.rows[@selected].id }

pub fn Browser.step_to(edit self, past: History, id: Id) {
  if id != @tree.subject() { self = Browser.of(past, id, @trail + [@tree.subject()]) }
}

// Steps one generation. Of several relatives it takes the selected one, or else the one that the
// user has just come from, or else the first.
pub fn Browser.step(edit self, past: History, direction: Direction) {
  relatives = direction.relatives(past.districts[@tree.subject()])
  preferred = [@choice()] + @trail.last_items(1) + relatives
  if preferred.first_where(id => relatives.has(id)) is some(id) { @step_to(past, id) }
}

pub fn Browser.step_back(edit self, past: History) {
  if @trail.pop() is some(id) { self = Browser.of(past, id, @trail) }
}

// The search is shown unless a family tree is open.
pub data App { search: Search, browser: Browser? = none }

pub fn App.new(atlas: Atlas) -> App { App { search: Search.of(atlas, "") } }

pub fn App.open_tree(edit self, past: History, subject: Id) { @browser = Browser.of(past, subject) }

pub fn App.start_search(edit self, atlas: Atlas) {
  (@search, @browser) = (Search.of(atlas, ""), none)
}
