// The state of the interface, and what the user can do to it. It knows nothing about drawing.
import ./areas { Period }
import ./comparison { Area }
import ./details { Page }
import ./family { Direction, Tree }
import ./history { History, Id }
import ./report { Order, Report }
import ./search { Index }
import ./sheet { Year }

// What was loaded. It never changes, so it's kept out of App, which is copied for each key.
pub data Atlas { past: History, index: Index }

pub fn Atlas.of(take past: History) -> Atlas { Atlas { index: Index.of(past), past } }

pub data Search { query: Text = "", matches: Frozen<List<Id>>, selected: Size = 0 }

pub fn Search.of(atlas: Atlas, query: Str) -> Search {
  Search { query, matches: Frozen.of(atlas.index.find(query)) }
}

pub fn Search.choice(self) -> Id? { try @matches.get(@selected) }

// An open family tree. `trail` has the districts that the user stepped through to reach it.
// `figure_in_view` is the position of one of the selected district's figures, or none for its
// latest. Unlike a page's number, it means the same after a resize.
pub data Browser {
  tree: Frozen<Tree>,
  selected: Size,
  trail: List<Id>,
  figure_in_view: Size? = none,
}

pub fn Browser.of(past: History, subject: Id, take trail: List<Id> = []) -> Browser {
  tree = Tree.of(past, subject)
  Browser { selected: tree.subject_row, tree: Frozen.of(tree), trail }
}

pub fn Browser.choice(self) -> Id { @tree.rows[@selected].id }

pub fn Browser.select(edit self, row: Size) {
  if row != @selected { (@selected, @figure_in_view) = (row, none) }
}

// Returns which of the selected district's pages is shown. The latest is the first.
pub fn Browser.page_among(self, pages: [Page]) -> Size {
  figure = @figure_in_view else return 0
  pages.find_where(page => page.start <= figure < page.end) else panic("each figure is on a page")
}

pub fn Browser.turn_page(edit self, pages: [Page], direction: Direction) {
  next = @page_among(pages) + if direction is :back { 1 } else { -1 }
  page = pages.get(next) else return
  @figure_in_view = if next == 0 { none } else { page.start }
}

pub fn Browser.step_to(edit self, past: History, id: Id) {
  if id != @tree.subject() { self = Browser.of(past, id, @trail + [@tree.subject()]) }
}

// Steps one generation. Of several relatives it takes the selected one, or else the one that the
// user has just come from, or else the first.
pub fn Browser.step(edit self, past: History, direction: Direction) {
  relatives = direction.relatives(past.districts[@tree.subject()])
  preferred = [@choice()] + @trail.last_items(1) + relatives
  if preferred.first_where(id => relatives.has(id)) is some(id) { @step_to(past, id) }
}

pub fn Browser.step_back(edit self, past: History) {
  if @trail.pop() is some(id) { self = Browser.of(past, id, @trail) }
}

// Two years that are being compared. While the selected area is open, `member` is the position of
// the selected district in it. While the doubts are open instead, `doubt` is the selected one's.
pub data Comparer {
  report: Frozen<Report>,
  selected: Size = 0,
  member: Size? = none,
  doubt: Size? = none,
}

pub fn Comparer.of(past: History, period: Period, order: Order) -> Comparer {
  Comparer { report: Frozen.of(Report.of(past, period, order)) }
}

pub fn Comparer.area(self) -> read Area { @report.areas[@selected] }

pub fn Comparer.sort_next_way(edit self, past: History) {
  self = Comparer.of(past, @report.period, @report.order.next)
}

// The dialog for choosing two years. `selected` is a position in the history's years.
pub data YearPicker { selected: Size = 0, first: Year? = none }

// While the user is browsing, the search is shown unless a family tree is open.
pub data App {
  search: Search,
  browser: Browser? = none,
  comparer: Comparer? = none,
  is_comparing: Bool = false,
  picker: YearPicker? = none,
  prints_on_exit: Bool = false,
}

pub fn App.new(atlas: Atlas) -> App { App { search: Search.of(atlas, "") } }

pub fn App.open_tree(edit self, past: History, subject: Id) {
  (@browser, @is_comparing) = (Browser.of(past, subject), false)
}

pub fn App.start_search(edit self, atlas: Atlas) {
  (@search, @browser, @is_comparing) = (Search.of(atlas, ""), none, false)
}

// Shows the comparison, at the area of the district whose tree is open, or at its doubts if it
// was left there. If no years have been chosen yet, it asks for them.
pub fn App.show_comparison(edit self) {
  edit comparer = @comparer else {
    @picker = YearPicker {}
    return
  }

  @is_comparing = true
  if comparer.doubt is not none { return }
  browser = @browser else return
  row = comparer.report.areas.find_where(area => area.members.has(browser.choice())) else return
  if row != comparer.selected { (comparer.selected, comparer.member) = (row, none) }
}

// Takes the selected year as the first or the second. Choosing the first again takes it back.
pub fn App.pick_year(edit self, past: History) {
  edit picker = @picker else panic("the years are being picked")
  year = past.years[picker.selected]
  first = picker.first else {
    picker.first = year
    picker.selected = (picker.selected + 1) % past.years.size
    return
  }

  period = Period.between(first, year) else {
    picker.first = none
    return
  }

  @comparer = Comparer.of(past, period, @comparer?.report.order else :name)
  @picker = none
  @show_comparison()
}
