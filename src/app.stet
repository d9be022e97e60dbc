// The state of the interface, and what the user can do to it. It knows nothing about drawing.
import ./areas { Period }
import ./comparison { Area }
import ./details { Page }
import ./family { Direction, Tree }
import ./history { History, Id }
import ./report { Order, Report }
import ./search { Index }
import ./sheet { Year }

// What was loaded. It never changes, so it's kept out of App, which is copied for each key.
pub data Atlas { past: History, index: Index }

pub fn Atlas.of(take past: History) -> Atlas { Atlas { index: Index.of(past), past } }

pub data Search { query: Text = "", matches: Frozen<List<Id>>, selected: Size = 0 }

pub fn Search.of(atlas: Atlas, query: Str) -> Search {
  Search { query, matches: Frozen.of(atlas.index.find(query)) }
}

pub fn Search.choice(self) -> Id? { try @matches.get(@selected) }

// An open family tree. `trail` has the districts that the user stepped through to reach it.
// `figure_in_view` is the position of one of the selected district's figures, or none for its
// latest. Unlike a page's number, it means the same after a resize.
pub data Browser {
  tree: Frozen<Tree>,
  selected: Size,
  trail: List<Id>,
  figure_in_view: Size? = none,
}

pub fn Browser.of(past: History, subject: Id, take trail: List<Id> = []) -> Browser {
  tree = Tree.of(past, subject)
  Browser { selected: tree.subject_row, tree: Frozen.of(tree), trail }
}

pub fn Browser.choice(self) -> Id { @tree.rows[@selected].id }

pub fn Browser.select(edit self, row: Size) {
  if row != @selected { (@selected, @figure_in_view) = (row, none) }
}

// Returns which of the selected district's pages is shown. The latest is the first.
pub fn Browser.page_among(self, pages: [Page]) -> Size {
  figure = @figure_in_view else return 0
  pages.find_where(page => page.start <= figure < page.end) else panic("each figure is on a page")
}

pub fn Browser.turn_page(edit self, pages: [Page], direction: Direction) {
  next = @page_among(pages) + if direction is :back { 1 } else { -1 }
  page = pages.get(next) else return
  @figure_in_view = if next == 0 { none } else { page.start }
}

pub fn Browser.step_to(edit self, past: History, id: Id) {
  if id != @tree.subject() { self = Browser.of(past, id, @trail + [@tree.subject()]) }
}

// Steps one generation. Of several relatives it takes the selected one, or else the one that the
// user has just come from, or else the first.
pub fn Browser.step(edit self, past: History, direction: Direction) {
  relatives = direction.relatives(past.districts[@tree.subject()])
  preferred = [@choice()] + @trail.last_items(1) + relatives
  if preferred.first_where(id => relatives.has(id)) is some(id) { @step_to(past, id) }
}

pub fn Browser.step_back(edit self, past: History) {
  if @trail.pop() is some(id) { self = Browser.of(past, id, @trail) }
}

// Two years that are being compared. `selected` is a position in the report's areas.
pub data Comparer { report: Frozen<Report>, selected: Size = 0 }

pub fn Comparer.of(past: History, period: Period, order: Order) -> Comparer {
  Comparer { report: Frozen.of(Report.of(past, period, order)) }
}

pub fn Comparer.area(self) -> read Area { @report.areas[@selected] }

pub fn Comparer.sort_next_way(edit self, past: History) {
  self = Comparer.of(past, @report.period, @report.order.next)
}

// The dialog for choosing two years. `selected` is a position in the history's years.
pub data YearPicker { selected: Size = 0, first: Year? = none }

// The first two are for browsing, and the others for comparing. `member` is a position among the
// selected area's districts, and `doubt` one among the report's doubts.
pub type Screen =
  | search
  | tree(Browser)
  | areas(Comparer)
  | members(Comparer, member: Size)
  | doubts(Comparer, doubt: Size)

fn Screen.comparer(self) -> read Comparer? {
  match self {
    :search | :tree(_) => none
    :areas(comparer) | :members(comparer, _) | :doubts(comparer, _) => comparer
  }
}

fn Screen.is_comparing(self) -> Bool { @comparer() is not none }

// What's to be printed once the screen has closed.
pub type Printing = areas(Frozen<Report>) | doubts(Frozen<Report>)

// What a key can ask for, beyond the screen that it's pressed on.
pub type Action = show(Screen) | start_search | switch_sides | pick_years | print(Printing)

// Browsing and comparing are two sides, and each keeps its place. `screen` is showing, and `behind`
// is the other side's, once two years have been picked. The search is kept while a tree is open.
pub data App {
  search: Search,
  screen: Screen = :search,
  behind: Screen? = none,
  picker: YearPicker? = none,
  printing: Printing? = none,
}

pub fn App.new(atlas: Atlas) -> App { App { search: Search.of(atlas, "") } }

pub fn App.act(edit self, take action: Action, atlas: Atlas) {
  match take action {
    :show(screen) => @show(screen)
    :start_search => {
      @search = Search.of(atlas, "")
      @show(:search)
    }
    :switch_sides => @switch_sides()
    :pick_years => @picker = YearPicker {}
    :print(printing) => @printing = printing
  }
}

fn App.show(edit self, take screen: Screen) {
  changes_side = screen.is_comparing() != @screen.is_comparing()
  left = replace(edit @screen, screen)
  if changes_side { @behind = left }
}

// If no years have been picked yet, it asks for them.
fn App.switch_sides(edit self) {
  other = @behind.take() else {
    @picker = YearPicker {}
    return
  }

  @show(other)
  @follow_tree()
}

// Coming from a tree, the comparison goes to its district's area, unless it was left at the doubts.
fn App.follow_tree(edit self) {
  some(:tree(browser)) = @behind else return
  :areas(comparer) | :members(comparer, _) = @screen else return
  row = comparer.report.areas.find_where(area => area.members.has(browser.choice())) else return
  if row != comparer.selected { @screen = :areas(Comparer { ..comparer, selected: row }) }
}

// Takes the selected year as the first or the second. Choosing the first again takes it back.
pub fn App.pick_year(edit self, past: History) {
  edit picker = @picker else panic("the years are being picked")
  year = past.years[picker.selected]
  first = picker.first else {
    picker.first = year
    picker.selected = (picker.selected + 1) % past.years.size
    return
  }

  period = Period.between(first, year) else {
    picker.first = none
    return
  }

  @picker = none
  @show(:areas(Comparer.of(past, period, @screen.comparer()?.report.order else :name)))
  @follow_tree()
}
