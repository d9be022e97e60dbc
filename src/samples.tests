// Files for the tests, and the histories that are built from them.
import ./areas { Period }
import ./changes
import ./figures
import ./history { History, Id }
import ./sheet { BadRows, Mistake }

// The two years that most tests compare.
pub const decade = Period { earlier: 2010, later: 2020 }

// `measure` is the heading of the counts, or several that are joined by commas.
pub fn figures_file(rows: [Str], measure: Str = "people") -> Text {
  "year,code,name,{measure}\n{rows.join("\n")}"
}

pub fn changes_file(rows: [Str]) -> Text {
  "date,change,old_code,old_name,new_code,new_name\n{rows.join("\n")}"
}

fn history_in(figures_text: Str, changes_text: Str) -> History {
  history.build(figures.parse(figures_text).check(), changes.parse(changes_text))
}

pub fn history_of(figure_rows: [Str], change_rows: [Str] = [], measure: Str = "people") -> History {
  history_in(figures_file(figure_rows, measure), changes_file(change_rows))
}

// The county that README.md shows.
pub fn example() -> History { history_in(example_figures, example_changes) }

// The example, with some text in either file replaced.
pub fn example_with(text: Str, replacement: Str) -> History {
  history_in(example_figures.replace(text, replacement), example_changes.replace(text, replacement))
}

pub const example_figures: Str = embed "../example/figures.csv"
pub const example_changes: Str = embed "../example/changes.csv"

// One district, which is renamed between its two counts.
pub const ashby_figures = "2010,1,Ashby,1200\n2020,1,Ashvale,1500"
pub const ashby_change = "2015,rename,1,Ashby,1,Ashvale"

pub const ashby_printout = """
  area,codes_2010,codes_2020,people_2010,people_2020,change,percent,suspect
  Ashvale,1,1,1200,1500,300,25.0,

  """

// The change's codes have lost their leading zeros.
pub fn zeros() -> History { history_of([zeros_figures], [zeros_change]) }

pub const zeros_figures = """
  2010,01,Ash,100
  2010,02,Birch,200
  2010,03,Cedar,300
  2020,02,Birch,330
  2020,03,Cedar,310
  """

pub const zeros_change = "2015,merger,1,Ash,2,Birch"

// Half of Ash has gone to Birch, which only a listed change can show.
pub const border_figures = """
  2010,1,Ash,100
  2010,2,Birch,100
  2020,1,Ash,50
  2020,2,Birch,150
  """

pub const moved_border = "2015,split,1,Ash,2,Birch"

pub const late_split = "2010-06-01,split,1,Ash,2,Birch"

// The last two may have come after the count of 2010.
pub const late_changes = """
  2010-01-01,split,1,Ash,2,Birch
  2010-12-31,split,1,Ash,2,Birch
  2010-01-02,split,2,Birch,1,Ash
  """

// One of these areas can't be compared, and it makes the other suspect.
pub const cedar_figures = "2010,03,Cedar,10\n2020,03,Cedar,11\n2020,3,Cedar Vale,5"

// One district, with a population of 100,000 plus the year for each year from 1960 to 2025.
pub fn yearly() -> History {
  var rows = ""
  for year in 1960..=2025 { rows.add("{year},1,Ashby,{100_000 + year}\n") }
  history_of([rows], measure: "population")
}

// Returns the first district to have had this name.
pub fn id_of(past: History, name: Str) -> Id {
  past.districts.find_where(district => district.label.name == name) else panic("there's no {name}")
}

// Returns a line for each mistake that `parse` finds.
pub fn refusal_of(parse: fn() fails Mistake | BadRows) -> Text {
  parse() catch e {
    mistakes: List<Mistake> = match e {
      Mistake(only) => [only]
      BadRows(bad) => bad.mistakes
    }

    return mistakes.map(mistake => "{mistake.line}: {mistake.message}").join("\n")
  }

  "accepted"
}
