// A comparison as the user reads it: in an order, with its overall totals and its doubts.
import text_search
import ./areas { Period }
import ./changes { Change }
import ./comparison { Area, Totals }
import ./doubts { Doubt }
import ./history { History }
import ./sheet { Year }

pub table Order | title: Str       | next: Order {
  name          | "name"           | :percent
  percent       | "percent change" | :change
  change        | "change"         | :name
}

// `overall` covers all the areas but the `incomplete_count` that lack a figure, and `is_suspect`
// has an entry for each area. `late_lines` are the lines, in order, of the splits that may have
// come after the earlier count, though they're taken to come before it. Only this module can make
// or change a Report, so whatever shows one can rely on the claims.
pub type Report {
  pub readonly period: Period,
  pub readonly order: Order,
  pub readonly areas: List<Area>,
  pub readonly overall: Totals,
  pub readonly incomplete_count: Size,
  pub readonly doubts: List<Doubt>,
  pub readonly is_suspect: List<Bool>,
  pub readonly late_lines: List<Size>,
}
  claim comparison.is_total_of_comparable(@overall, @areas)
  claim @incomplete_count == @areas.count(area => not comparison.has_both_totals(area))
  claim @is_suspect.size == @areas.size

pub fn Report.of(past: History, period: Period, order: Order = :name) -> Report {
  claim result.period == period and result.order == order

  // Sorting loses no area, repeats none and changes none.
  claim is_permutation(result.areas, comparison.compare(past, period))

  claim comparison.counts_each_once(result.areas, past, period)
  claim doubts.lists_missing_rows(result.doubts, past, period)
  claim every at, area in result.areas {
    result.is_suspect[at] == doubts.is_suspect(area, result.doubts, past, period)
  }

  // Ties go by name, and then by the Id of each area's first district.
  var compared = comparison.compare(past, period)
  compared = compared.sorted_by(area => (text_search.fold(area.name), area.members[0]))
  compared.sort_by(area => (area.totals() is none, rank(area, order)))
  proof comparison.any_order_counts_each_once(
    compared,
    comparison.compare(past, period),
    past,
    period,
  )
  found = doubts.find(past, period)
  Report {
    period,
    order,
    overall: comparison.overall(compared),
    incomplete_count: compared.count(area => area.totals() is none),
    is_suspect: doubts.find_suspects(past, period, found, compared),
    doubts: found,
    late_lines: past.changes.filter(row => is_late(row, period)).map(row => row.line),
    areas: compared,
  }
}

// A year by itself is read as 1 January, which no count comes before.
fn is_late(row: Change, period: Period) -> Bool {
  row.kind is :split
    and row.date.year == period.earlier
    and (row.date.month, row.date.day) != (1, 1)
}

pub fn Report.suspect_count(self) -> Size { @is_suspect.count(each => each) }

// A reason to be careful with a comparison's numbers. An area is incomplete if it lacks a figure.
pub type Warning =
  | incomplete(area_count: Size)
  | doubts(doubt_count: Size, suspect_count: Size)
  | late_splits(split_count: Size, first_line: Size, year: Year)

// In the order in which they're shown and printed.
pub fn Report.warnings(self) -> List<Warning> {
  claim every count: Size {
    result.has(:incomplete(count)) == (count == @incomplete_count and count > 0)
  }

  var warnings = List<Warning>()
  if @incomplete_count > 0 { warnings.push(:incomplete(@incomplete_count)) }
  if not @doubts.is_empty() { warnings.push(:doubts(@doubts.size, @suspect_count())) }
  if @late_lines.first() is some(first_line) {
    warnings.push(:late_splits(@late_lines.size, first_line, @period.earlier))
  }

  warnings
}

// The largest growth comes first, and an area that has no such number comes last.
fn rank(area: Area, order: Order) -> i128 {
  growth: i128? = match order {
    :name => 0
    :percent => area.totals()?.per_mille()
    :change => area.totals().map(totals => i128(totals.change()))
  }

  if growth is some(known) { -known } else { i128.max_value() }
}
