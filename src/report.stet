// A comparison as the user reads it: in an order, and with its overall totals.
import text_search
import ./areas { Period }
import ./comparison { Area, Totals }
import ./history { History }

pub table Order | title: Str       | next: Order {
  name          | "name"           | :percent
  percent       | "percent change" | :change
  change        | "change"         | :name
}

// `overall` covers all the areas but the `incomplete_count` that lack a figure.
pub data Report {
  period: Period,
  order: Order,
  areas: List<Area>,
  overall: Totals,
  incomplete_count: Size,
}

pub fn Report.of(past: History, period: Period, order: Order = :name) -> Report {
  var compared = comparison.compare(past, period)
  compared = compared.sorted_by(area => text_search.fold(area.name))
  compared.sort_by(area => (area.totals() is none, rank(area, order)))
  Report {
    period,
    order,
    overall: comparison.overall(compared),
    incomplete_count: compared.count(area => area.totals() is none),
    areas: compared,
  }
}

// The largest growth comes first, and an area that has no such number comes last.
fn rank(area: Area, order: Order) -> i128 {
  growth: i128? = match order {
    :name => 0
    :percent => area.totals()?.per_mille()
    :change => area.totals().map(totals => i128(totals.change()))
  }

  if growth is some(known) { -known } else { i128.max_value() }
}
