// Every district that there has been, and how ground passed between them.
//
// A District here has one name and one boundary for its whole life. Any change ends it and begins
// another, even if that has the same code and name. Codes are only used to read the files, and from
// then on a district is known by its Id.
part history_builder

import ./changes { Change }
import ./early_swap { EarlySwap }
import ./figures { Count, Figure, Figures }
import ./handover { Handover, LinkKind, as_listed, is_warranted, link_kind_of }
import ./reform
import ./sheet { Label, LabelKey, Mistake, Year, is_key_of, is_same }

// A position in `History.districts`. Districts get theirs as the builder meets them, and areas with
// the same name are listed in that order.
pub type Id = Size

// Some or all of the ground of `from` became part of `to`.
pub data Link { from: Id, to: Id, year: Year, kind: LinkKind }

// `began` is none if no listed change made the district, and `ended` if none ended it. Ground
// doesn't appear or vanish, so such a district is taken to be there in the years that have no
// figure for it. `listed_in` has the years in which it has a row of figures, even a blank one.
pub data District {
  label: Label,
  began: Year? = none,
  ended: Year? = none,
  listed_in: Set<Year> = Set(),
  counts: Map<Year, Count> = Map(),
  origins: List<Link> = [],
  fates: List<Link> = [],
}

// A year's changes come before its figures.
pub fn District.exists_in(self, year: Year) -> Bool {
  (@began else year) <= year and not (@ended is some(last) and last <= year)
}

pub spec fn is_there(district: District, year: Year) -> Bool {
  has_begun = not (district.began is some(first) and year < first)
  has_ended = district.ended is some(last) and year >= last
  has_begun and not has_ended
}

// Whether each link leads to a newer district, in the year that the one ended and the other began.
pub spec fn links_are_dated(districts: [District], links: [Link]) -> Bool {
  every link in links {
    link.from < link.to < districts.size
      and districts[link.from].ended == link.year
      and districts[link.to].began == link.year
  }
}

// Whether each district lists just the links that lead into it and out of it.
pub spec fn links_are_filed(districts: [District], links: [Link]) -> Bool {
  every id, district in districts {
    district.origins == links.filter(link => link.to == id)
      and district.fates == links.filter(link => link.from == id)
  }
}

// Whether each district that began has a predecessor, and each that ended a successor.
pub spec fn has_no_loose_ends(districts: [District]) -> Bool {
  every district in districts {
    (district.began is none or district.origins.size > 0)
      and (district.ended is none or district.fates.size > 0)
  }
}

// Whether no district ended before it began, or has a figure for a year that it wasn't there.
pub spec fn lives_are_in_order(districts: [District]) -> Bool {
  every district in districts {
    not (district.began is some(first) and district.ended is some(last) and last < first)
      and every year, _ in district.counts { is_there(district, year) }
  }
}

// Whether districts that have the same code and name came one after another.
pub spec fn namesakes_take_turns(districts: [District]) -> Bool {
  every id, later in districts {
    every earlier in districts[..id] {
      if is_same(earlier.label, later.label) {
        earlier.ended is some(last) and later.began is some(first) and last <= first
      }
    }
  }
}

// `years` are those that have figures. They and the links are in order of time. `figures` and
// `changes` are the rows of the two files, as they were read.
pub type History {
  pub readonly measure: Text,
  pub readonly years: List<Year>,
  pub readonly districts: List<District>,
  pub readonly links: List<Link>,
  pub readonly figures: List<Figure>,
  pub readonly changes: List<Change>,
}
  claim links_are_dated(@districts, @links)
  claim links_are_filed(@districts, @links)
  claim has_no_loose_ends(@districts)
  claim lives_are_in_order(@districts)
  claim namesakes_take_turns(@districts)
  claim loses_no_figure(@districts, @figures)
  claim invents_no_figure(@districts, @figures)

// The files disagree, and this says which one's line shows it.
pub type Conflict = in_figures(Mistake) | in_changes(Mistake)

// Whether the district has the row's code and name, was there and is listed in its year, and has
// its count for that year, or none if the row's is blank.
pub spec fn holds(district: District, row: Figure) -> Bool {
  is_same(district.label, row.district)
    and is_there(district, row.year)
    and district.listed_in.has(row.year)
    and district.counts.get(row.year) == row.count
}

pub spec fn loses_no_figure(districts: [District], rows: [Figure]) -> Bool {
  every row in rows {
    any district in districts { holds(district, row) }
  }
}

pub spec fn invents_no_figure(districts: [District], rows: [Figure]) -> Bool {
  every district in districts {
    (every year, _ in district.counts { district.listed_in.has(year) })
      and every year in district.listed_in {
        any row in rows { row.year == year and holds(district, row) }
      }
  }
}

// Whether the link is the row's change, from its old district to its new one, in its year.
pub spec fn records(link: Link, row: Change, districts: [District]) -> Bool {
  link.year == row.date.year
    and link.kind == link_kind_of(row.kind)
    and districts.get(link.from) is some(from)
    and is_same(from.label, row.from)
    and districts.get(link.to) is some(to)
    and is_same(to.label, row.to)
}

// Whether the link only carries on one of the row's two districts, under the same code and name.
pub spec fn carries_on(link: Link, row: Change, districts: [District]) -> Bool {
  link.year == row.date.year
    and districts.get(link.from) is some(from)
    and districts.get(link.to) is some(to)
    and is_same(from.label, to.label)
    and (is_same(to.label, row.from) or is_same(to.label, row.to))
}

pub fn build(take loaded: Figures, take listed: List<Change>) -> History {
  claim if succeeds { result.figures == loaded.rows and result.changes == listed }
  claim if succeeds { loses_no_figure(result.districts, loaded.rows) }
  claim if succeeds { invents_no_figure(result.districts, loaded.rows) }
  claim if succeeds {
    every year: Year {
      result.years.has(year) == loaded.rows.any(row => row.year == year)
    }
  }

  // Each listed change is a link.
  claim if succeeds {
    every row in listed {
      any link in result.links { records(link, row, result.districts) }
    }
  }

  // Nothing else ties two districts together, and least of all a code that they share.
  claim if succeeds {
    every link in result.links {
      any row in listed {
        records(link, row, result.districts) or carries_on(link, row, result.districts)
      }
    }
  }

  // No link is called a merger unless one into its new district is listed.
  claim if succeeds {
    every link in result.links {
      link.kind is not :merger or any row in listed {
        row.kind is :merger
          and row.date.year == link.year
          and is_same(row.to, result.districts[link.to].label)
      }
    }
  }

  figures_by_year = loaded.rows.group_by(row => row.year)
  changes_by_year = by_year(listed)
  years = figures_by_year.keys().sorted()

  var builder = Builder {
    first_counted: years.first() else panic("a file with no figures is refused"),
  }

  all_years = Set.of(figures_by_year.keys() + changes_by_year.keys()).keys().sorted()

  // No year comes twice, so a year's changes find no figure from that year or a later one.
  prove every i in 0..all_years.size {
    every j in 0..i { all_years[j] < all_years[i] }
  }

  for at, year in all_years {
    invariant builder.is_sound()
    invariant if at < all_years.size { builder.has_reached(all_years[at], all_years[at] - 1) }
    invariant every row: Figure {
      builder.figures.has(row) == (loaded.rows.has(row) and all_years[..at].has(row.year))
    }

    invariant every row in listed {
      if all_years[..at].has(row.date.year) { builder.handovers.has(as_listed(row)) }
    }

    invariant every given in builder.handovers { is_warranted(given, listed) }

    if changes_by_year.get(year) is some(rows) {
      builder.add_changes(rows, year) catch e { fail Conflict.in_changes(e) }
      prove every given in builder.handovers { is_warranted(given, listed) }
    }

    if figures_by_year.get(year) is some(rows) {
      builder.add_figures(rows, year) catch e { fail Conflict.in_figures(e) }
    }
  }

  prove every row in loaded.rows { all_years.has(row.year) }
  prove every row in loaded.rows { builder.figures.has(row) }
  prove every row in builder.figures { loaded.rows.has(row) }
  prove every row in listed { all_years.has(row.date.year) }
  prove every row in listed { builder.handovers.has(as_listed(row)) }
  prove every at, given in builder.handovers {
    is_made_from(builder.links[at], given, builder.districts)
  }

  prove every year: Year { years.has(year) == figures_by_year.has(year) }
  prove every row in loaded.rows { figures_by_year.has(row.year) }
  History {
    measure: loaded.measure,
    years,
    districts: builder.districts,
    links: builder.links,
    figures: loaded.rows,
    changes: listed,
  }
}

// Each year's changes are in order of date.
fn by_year(listed: [Change]) -> Map<Year, List<Change>> {
  claim every row in listed { result.get(row.date.year) is some(rows) and rows.has(row) }
  claim every year, rows in result {
    every row in rows { listed.has(row) and row.date.year == year }
  }

  sorted = listed.sorted_by(row => row.date)
  prove every row in sorted { listed.has(row) }
  sorted.group_by(row => row.year())
}
