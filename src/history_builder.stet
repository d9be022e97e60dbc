// Goes through the files in order of time, and makes the districts and links.
part of history

// `first_counted` is the first year of figures. `by_label` and `by_code` give the latest district
// to have each, which may have ended. `figures` has the rows that have been added so far, and
// `handovers` the one that each link was made from.
type Builder {
  first_counted: Year,
  districts: List<District> = [],
  links: List<Link> = [],
  by_label: Map<LabelKey, Id> = Map(),
  by_code: Map<Text, Id> = Map(),
  figures: ProofOnly<List<Figure>> = proof_only([]),
  handovers: ProofOnly<List<Handover>> = proof_only([]),
}

// What holds even partway through a reform.
spec fn Builder.is_consistent(self) -> Bool {
  links_are_dated(@districts, @links)
    and links_are_filed(@districts, @links)
    and lives_are_in_order(@districts)
    and namesakes_take_turns(@districts)
    and finds_latest(@by_label, @districts)
    and loses_no_figure(@districts, @figures)
    and invents_no_figure(@districts, @figures)
    and @handovers.size == @links.size
    and every index, link in @links { is_made_from(link, @handovers[index], @districts) }
}

spec fn is_made_from(link: Link, given: Handover, districts: [District]) -> Bool {
  link.year == given.date.year
    and link.kind == given.kind
    and districts.get(link.from) is some(from)
    and is_same(from.label, given.from)
    and districts.get(link.to) is some(to)
    and is_same(to.label, given.to)
}

spec fn finds_latest(by_label: Map<LabelKey, Id>, districts: [District]) -> Bool {
  (every key, id in by_label { id < districts.size and is_key_of(key, districts[id].label) })
    and every id, district in districts {
      any key, latest in by_label { is_key_of(key, district.label) and id <= latest }
    }
}

spec fn Builder.has_same_rows(self, other: Builder) -> Bool {
  @figures == other.figures and @handovers == other.handovers
}

// Whether this has the handovers that `before` has, those of `rows`, and only what `rows` warrant.
spec fn Builder.adds_changes(self, before: Builder, rows: [Change]) -> Bool {
  @figures == before.figures
    and (every given in before.handovers { @handovers.has(given) })
    and (every row in rows { @handovers.has(as_listed(row)) })
    and every given in @handovers { before.handovers.has(given) or is_warranted(given, rows) }
}

spec fn Builder.is_sound(self) -> Bool { @is_consistent() and has_no_loose_ends(@districts) }

// Whether there's no change after the year `changed` so far, and no figure after `counted`.
spec fn Builder.has_reached(self, changed: Int, counted: Int) -> Bool {
  if not (every row in @figures { row.year <= counted }) { return false }
  every district in @districts {
    not (district.began is some(first) and first > changed)
      and not (district.ended is some(last) and last > changed)
      and every year, _ in district.counts { year <= counted }
  }
}

fn Builder.living(self, id: Id?) -> Id? {
  if id is some(known) and @districts[known].ended is none { known } else { none }
}

fn Builder.has_living(self, key: LabelKey) -> Bool { @living(@by_label.get(key)) is not none }

fn Builder.add(edit self, label: Label, began: Year?) -> Id {
  proved require @is_consistent()
  proved require every other in @districts {
    if is_same(other.label, label) {
      other.ended is some(last) and began is some(first) and last <= first
    }
  }

  claim @is_consistent() and @has_same_rows(old self)
  claim result == (old @districts).size
  claim identical(@districts, old @districts + [District { label, began }])

  id = @districts.size
  @by_label[label.key()] = id
  if @living(@by_code.get(label.code)) is none { @by_code[label.code] = id }
  @districts.push(District { label, began })
  id
}

// Returns the district that a row refers to, which is added if this is the first word of it.
fn Builder.find_or_add(edit self, label: Label, line: Size) -> Id {
  proved require @is_consistent()
  claim if succeeds {
    @is_consistent()
      and @has_same_rows(old self)
      and result < @districts.size
      and @districts[result].ended is none
      and is_same(@districts[result].label, label)
      and (identical(@districts, old @districts)
        or identical(@districts, old @districts + [District { label }]))
  }

  id = @by_label.get(label.key()) else return @add(label, began: none)
  if @districts[id].ended is some(year) {
    advice = "if it lived on, list a change from it to itself, or else correct the date"
    fail Mistake { line, message: "the changes say that {label.title()} ended in {year}: {advice}" }
  }

  id
}

spec fn agree(row: Figure, other: Figure) -> Bool {
  row.year != other.year or row.district.code != other.district.code or row.count == other.count
}

fn Builder.add_figures(edit self, rows: [Figure], year: Year) {
  proved require @is_sound() and @has_reached(year, year)
  proved require every row in rows { row.year == year }
  proved require every row in rows {
    every other in @figures + rows { agree(row, other) }
  }

  claim if succeeds { @is_sound() and @has_reached(year, year) }
  claim if succeeds {
    @figures == old @figures + rows and @handovers == old @handovers
  }

  for index, row in rows {
    invariant @is_sound() and @has_reached(year, year) and @figures == old @figures + rows[..index]

    @add_figure(row)
  }
}

fn Builder.add_figure(edit self, figure: Figure) {
  proved require @is_sound() and @has_reached(figure.year, figure.year)
  proved require every other in @figures { agree(figure, other) }
  claim if succeeds { @is_sound() and @has_reached(figure.year, figure.year) }
  claim if succeeds {
    @figures == old @figures + [figure] and @handovers == old @handovers
  }

  id = @find_or_add(figure.district, figure.line)
  @by_code[figure.district.code] = id
  @districts[id].listed_in.add(figure.year)
  if figure.count is some(count) { @districts[id].counts[figure.year] = count }
  @figures = proof_only(@figures + [figure])
  prove holds(@districts[id], figure)
}

// `rows` are in order of date.
fn Builder.add_changes(edit self, rows: [Change], year: Year) {
  proved require @is_sound() and @has_reached(year, year - 1)
  proved require every row in rows { row.date.year == year }
  claim if succeeds { @is_sound() and @has_reached(year, year - 1) }
  claim if succeeds { @adds_changes(old self, rows) }

  by_date = rows.group_by(row => row.date)
  for _, same_date in by_date {
    // Each reform leaves the builder as the next one needs it.
    invariant @is_sound() and @has_reached(year, year - 1) and @figures == old @figures
    invariant every row in rows { _rest.has(row.date) or @handovers.has(as_listed(row)) }
    invariant every given in @handovers { (old @handovers).has(given) or is_warranted(given, rows) }

    @apply_reform(same_date, year)
  }
}

// Returns a reform's handovers in the order in which their districts get Ids. That's the order of
// the rows, except that the namesakes of an early swap go by code.
fn Builder.checked_handovers(self, listed: [Change], year: Year) -> List<Handover> {
  claim if succeeds {
    (every row in listed { result.has(as_listed(row)) })
      and every given in result { is_warranted(given, listed) }
  }

  var handovers = reform.complete(listed, key => @has_living(key))
  swap = EarlySwap.among(listed, year, @first_counted, key => @has_living(key))
  reform.check(handovers, key => @has_living(key), swap)
  swap.put_in_order(edit handovers)
  handovers
}

// All the old districts end before any new one begins, so that codes can be swapped or passed on.
fn Builder.apply_reform(edit self, listed: [Change], year: Year) {
  proved require @is_sound() and @has_reached(year, year - 1)
  proved require every row in listed { row.date.year == year }
  claim if succeeds { @is_sound() and @has_reached(year, year - 1) }
  claim if succeeds { @adds_changes(old self, listed) }

  rows = @checked_handovers(listed, year)
  sources = @end_sources(rows, year)
  var begun = Map<LabelKey, Id>()
  spec first_heir = @districts.size
  for index, row in rows {
    invariant @is_consistent() and @has_reached(year, year - 1) and first_heir <= @districts.size
    invariant @figures == old @figures and @handovers == old @handovers + rows[..index]
    invariant every at, id in sources {
      id < first_heir
        and @districts[id].ended == year
        and is_same(@districts[id].label, rows[at].from)
    }

    invariant every key, id in begun {
      first_heir <= id < @districts.size
        and @districts[id].began == year
        and is_key_of(key, @districts[id].label)
    }

    invariant @awaits_only(sources[index..])

    key = row.to.key()
    if not begun.has(key) { begun[key] = @begin(row, year) }
    @add_link(Link { from: sources[index], to: begun[key], year, kind: row.kind }, proof_only(row))
  }
}

// Whether the only loose ends are `sources`, which have yet to get their successors.
spec fn Builder.awaits_only(self, sources: [Id]) -> Bool {
  every id, district in @districts {
    (district.began is none or district.origins.size > 0)
      and (district.ended is none or district.fates.size > 0 or sources.has(id))
  }
}

// Ends each row's old district, and returns those in the rows' order.
fn Builder.end_sources(edit self, rows: [Handover], year: Year) -> List<Id> {
  proved require @is_sound() and @has_reached(year, year - 1)
  claim if succeeds {
    @is_consistent()
      and @has_reached(year, year - 1)
      and @awaits_only(result)
      and @has_same_rows(old self)
      and result.size == rows.size
      and every index, id in result {
        id < @districts.size
          and @districts[id].ended == year
          and is_same(@districts[id].label, rows[index].from)
      }
  }

  var sources = List<Id>()
  for index, row in rows {
    invariant @is_sound() and @has_reached(year, year - 1) and sources.size == index
    invariant every at, id in sources {
      id < @districts.size
        and @districts[id].ended is none
        and is_same(@districts[id].label, rows[at].from)
    }

    sources.push(@find_or_add(row.from, row.line))
  }

  for index, source in sources {
    invariant @is_consistent() and @has_reached(year, year - 1) and @awaits_only(sources)
    invariant every at, id in sources {
      id < @districts.size
        and (@districts[id].ended is none or @districts[id].ended == year)
        and is_same(@districts[id].label, rows[at].from)
    }

    invariant every id in sources[..index] { @districts[id].ended == year }

    @districts[source].ended = year
  }

  sources
}

// If the code is still in use, we can't tell whether its holder's ground is part of the new
// district.
fn Builder.begin(edit self, row: Handover, year: Year) -> Id {
  proved require @is_consistent() and @has_reached(year, year - 1)
  claim if succeeds {
    @is_consistent()
      and @has_same_rows(old self)
      and result == (old @districts).size
      and identical(@districts, old @districts + [District { label: row.to, began: year }])
  }

  holder = @living(@by_code.get(row.to.code)) else @living(@by_label.get(row.to.key()))
  if holder is some(id) {
    title = @districts[id].label.title()
    message = "code {row.to.code} still belongs to {title}: list what became of that district"
    fail Mistake { line: row.line, message }
  }

  @add(row.to, began: year)
}

fn Builder.add_link(edit self, link: Link, row: ProofOnly<Handover>) {
  proved require @is_consistent()
    and links_are_dated(@districts, [link])
    and is_made_from(link, row, @districts)
  claim @is_consistent() and @handovers == old @handovers + [row] and @figures == old @figures
  claim @districts.size == (old @districts).size
  claim every id, district in @districts {
    identical(district, District {
      ..(old @districts)[id],
      origins: district.origins,
      fates: district.fates,
    })
      and district.origins.size
        == (old @districts)[id].origins.size + (if id == link.to { 1 } else { 0 })
      and district.fates.size
        == (old @districts)[id].fates.size + (if id == link.from { 1 } else { 0 })
  }

  @links.push(link)
  @handovers = proof_only(@handovers + [row])
  @districts[link.from].fates.push(link)
  @districts[link.to].origins.push(link)
}
