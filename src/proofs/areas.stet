// Lemmas that follow links from one district to the next.
part of areas

// Whether the district was there at some time from the earlier year's figures to the later's.
spec fn spans(district: District, period: Period) -> Bool {
  not (district.began is some(first) and first > period.later)
    and not (district.ended is some(last) and last <= period.earlier)
}

proof fn reaches_back(members: [Id], past: History, period: Period, id: Id) {
  require keeps_its_ground(members, past.links, period), members.has(id)
  require id < past.districts.size and spans(past.districts[id], period)
  claim has_district_in(members, past, period.earlier)
  decreases id

  district = past.districts[id]
  if not is_there(district, period.earlier) {
    link = district.origins[0]
    reaches_back(members, past, period, link.from)
  }
}

proof fn reaches_forward(members: [Id], past: History, period: Period, id: Id) {
  require keeps_its_ground(members, past.links, period), members.has(id)
  require id < past.districts.size and spans(past.districts[id], period)
  claim has_district_in(members, past, period.later)
  decreases past.districts.size - id

  district = past.districts[id]
  if not is_there(district, period.later) {
    link = district.fates[0]
    reaches_forward(members, past, period, link.to)
  }
}

// The years along a route never go down, so if its ends are in the period, all of it is.
proof fn route_stays_inside(members: [Id], past: History, period: Period, route: [Link]) {
  require keeps_its_ground(members, past.links, period), is_route(route, past)
  require period.earlier < route[0].year, route[route.size - 1].year <= period.later
  claim members.has(route[0].from) == members.has(route[route.size - 1].to)
  claim route[0].year <= period.later
  decreases route.size

  if route.size > 1 { route_stays_inside(members, past, period, route[1..]) }
}
