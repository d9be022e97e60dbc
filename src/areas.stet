// Groups districts into the smallest areas that cover the same ground in two years.
//
// The list of changes doesn't say how much ground passed from one district to another, so any link
// between the two years ties its ends together, and nothing else does.
part proofs/areas

import graph
import ./history { District, History, Id, Link, is_there }
import ./sheet { Year }

pub data Period { earlier: Year, later: Year } where earlier < later

// Returns none if the years are the same.
pub fn Period.between(one: Year, other: Year) -> Period? {
  if one == other { none } else { Period { earlier: min(one, other), later: max(one, other) } }
}

// The earlier year's changes came before its figures, so they're left out.
pub fn Period.includes(self, link: Link) -> Bool { @earlier < link.year <= @later }

// Whether no ground passed into or out of these districts between the two years' figures.
pub spec fn keeps_its_ground(members: [Id], links: [Link], period: Period) -> Bool {
  every link in links {
    if link.year > period.earlier and link.year <= period.later {
      members.has(link.from) == members.has(link.to)
    }
  }
}

pub spec fn has_district_in(members: [Id], past: History, year: Year) -> Bool {
  any id in members {
    past.districts.get(id) is some(district) and is_there(district, year)
  }
}

// Whether a plot could have passed along these links, one after another.
pub spec fn is_route(route: [Link], past: History) -> Bool {
  route.size > 0
    and (every link in route { past.links.has(link) })
    and every step in 1..route.size { route[step - 1].to == route[step].from }
}

// No plot of ground is counted in one area in the earlier year, and in another in the later.
pub proof fn ground_stays_in_its_area(past: History, period: Period, route: [Link]) {
  require is_route(route, past)
  require is_there(past.districts[route[0].from], period.earlier)
  require is_there(past.districts[route[route.size - 1].to], period.later)
  claim every area in group(past, period) {
    area.has(route[0].from) == area.has(route[route.size - 1].to)
  }

  prove every area: List<Id> {
    if keeps_its_ground(area, past.links, period) {
      area.has(route[0].from) == area.has(route[route.size - 1].to)
    }
  } by {
    route_stays_inside(area, past, period, route)
  }
}

// Returns the members of each area, which include the districts that came and went between the
// two years.
pub fn group(past: History, period: Period) -> List<List<Id>> {
  // Every district in either year is in exactly one area, and is listed there once.
  claim every id in 0..past.districts.size {
    if is_there(past.districts[id], period.earlier) or is_there(past.districts[id], period.later) {
      result.count(area => area.has(id)) == 1
    }
  }

  claim every area in result {
    every id in area { id < past.districts.size and area.count_of(id) == 1 }
  }

  // Each area covers the same ground in both years.
  claim every area in result { keeps_its_ground(area, past.links, period) }

  // So it has a district in both.
  claim every area in result {
    has_district_in(area, past, period.earlier) and has_district_in(area, past, period.later)
  }

  // No area could be smaller, since any set of districts that keeps its ground has all or none of
  // it.
  claim every other: List<Id> {
    if keeps_its_ground(other, past.links, period) {
      every area in result {
        every a in area {
          every b in area { other.has(a) == other.has(b) }
        }
      }
    }
  }

  leaders = find_leaders(past, period)
  teams = followers(leaders)
  var found = List<List<Id>>()
  for leader, members in teams {
    invariant every id in 0..past.districts.size {
      if is_there(past.districts[id], period.earlier)
          or is_there(past.districts[id], period.later) {
        found.count(area => area.has(id)) == if leaders[id] < leader { 1 } else { 0 }
      }
    }

    if members.any(id => period.has_at_either_end(past.districts[id])) { found.push(members) }
  }

  prove every area in found { keeps_its_ground(area, past.links, period) }

  prove every area in found {
    every id in area {
      if spans(past.districts[id], period) {
        has_district_in(area, past, period.earlier) and has_district_in(area, past, period.later)
      }
    }
  } by {
    reaches_back(area, past, period, id)
    reaches_forward(area, past, period, id)
  }

  found
}

fn Period.has_at_either_end(self, district: District) -> Bool {
  claim result == (is_there(district, @earlier) or is_there(district, @later))

  district.exists_in(@earlier) or district.exists_in(@later)
}

// Returns, for each district, the ones that it's the leader of.
fn followers(leaders: [Id]) -> List<List<Id>> {
  claim result.size == leaders.size
  claim every id, leader in leaders { leader < result.size and result[leader].has(id) }
  claim every leader, team in result {
    every id in team {
      id < leaders.size and leaders[id] == leader and team.count_of(id) == 1
    }
  }

  var teams = List.filled(leaders.size, List<Id>())
  for next, its_leader in leaders {
    invariant every leader, team in teams {
      every id in team {
        id < next and leaders[id] == leader and team.count_of(id) == 1
      }
    }

    teams[its_leader].push(next)
  }

  teams
}

// Returns, for each district, the one that stands for its area.
fn find_leaders(past: History, period: Period) -> List<Id> {
  claim result.size == past.districts.size
  claim every link in past.links {
    if period.includes(link) { result[link.from] == result[link.to] }
  }

  claim every other: List<Id> {
    if keeps_its_ground(other, past.links, period) {
      every id in 0..result.size { other.has(id) == other.has(result[id]) }
    }
  }

  var sets = graph.UnionFind.new()
  for link in past.links {
    invariant every other: List<Id> {
      if keeps_its_ground(other, past.links, period) {
        every id in 0..past.districts.size { other.has(id) == other.has(sets.smallest_in_set(id)) }
      }
    }

    if period.includes(link) { _ = sets.union(link.from, link.to) }
  }

  sets.labels(past.districts.size)
}
