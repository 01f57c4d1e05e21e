// How far an audit has got: each pick's latest report, arranged for the questions that are asked.
import ./audit { Audit }
import ./checklist { Checklist }
import ./reports { Outcome, Report }
import ./teams { Pull }

// Where a pick is in the routes. Both are indexes.
pub data Place { team: Size, at: Size }

pub type Progress {
  pub readonly audit: Audit,
  // These are in the order of the picks' numbers.
  pub readonly latest: List<Report>,
  pub readonly places: List<Place>,
  pub readonly by_pick: Checklist,
  pub readonly by_route: List<Checklist>,  // one for each team, in the order of its route
}
  claim @latest.size == @audit.sample.picks.size and are_places_in(@places, @audit)
  // Both kinds of checklist always agree with the reports.
  claim @by_pick.outcomes.size == @latest.size
    and every index, report in @latest { @by_pick.outcomes[index] == report.outcome }
  claim @by_route.size == @audit.teams.routes.size
    and every team, route in @audit.teams.routes { follows_route(@by_route[team], route, @latest) }
  // No report changes a pick, its team or its place in the route.
  claim every method { identical(@audit, old @audit) }

spec fn are_places_in(places: [Place], audit: Audit) -> Bool {
  routes = audit.teams.routes
  places.size == audit.sample.picks.size
    and (every index, place in places {
      place.team < routes.size
        and place.at < routes[place.team].size
        and routes[place.team][place.at].pick == index + 1
    })
    and every team, route in routes { has_places_of(places, team, route) }
}

spec fn has_places_of(places: [Place], team: Int, route: [Pull]) -> Bool {
  every at, pull in route {
    places.get(pull.pick - 1) is some(place) and place.team == team and place.at == at
  }
}

spec fn follows_route(checklist: Checklist, route: [Pull], latest: [Report]) -> Bool {
  checklist.outcomes.size == route.size
    and every at, pull in route { latest.get(pull.pick - 1)?.outcome == checklist.outcomes[at] }
}

pub fn Progress.new(take audit: Audit, take latest: List<Report>) -> Progress uses nothing {
  require latest.size == audit.sample.picks.size
  claim identical(result.audit, old audit) and result.latest == old latest

  places = places_in(audit)
  by_pick = Checklist(latest.map(report => report.outcome))
  var by_route = List<Checklist>()
  for team, route in audit.teams.routes {
    invariant by_route.size == team
    invariant every earlier, checklist in by_route {
      follows_route(checklist, audit.teams.routes[earlier], latest)
    }

    by_route.push(Checklist(route.map(pull => latest[pull.pick - 1].outcome)))
  }

  Progress { audit, latest, places, by_pick, by_route }
}

fn places_in(audit: Audit) -> List<Place> {
  claim are_places_in(result, audit)

  var places = List.filled(audit.sample.picks.size, Place { team: 0, at: 0 })
  routes = audit.teams.routes
  for team, route in routes {
    for at, pull in route {
      invariant every earlier in 0..team { has_places_of(places, earlier, routes[earlier]) }
      invariant has_places_of(places, team, route[..at])

      proof audit.no_pick_is_in_two_places(team, at)
      places[pull.pick - 1] = Place { team, at }
    }
  }

  prove every index, place in places {
    routes.get(place.team)?.get(place.at)?.pick == index + 1
  } by {
    audit.every_pick_is_in_a_route(index + 1)
  }

  places
}

// Clients number picks and teams from 1.
pub fn Progress.has_pick(self, number: Int) -> Bool { 1 <= number <= @latest.size }

pub fn Progress.has_team(self, number: Int) -> Bool { 1 <= number <= @by_route.size }

// Takes note of a report that has been saved. Two that were saved together may get here in either
// order, so an older one is ignored.
pub fn Progress.record(edit self, pick: Int, report: Report) uses nothing {
  require 1 <= pick <= @latest.size
  claim never panics
  claim @latest
    == if report.number > (old @latest)[pick - 1].number {
      (old @latest).with_item_at(pick - 1, report)
    } else {
      old @latest
    }

  if report.number <= @latest[pick - 1].number { return }
  Place { team, at } = @places[pick - 1]
  @latest[pick - 1] = report
  @by_pick.set(pick - 1, report.outcome)
  @by_route[team].set(at, report.outcome)
}

pub spec fn Progress.outcome_of(self, pick: Int) -> Outcome? { @latest.get(pick - 1)?.outcome }

// Whether this many rounds have no open pull, and the next round, if there is one, has one.
pub spec fn Progress.has_finished(self, routes: [List<Pull>], rounds: Int) -> Bool {
  0 <= rounds <= @audit.round_sizes.size
    and (every route in routes {
      every pull in route { pull.round > rounds or @outcome_of(pull.pick) != :open }
    })
    and (rounds == @audit.round_sizes.size or any route in routes {
      any pull in route { pull.round == rounds + 1 and @outcome_of(pull.pick) == :open }
    })
}

// How many rounds, counting from the first, have no open pick.
pub fn Progress.rounds_finished(self) -> Int {
  claim @has_finished(@audit.teams.routes, result)

  first_open = @by_pick.first(:open) else return @audit.round_sizes.size
  spec place = @places[first_open]
  prove @audit.teams.routes[place.team][place.at].pick == first_open + 1
  @audit.round_of(first_open + 1) - 1
}

// The same, of one team's picks alone.
pub fn Progress.rounds_finished_by(self, team: Size) -> Int {
  require team < @by_route.size
  claim @has_finished([@audit.teams.routes[team]], result)

  first_open = @by_route[team].first(:open) else return @audit.round_sizes.size
  @audit.teams.routes[team][first_open].round - 1
}
