// Shares the picks out among the teams. A whole box goes to one team, for the whole audit.
import ./batch_list { Location }

pub type TeamCount = Int where 1 <= it <= 1000

// One ballot to retrieve. Rounds and picks are numbered from 1.
pub data Pull { round: Size, pick: Size, location: Location }

// A team's route is its pulls, in the order that it makes them. Teams are indexes into `routes`.
pub type Teams {
  pub readonly routes: List<List<Pull>>,
  pub readonly owners: Map<Size, Size> = Map(),  // the team for each box that has a pick
  pub readonly rounds: Size = 0,
}
  claim @routes.size >= 1 and every _, team in @owners { team < @routes.size }
  // Only one team ever opens a box.
  claim every team, route in @routes {
    every pull in route {
      @owners.get(pull.location.box) == team and pull.round <= @rounds
    }
  }
  // A route goes round by round, and box by box within a round.
  claim every route in @routes { is_grouped(route) }

pub spec fn is_grouped(route: [Pull]) -> Bool {
  every later in 0..route.size {
    every earlier in 0..later { may_precede(route[earlier], route[later]) }
  }
}

spec fn may_precede(a: Pull, b: Pull) -> Bool {
  a.round < b.round or (a.round == b.round and a.location.box <= b.location.box)
}

// Whether two pulls are made from the same box in the same round.
pub fn Pull.shares_visit_with(self, other: Pull) -> Bool {
  @round == other.round and @location.box == other.location.box
}

// A team never leaves a box and comes back to it in the same round.
pub proof fn no_box_is_reopened(teams: Teams, team: Size, first: Size, between: Size, last: Size) {
  require team < teams.routes.size and first < between < last < teams.routes[team].size

  spec route = teams.routes[team]
  claim if route[first].shares_visit_with(route[last]) {
    route[between].round == route[first].round
      and route[between].location.box == route[first].location.box
  }
}

// How many times a pick appears, in all the routes together.
pub spec fn times_assigned(routes: [List<Pull>], pick: Int) -> Int {
  routes.sum(route => route.count(pull => pull.pick == pick))
}

pub fn Teams.new(count: TeamCount) -> Teams {
  claim result.routes.size == count and every route in result.routes { route.is_empty() }

  Teams { routes: List.filled(count, List<Pull>()) }
}

pub fn Teams.add_round(edit self, pulls: [Pull]) {
  require every pull in pulls { pull.round == @rounds + 1 }
  claim @rounds == old @rounds + 1 and @routes.size == (old @routes).size

  // Each route keeps what it had, and gains only pulls of this round.
  claim every team, route in @routes {
    (old @routes)[team].is_prefix_of(route)
      and route.size <= (old @routes)[team].size + pulls.size
      and every pull in route { (old @routes)[team].has(pull) or pulls.has(pull) }
  }

  // Each pull is handed out once.
  claim every pick: Int {
    times_assigned(@routes, pick)
      == times_assigned(old @routes, pick) + pulls.count(pull => pull.pick == pick)
  }

  assign_new_boxes(edit @owners, @routes, pulls)
  @rounds += 1
  ordered = in_pulling_order(pulls)
  for at, pull in ordered {
    invariant @routes.size == (old @routes).size
    invariant every pick: Int {
      times_assigned(@routes, pick)
        == times_assigned(old @routes, pick) + ordered[..at].count(done => done.pick == pick)
    }

    invariant every team, route in @routes { (old @routes)[team].is_prefix_of(route) }
    invariant every team, route in @routes { route.size <= (old @routes)[team].size + at }
    invariant every team, route in @routes {
      every done in route { (old @routes)[team].has(done) or pulls.has(done) }
    }

    invariant every team, route in @routes {
      every done in route {
        @owners.get(done.location.box) == team and done.round <= @rounds
      }
    }

    invariant every route in @routes { is_grouped(route) }
    invariant every route in @routes {
      every done in route {
        every later in at..ordered.size { may_precede(done, ordered[later]) }
      }
    }

    team = @owners.get(pull.location.box) else panic("every box with a pick has an owner")
    @routes[team].push(pull)
  }
}

// Within a stack, a team counts inward from the top and then from the bottom, so that it can go on
// from one ballot to the next without starting its count again.
fn in_pulling_order(pulls: [Pull]) -> List<Pull> {
  claim is_permutation(result, pulls)
  claim result.sorted((a, b) => a.location.box < b.location.box)

  pulls.sorted_by(pull => {
    Location { box, batch, directions, .. } = pull.location
    (box, batch, directions.end is :bottom, directions.count)
  })
}

// Gives out the boxes that have no owner yet. The one with the most picks goes first, to the team
// with the fewest in this round. Ties go to the box that's listed first, and to the team that had
// the fewest picks before this round.
fn assign_new_boxes(edit owners: Map<Size, Size>, routes: [List<Pull>], pulls: [Pull]) {
  require routes.size >= 1 and every _, team in owners { team < routes.size }
  claim every _, team in owners { team < routes.size }
  claim every box, team in old owners { owners.get(box) == team }

  var loads = routes.map(route => Load { earlier: route.size })
  var unowned = Map<Size, Int>()
  for pull in pulls {
    invariant every box, _ in unowned { not owners.has(box) }

    match owners.get(pull.location.box) {
      some(team) => loads[team].this_round += 1
      none => unowned.increment(pull.location.box)
    }
  }

  for entry in unowned.entry_list().sorted_by(entry => (-entry.value, entry.key)) {
    team = loads.find_min_by(load => (load.this_round, load.earlier))
      else panic("there's at least one team")
    loads[team].this_round += entry.value
    owners[entry.key] = team
  }
}

data Load { this_round: Int = 0, earlier: Size }
