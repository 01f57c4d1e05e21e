// One audit: a batch list, the sample that's been drawn from it so far, and who pulls each pick.
import ./batch_list { BatchList }
import ./sample { Sample, SampleSize, Seed }
import ./teams { Pull, TeamCount, Teams }

pub type Audit {
  pub readonly list: BatchList,
  pub readonly sample: Sample,
  pub readonly teams: Teams,
  pub readonly round_sizes: List<SampleSize> = [],  // the size of the whole sample after each round
}
  claim @sample.ballot_count == @list.ballot_count and @teams.rounds == @round_sizes.size
  // Each pick is assigned exactly once, and nothing else is.
  claim every pick: Int {
    teams.times_assigned(@teams.routes, pick) == if 1 <= pick <= @sample.picks.size { 1 } else { 0 }
  }
  claim every route in @teams.routes { route.size <= @sample.picks.size }
  // A team is always sent to the ballot that was drawn.
  claim every route in @teams.routes {
    every pull in route {
      1 <= pull.pick <= @sample.picks.size
        and @list.leads_to(pull.location, @sample.picks[pull.pick - 1].ballot)
    }
  }
  // Each round adds to the sample, and a pick is pulled in the round that added it.
  claim (@round_sizes.last() else 0) == @sample.picks.size
  claim every later, size in @round_sizes {
    every earlier in 0..later { @round_sizes[earlier] < size }
  }
  claim every route in @teams.routes {
    every pull in route { was_added_in(@round_sizes, pull.pick, pull.round) }
  }

// Whether this round is the first whose sample had the pick.
pub spec fn was_added_in(round_sizes: [SampleSize], pick: Int, round: Int) -> Bool {
  1 <= round <= round_sizes.size
    and pick <= round_sizes[round - 1]
    and (round == 1 or round_sizes[round - 2] < pick)
}

pub fn Audit.new(take list: BatchList, seed: Seed, team_count: TeamCount) -> Audit uses nothing {
  require list.ballot_count >= 1
  claim result.list == old list and result.sample.seed == seed
  claim result.teams.routes.size == team_count and result.round_sizes.is_empty()

  Audit { sample: Sample(seed, list.ballot_count), teams: Teams(team_count), list }
}

// Whether this is the same audit as an earlier one, with any number of rounds added.
pub spec fn Audit.continues(self, earlier: Audit) -> Bool {
  @list == earlier.list
    and @sample.seed == earlier.sample.seed
    and earlier.round_sizes.is_prefix_of(@round_sizes)
    // Every earlier pick keeps its number, its team and its place in that team's route.
    and earlier.sample.picks.is_prefix_of(@sample.picks)
    and @teams.routes.size == earlier.teams.routes.size
    and every team, route in earlier.teams.routes { route.is_prefix_of(@teams.routes[team]) }
}

// Enlarges the sample to `size` picks in all.
pub fn Audit.add_round(edit self, size: SampleSize) uses nothing {
  require @sample.picks.size < size <= @list.ballot_count
  claim @sample.picks.size == size and @round_sizes == old @round_sizes + [size]
  claim @continues(old self)

  earlier = @sample.picks.size
  @sample.enlarge(size)
  @round_sizes.push(size)

  var pulls = List<Pull>()
  for index in earlier..size {
    invariant every pick: Int {
      pulls.count(pull => pull.pick == pick) == if earlier < pick <= index { 1 } else { 0 }
    }

    invariant every pull in pulls {
      1 <= pull.pick <= size and @list.leads_to(pull.location, @sample.picks[pull.pick - 1].ballot)
    }

    invariant every pull in pulls { was_added_in(@round_sizes, pull.pick, pull.round) }

    location = @list.locate(@sample.picks[index].ballot)
    pulls.push(Pull { round: @round_sizes.size, pick: index + 1, location })
  }

  @teams.add_round(pulls)
}

pub fn Audit.round_of(self, pick: Int) -> Int {
  require 1 <= pick <= @sample.picks.size
  claim every round: Int { was_added_in(@round_sizes, pick, round) == (round == result) }

  @round_sizes.partition_point(size => size < pick) + 1
}

pub proof fn Audit.every_pick_is_in_a_route(self, pick: Int) {
  require 1 <= pick <= @sample.picks.size
  claim any route in @teams.routes {
    any pull in route { pull.pick == pick }
  }

  prove teams.times_assigned(@teams.routes, pick) == 1
}

pub proof fn Audit.no_pick_is_in_two_places(self, team: Size, at: Size) {
  require team < @teams.routes.size and at < @teams.routes[team].size

  pick = @teams.routes[team][at].pick
  claim every other_team, route in @teams.routes {
    every other_at, pull in route {
      if pull.pick == pick { other_team == team and other_at == at }
    }
  }

  prove teams.times_assigned(@teams.routes, pick) == 1
}
