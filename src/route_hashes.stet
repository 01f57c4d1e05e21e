// A hash of each round's routes, by which one build can tell whether it agrees with another.
part proofs/route_hashes

import sha256 { Sha256 }
import ./audit { Audit }
import ./batch_list { BatchList, Location }
import ./protocol
import ./teams { Pull }

pub type RouteHash = [u8; 32]

// Returns a hash for each round, of a line for each of its pulls, team by team.
pub fn of_each_round(audit: Audit) -> List<RouteHash> {
  claim result.size == audit.round_sizes.size
  claim every earlier, hash in result {
    text = round_text(audit.list, audit.teams.routes, earlier + 1)
    if text.size < 1 << 60 { hash[..] == sha256.sha256_of(text) }
  }

  routes = audit.teams.routes
  var rounds = List.filled(audit.round_sizes.size, Sha256())
  for team, route in routes {
    invariant every earlier, round in rounds {
      has_read(round, round_text(audit.list, routes[..team], earlier + 1))
    }

    for at, pull in route {
      invariant every earlier, round in rounds {
        has_read(
          round,
          round_text(audit.list, routes[..team], earlier + 1)
            + route_text(audit.list, team, route[..at], earlier + 1),
        )
      }

      rounds[pull.round - 1].add(line_for(audit.list, team, at, pull))
    }
  }

  rounds.map(round => round.digest())
}

// Hashes of this text are saved, so a build that changed it would refuse every audit under way.
// It has what a team is told, and no indexes, which another build may number differently. It has
// the place in the whole route, so that a later round can't move an earlier one's pulls unnoticed.
fn line_for(list: BatchList, team: Size, at: Size, pull: Pull) -> Text {
  claim result == fields_of(list, team, at, pull).join("\t") + "\n"

  Location { position, directions, .. } = pull.location
  batch = list.batches[pull.location.batch]
  stack = "{list.boxes[pull.location.box]}\t{batch.name}\t{batch.size}"
  ballot = "{position}\t{directions.end.name}\t{directions.count}"
  "{team + 1}\t{at + 1}\t{pull.pick}\t{stack}\t{ballot}\n"
}

spec fn fields_of(list: BatchList, team: Int, at: Int, pull: Pull) -> [[u8]] {
  batch = list.batches.get(pull.location.batch) else return []
  box = list.boxes.get(pull.location.box) else return []
  [
    signed_decimal(team + 1),
    signed_decimal(at + 1),
    signed_decimal(pull.pick),
    box,
    batch.name,
    signed_decimal(batch.size),
    signed_decimal(pull.location.position),
    pull.location.directions.end.name,
    signed_decimal(pull.location.directions.count),
  ]
}

spec fn route_text(list: BatchList, team: Int, route: [Pull], round: Int) -> [u8] {
  pull = route.last() else return ""
  at = route.size - 1
  earlier = route_text(list, team, route[..at], round)
  if pull.round == round {
    earlier + (fields_of(list, team, at, pull).join("\t") + "\n")
  } else {
    earlier
  }
}

spec fn round_text(list: BatchList, routes: [List<Pull>], round: Int) -> [u8] {
  route = routes.last() else return ""
  team = routes.size - 1
  round_text(list, routes[..team], round) + route_text(list, team, route, round)
}

// If two audits hash the same text for a round, then each of its pulls is at the same place in the
// same team's route in both, and the team is told the same of it.
pub proof fn same_text_means_same_pulls(a: Audit, b: Audit, team: Size, at: Size) {
  require team < a.teams.routes.size and at < a.teams.routes[team].size

  pull = a.teams.routes[team][at]
  claim if round_text(a.list, a.teams.routes, pull.round)
      == round_text(b.list, b.teams.routes, pull.round) {
    team < b.teams.routes.size
      and at < b.teams.routes[team].size
      and b.teams.routes[team][at].round == pull.round
      and fields_of(b.list, team, at, b.teams.routes[team][at]) == fields_of(a.list, team, at, pull)
  }

  line = fields_of(a.list, team, at, pull).join("\t")
  round_text_has_its_lines(a, a.teams.routes.size, pull.round, "", line)
  round_text_has_its_lines(b, b.teams.routes.size, pull.round, "", line)
  line_reads_back(a, team, at)
  prove every other, route in b.teams.routes {
    every place, found in route {
      if fields_of(b.list, other, place, found).join("\t") == line {
        other == team
          and place == at
          and fields_of(b.list, other, place, found) == fields_of(a.list, team, at, pull)
      }
    }
  } by {
    line_reads_back(b, other, place)
  }
}
