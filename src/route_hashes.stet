// A hash of each round's routes, by which one build can tell whether it agrees with another.
import sha256 { Sha256 }
import ./audit { Audit }
import ./batch_list { BatchList, Location }
import ./teams { Pull }

pub type RouteHash = [u8; 32]

// Returns a hash for each round, of a line for each of its pulls, team by team.
pub fn of_each_round(audit: Audit) -> List<RouteHash> {
  claim result.size == audit.round_sizes.size

  var rounds = List.filled(audit.round_sizes.size, Sha256())
  for team, route in audit.teams.routes {
    for at, pull in route {
      rounds[pull.round - 1].add(line_for(audit.list, team, at, pull))
    }
  }

  rounds.map(round => round.digest())
}

// Hashes of this text are saved, so a build that changed it would refuse every audit under way.
// It has what a team is told, and no indexes, which another build may number differently. It has
// the place in the whole route, so that a later round can't move an earlier one's pulls unnoticed.
fn line_for(list: BatchList, team: Size, at: Size, pull: Pull) -> Text {
  Location { position, directions, .. } = pull.location
  batch = list.batches[pull.location.batch]
  stack = "{list.boxes[pull.location.box]}\t{batch.name}\t{batch.size}"
  ballot = "{position}\t{directions.end.name}\t{directions.count}"
  "{team + 1}\t{at + 1}\t{pull.pick}\t{stack}\t{ballot}\n"
}
