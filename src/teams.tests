import ./stacks

// A pull from a stack of 10.
fn pull_at(round: Size, pick: Size, box: Size, batch: Size = 0, position: Int = 1) -> Pull {
  directions = stacks.directions_to(position, 10)
  Pull { round, pick, location: Location { box, batch, position, directions } }
}

// Adds a round with a pick for each item of `boxes`.
fn Teams.add_boxes(edit self, boxes: [Size]) {
  done = @routes.sum(route => route.size)
  round = @rounds + 1
  @add_round(List.filled_by(boxes.size, at => pull_at(round, done + at + 1, boxes[at])))
}

fn Teams.boxes(self) -> List<List<Size>> {
  @routes.map(route => route.map(pull => pull.location.box))
}

test "the fullest boxes are given out first, to whichever team has the least to do" {
  var teams = Teams(2)
  teams.add_boxes([3, 0, 3, 1, 2, 3, 2])
  expect teams.boxes() == [[1, 3, 3, 3], [0, 2, 2]]
}

test "a box stays with its team, and new boxes go to the teams that have less in that round" {
  var teams = Teams(2)
  teams.add_boxes([0, 0, 0, 1])
  teams.add_boxes([1, 1, 2, 3])
  expect teams.boxes() == [[0, 0, 0, 2, 3], [1, 1, 1]]
}

test "small rounds don't all go to the first team" {
  var teams = Teams(3)
  for box in 0..4 { teams.add_boxes([box]) }
  expect teams.boxes() == [[0, 3], [1], [2]]
}

test "a team finishes each stack in turn, counting inward from each end" {
  var teams = Teams(1)
  places = [(1, 2), (0, 7), (0, 5), (0, 10), (0, 1)]
  teams.add_round(List.filled_by(5, at => pull_at(1, at + 1, 0, places[at].0, places[at].1)))
  expect teams.routes[0].map(pull => (pull.location.batch, pull.location.position))
    == [(0, 1), (0, 5), (0, 10), (0, 7), (1, 2)]
}

test "in the first round, no team has more than one box's picks over another" (
  drawn: List<u8>,
  count: u8,
) {
  boxes = drawn.map(number => Size(number % 16))
  var teams = Teams(Int(count % 5) + 1)
  teams.add_boxes(boxes)

  fullest_box = boxes.map(box => boxes.count(other => other == box)).max() else return
  expect teams.routes.sum(route => route.size) == boxes.size
  expect teams.routes.all(a => teams.routes.all(b => a.size - b.size <= fullest_box))
}

type FewBoxes = Size where it < 6
type Drawn { box: FewBoxes, is_second_batch: Bool, position: u8 }
type Round = List<Drawn> where it.size <= 12
type Rounds = List<Round> where it.size <= 5

fn first_with_least(scores: [(Int, Int)]) -> Size {
  var best = 0
  for at, score in scores {
    if score < scores[best] { best = at }
  }

  best
}

// Adds a round to the routes, one box and one ballot at a time, as README.md and NOTES.md say.
fn add_round_by_hand(edit routes: List<List<Pull>>, pulls: [Pull]) {
  var scores = routes.map(route => (0, Int(route.size))), owners = List.filled(6, -1)
  for team, route in routes {
    for pull in route { owners[pull.location.box] = team }
  }

  counts = List.filled_by(6, box => pulls.count(pull => pull.location.box == box))
  for box, team in owners {
    if team >= 0 { scores[team].0 += counts[box] }
  }

  for count in reverse 1..=pulls.size {
    for box in 0..6 {
      if counts[box] != count or owners[box] >= 0 { continue }
      owners[box] = first_with_least(scores)
      scores[owners[box]].0 += count
    }
  }

  for box, team in owners {
    for batch in [2 * box, 2 * box + 1] {
      for position in [1, 2, 3, 4, 5, 10, 9, 8, 7, 6] {
        for pull in pulls {
          if pull.location.batch == batch and pull.location.position == position {
            routes[team].push(pull)
          }
        }
      }
    }
  }
}

// A build that made routes another way couldn't be started on an audit that's under way.
test "routes are the ones that the published method gives" (rounds: Rounds, count: u8) {
  team_count = Int(count % 4) + 1
  var teams = Teams(team_count), routes = List.filled(team_count, List<Pull>()), picks = 0
  for earlier, round in rounds {
    var pulls = List<Pull>()
    for drawn in round {
      picks += 1
      batch = 2 * drawn.box + Int(drawn.is_second_batch)
      pulls.push(pull_at(earlier + 1, picks, drawn.box, batch, Int(drawn.position % 10) + 1))
    }

    teams.add_round(pulls)
    add_round_by_hand(edit routes, pulls)
    expect teams.routes == routes
  }
}
