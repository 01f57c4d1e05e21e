// What NEXT's and TODO's pages share: where a page ends, and the line for each pull.
import ./audit { Audit }
import ./batch_list { BatchList }
import ./names { max_name_size }
import ./protocol { Line }
import ./teams { Pull }

const page_size = 10

// The longest that a `pull` line can be, with its two names. No sample or batch is over a million,
// and no count goes past the middle of its stack.
pub const max_pull_line_size =
  "pull 1000000 1000000 1000000 bottom 500000 close\n".size + 2 * (max_name_size + 1)

// Whether no later pull in the route is from this one's box in this one's round.
pub spec fn is_last_from_box(route: [Pull], at: Int) -> Bool {
  require 0 <= at < route.size

  every later in at + 1..route.size {
    route[later].round != route[at].round or route[later].location.box != route[at].location.box
  }
}

// Whether the team has finished with its box, for this round, after this pull.
pub fn closes_box(route: [Pull], at: Size) -> Bool {
  require at < route.size

  // A team never closes a box that it needs again in that round, or leaves one open as it moves on.
  claim if teams.is_grouped(route) { result == is_last_from_box(route, at) }
  claim result or at + 1 < route.size and route[at + 1].location.box == route[at].location.box

  at == route.size - 1 or not route[at].shares_visit_with(route[at + 1])
}

// Returns where the page ends that follows the first `done` pulls.
pub fn page_end(route: [Pull], done: Size, max_pulls: Size = page_size) -> Size {
  require done <= route.size and max_pulls >= 1
  claim done <= result <= min(done + max_pulls, route.size)

  // A page is empty only when there's nothing left to pull.
  claim (result == done) == (done == route.size)

  // A box is left open between pages only if it fills a whole page by itself.
  claim if result > done and not closes_box(route, result - 1) {
    result == done + max_pulls and every at in done..result { not closes_box(route, at) }
  }

  // It takes in as many whole boxes as fit.
  claim every at in result..min(done + max_pulls, route.size) { not closes_box(route, at) }

  limit = min(done + max_pulls, route.size)
  for at in reverse done..limit {
    if closes_box(route, at) { return at + 1 }
  }

  limit
}

pub spec fn shows_pull(line: [[u8]], list: BatchList, route: [Pull], at: Int) -> Bool {
  pull = route.get(at) else return false
  location = pull.location
  batch = list.batches.get(location.batch) else return false
  box = list.boxes.get(batch.box) else return false
  line == [
    "pull",
    signed_decimal(pull.pick),
    box,
    batch.name,
    signed_decimal(batch.size),
    signed_decimal(location.position),
    location.directions.end.name,
    signed_decimal(location.directions.count),
    if is_last_from_box(route, at) { "close" } else { "keep" },
  ]
}

pub fn pull_line(list: BatchList, route: [Pull], at: Size) -> Line {
  require at < route.size

  location = route[at].location
  batch = list.batches[location.batch]
  [
    "pull",
    "{route[at].pick}",
    list.boxes[location.box],
    batch.name,
    "{batch.size}",
    "{location.position}",
    location.directions.end.name,
    "{location.directions.count}",
    if closes_box(route, at) { "close" } else { "keep" },
  ]
}

pub proof fn pull_line_is_short(line: [[u8]], audit: Audit, team: Size, pulls: [Pull], at: Int) {
  require team < audit.teams.routes.size
  require shows_pull(line, audit.list, pulls, at) and audit.teams.routes[team].has(pulls[at])
  claim protocol.is_one_line(line) and protocol.line_size(line) <= max_pull_line_size

  pull = pulls[at]
  batch = audit.list.batches[pull.location.batch]
  protocol.name_is_one_field(audit.list.boxes[batch.box])  // The box's name is outside text too.
  protocol.name_is_one_field(batch.name)
  protocol.number_is_one_field(pull.pick)
  protocol.number_is_one_field(batch.size)
  protocol.number_is_one_field(pull.location.position)
  protocol.number_is_one_field(pull.location.directions.count)
}
