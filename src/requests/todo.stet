// The TODO request: the first page of a team's open picks.
import ../checklist
import ../pages { pull_line, shows_pull }
import ../progress { Progress }
import ../protocol { Line, Reply }
import ../reports { Outcome, Report }
import ../teams { Pull }

const page_size = 8

// A line is one of NEXT's, and then the pick's count of reports.
const max_line_size = pages.max_pull_line_size + protocol.max_number_size + 1

// Each team is told its own open picks.
pub spec fn is_answer(reply: Reply, progress: Progress, team: Int) -> Bool {
  if 1 <= team <= progress.audit.teams.routes.size {
    reply is :answer(lines) and shows_todo(lines, progress, team - 1)
  } else {
    reply is :refusal(:no_such_team)
  }
}

pub fn answer(progress: Progress, team: Int) -> Reply {
  claim is_answer(result, progress, team)

  if progress.has_team(team) { :answer(page(progress, team - 1)) } else { :refusal(:no_such_team) }
}

pub spec fn open_pulls(route: [Pull], latest: [Report]) -> [Pull] {
  route.filter(pull => latest.get(pull.pick - 1)?.outcome == :open)
}

// Whether these lines are a team's progress, and the first page of its open pulls.
spec fn shows_todo(lines: [Line], progress: Progress, team: Int) -> Bool {
  route = progress.audit.teams.routes.get(team) else return false
  open = open_pulls(route, progress.latest)
  count = lines.size - 1
  0 <= count <= min(8, open.size)
    and (count == 0) == (open.size == 0)
    and lines[0] == ["progress", signed_decimal(route.size - open.size), signed_decimal(route.size)]
    and (every at in 0..count { shows_open_pull(lines[1 + at], progress, open, at) })
    // It ends at the last box that's closed within eight pulls, or has eight if there's none.
    and (every at in count..min(8, open.size) { not pages.is_last_from_box(open, at) })
    and (count == 0
      or pages.is_last_from_box(open, count - 1)
      or (count == 8 and every at in 0..8 { not pages.is_last_from_box(open, at) }))
}

pub spec fn shows_open_pull(line: [[u8]], progress: Progress, open: [Pull], at: Int) -> Bool {
  pull = open.get(at) else return false
  report = progress.latest.get(pull.pick - 1) else return false
  line.size == 10
    and shows_pull(line[..9], progress.audit.list, open, at)
    and line[9] == signed_decimal(report.number)
}

fn page(progress: Progress, team: Size) -> List<Line> {
  require team < progress.audit.teams.routes.size
  claim shows_todo(result, progress, team)
  claim protocol.is_sendable(result) by { page_is_sendable(result, progress, team) }

  route = progress.audit.teams.routes[team]
  spec open = open_pulls(route, progress.latest)
  proof open_pulls_are_grouped(route, progress.latest)

  // The pull after a full page says whether that page's last one closes its box.
  ahead = first_open_pulls(progress, team, page_size + 1)
  prove every at in 0..min(8, ahead.size) {
    pages.closes_box(ahead, at) == pages.is_last_from_box(open, at)
  }

  done = route.size - progress.by_route[team].count(:open)
  var lines: List<Line> = [["progress", "{done}", "{route.size}"]]
  for at in 0..pages.page_end(ahead, 0, page_size) {
    invariant lines.size == 1 + at
      and lines[0] == ["progress", signed_decimal(done), signed_decimal(route.size)]
    invariant every shown in 0..at { shows_open_pull(lines[1 + shown], progress, open, shown) }

    var line = pull_line(progress.audit.list, ahead, at)
    line.push("{progress.latest[ahead[at].pick - 1].number}")
    lines.push(line)
  }

  lines
}

fn first_open_pulls(progress: Progress, team: Size, limit: Size) -> List<Pull> {
  require team < progress.audit.teams.routes.size
  spec open = open_pulls(progress.audit.teams.routes[team], progress.latest)
  claim result.size == min(limit, open.size) and result.is_prefix_of(open)
  claim progress.by_route[team].count(:open) == open.size

  route = progress.audit.teams.routes[team]
  proof open_places_have_open_pulls(
    route,
    progress.latest,
    progress.by_route[team].outcomes,
    route.size,
  )
  progress.by_route[team].find(:open, limit).map(at => route[at])
}

proof fn page_is_sendable(lines: [Line], progress: Progress, team: Size) {
  require shows_todo(lines, progress, team)
  claim protocol.is_sendable(lines)

  route = progress.audit.teams.routes[team]
  open = open_pulls(route, progress.latest)
  pulls = lines[1..]
  prove every at, line in pulls {
    protocol.is_one_line(line) and protocol.line_size(line) <= max_line_size
  } by {
    pages.pull_line_is_short(line[..9], progress.audit, team, open, at)
    protocol.number_is_one_field(progress.latest[open[at].pick - 1].number)
  }
}

proof fn open_pulls_are_grouped(route: [Pull], latest: [Report]) {
  require teams.is_grouped(route)
  claim teams.is_grouped(open_pulls(route, latest))

  if route.size > 0 { open_pulls_are_grouped(route[..route.size - 1], latest) }
}

proof fn open_places_have_open_pulls(
  route: [Pull],
  latest: [Report],
  outcomes: [Outcome],
  end: Int,
) {
  require 0 <= end <= route.size and outcomes.size == route.size
  require every at, pull in route { latest.get(pull.pick - 1)?.outcome == outcomes[at] }

  places = checklist.places_with(outcomes, :open, 0, end)
  open = open_pulls(route[..end], latest)
  claim places.size == open.size and outcomes[..end].count(outcome => outcome == :open) == open.size
  claim every rank, at in places { route.get(at) == open[rank] }

  if end > 0 {
    open_places_have_open_pulls(route, latest, outcomes, end - 1)
  }
}
