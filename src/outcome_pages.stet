// The answers to TODO, STATUS and MISSING. They agree with each other and with PICK, since a
// Progress's checklists always agree with its reports.
part of replies

const todo_page_size = 8
const missing_page_size = 10

spec fn open_pulls(route: [Pull], latest: [Report]) -> [Pull] {
  route.filter(pull => latest.get(pull.pick - 1)?.outcome == :open)
}

// Whether these lines are a team's progress, and the first page of its open pulls.
spec fn shows_todo(lines: [Line], progress: Progress, team: Int) -> Bool {
  route = progress.audit.teams.routes.get(team) else return false
  open = open_pulls(route, progress.latest)
  count = lines.size - 1
  0 <= count <= min(8, open.size)
    and (count == 0) == (open.size == 0)
    and lines[0] == ["progress", signed_decimal(route.size - open.size), signed_decimal(route.size)]
    and (every at in 0..count { shows_open_pull(lines[1 + at], progress, open, at) })
    // It ends at the last box that's closed within eight pulls, or has eight if there's none.
    and (every at in count..min(8, open.size) { not pages.is_last_from_box(open, at) })
    and (count == 0
      or pages.is_last_from_box(open, count - 1)
      or (count == 8 and every at in 0..8 { not pages.is_last_from_box(open, at) }))
}

spec fn shows_open_pull(line: [[u8]], progress: Progress, open: [Pull], at: Int) -> Bool {
  pull = open.get(at) else return false
  report = progress.latest.get(pull.pick - 1) else return false
  line.size == 10
    and shows_pull(line[..9], progress.audit.list, open, at)
    and line[9] == signed_decimal(report.number)
}

fn todo_page(progress: Progress, team: Size) -> List<Line> {
  require team < progress.audit.teams.routes.size
  claim shows_todo(result, progress, team)
  claim protocol.is_sendable(result) by { todo_is_sendable(result, progress, team) }

  route = progress.audit.teams.routes[team]
  spec open = open_pulls(route, progress.latest)
  proof open_pulls_are_grouped(route, progress.latest)

  // The pull after a full page says whether that page's last one closes its box.
  ahead = first_open_pulls(progress, team, todo_page_size + 1)
  prove every at in 0..min(8, ahead.size) {
    pages.closes_box(ahead, at) == pages.is_last_from_box(open, at)
  }

  done = route.size - progress.by_route[team].count(:open)
  var lines: List<Line> = [["progress", "{done}", "{route.size}"]]
  for at in 0..pages.page_end(ahead, 0, todo_page_size) {
    invariant lines.size == 1 + at
      and lines[0] == ["progress", signed_decimal(done), signed_decimal(route.size)]
    invariant every shown in 0..at { shows_open_pull(lines[1 + shown], progress, open, shown) }

    var line = pull_line(progress.audit.list, ahead, at)
    line.push("{progress.latest[ahead[at].pick - 1].number}")
    lines.push(line)
  }

  lines
}

fn first_open_pulls(progress: Progress, team: Size, limit: Size) -> List<Pull> {
  require team < progress.audit.teams.routes.size
  spec open = open_pulls(progress.audit.teams.routes[team], progress.latest)
  claim result.size == min(limit, open.size) and result.is_prefix_of(open)
  claim progress.by_route[team].count(:open) == open.size

  route = progress.audit.teams.routes[team]
  proof open_places_have_open_pulls(
    route,
    progress.latest,
    progress.by_route[team].outcomes,
    route.size,
  )
  progress.by_route[team].find(:open, limit).map(at => route[at])
}

// Whether these lines count some picks' outcomes, and say how many rounds their routes have
// finished.
spec fn shows_status(
  lines: [Line],
  progress: Progress,
  outcomes: [Outcome],
  routes: [List<Pull>],
) -> Bool {
  lines.size == 4
    and lines[0] == ["pulled", signed_decimal(outcomes.count(outcome => outcome == :pulled))]
    and lines[1] == ["missing", signed_decimal(outcomes.count(outcome => outcome == :missing))]
    and lines[2] == ["open", signed_decimal(outcomes.count(outcome => outcome == :open))]
    and any rounds: Int {
      progress.has_finished(routes, rounds) and lines[3] == ["finished", signed_decimal(rounds)]
    }
}

fn status(checklist: Checklist, rounds_finished: Int) -> List<Line> {
  claim protocol.is_sendable(result)

  [
    ["pulled", "{checklist.count(:pulled)}"],
    ["missing", "{checklist.count(:missing)}"],
    ["open", "{checklist.count(:open)}"],
    ["finished", "{rounds_finished}"],
  ]
}

// Whether these lines are the first ten missing picks above `after`, or as many as there are.
spec fn shows_missing(lines: [Line], progress: Progress, after: Int) -> Bool {
  indexes = checklist.places_with(progress.by_pick.outcomes, :missing, after, progress.latest.size)
  lines.size == min(10, indexes.size)
    and every at, line in lines { shows_missing_pick(line, progress.audit, indexes[at] + 1) }
}

spec fn shows_missing_pick(line: [[u8]], audit: Audit, number: Int) -> Bool {
  every team, route in audit.teams.routes {
    every pull in route {
      if pull.pick == number {
        audit.list.batches.get(pull.location.batch) is some(batch)
          and audit.list.boxes.get(batch.box) is some(box)
          and line == [
            "missing",
            signed_decimal(number),
            box,
            batch.name,
            signed_decimal(pull.location.position),
            signed_decimal(team + 1),
          ]
      }
    }
  }
}

fn missing_page(progress: Progress, after: Int) -> List<Line> {
  claim shows_missing(result, progress, after)
  claim protocol.is_sendable(result)

  // Picks are numbered from 1, so the one after `after` has that index.
  indexes = progress.by_pick.find(:missing, missing_page_size, from: after)
  indexes.map(index => missing_line(progress, index))
}

fn missing_line(progress: Progress, index: Size) -> Line {
  require index < progress.places.size
  claim shows_missing_pick(result, progress.audit, index + 1)
  claim protocol.is_one_line(result) and protocol.line_size(result) <= 131

  Place { team, at } = progress.places[index]
  location = progress.audit.teams.routes[team][at].location
  list = progress.audit.list
  proof protocol.name_is_one_field(list.boxes[location.box])
  proof protocol.name_is_one_field(list.batches[location.batch].name)
  proof protocol.number_is_one_field(index + 1)
  proof protocol.number_is_one_field(location.position)
  [
    "missing",
    "{index + 1}",
    list.boxes[location.box],
    list.batches[location.batch].name,
    "{location.position}",
    "{team + 1}",
  ]
}
