// The answers to STATUS and MISSING. They agree with each other and with PICK, since a
// Progress's checklists always agree with its reports.
part of replies

const missing_page_size = 10

// Whether these lines count some picks' outcomes, and say how many rounds their routes have
// finished.
spec fn shows_status(
  lines: [Line],
  progress: Progress,
  outcomes: [Outcome],
  routes: [List<Pull>],
) -> Bool {
  lines.size == 4
    and lines[0] == ["pulled", signed_decimal(outcomes.count(outcome => outcome == :pulled))]
    and lines[1] == ["missing", signed_decimal(outcomes.count(outcome => outcome == :missing))]
    and lines[2] == ["open", signed_decimal(outcomes.count(outcome => outcome == :open))]
    and any rounds: Int {
      progress.has_finished(routes, rounds) and lines[3] == ["finished", signed_decimal(rounds)]
    }
}

fn status(checklist: Checklist, rounds_finished: Int) -> List<Line> {
  claim protocol.is_sendable(result)

  [
    ["pulled", "{checklist.count(:pulled)}"],
    ["missing", "{checklist.count(:missing)}"],
    ["open", "{checklist.count(:open)}"],
    ["finished", "{rounds_finished}"],
  ]
}

// Whether these lines are the first ten missing picks above `after`, or as many as there are.
spec fn shows_missing(lines: [Line], progress: Progress, after: Int) -> Bool {
  indexes = checklist.places_with(progress.by_pick.outcomes, :missing, after, progress.latest.size)
  lines.size == min(10, indexes.size)
    and every at, line in lines { shows_missing_pick(line, progress.audit, indexes[at] + 1) }
}

spec fn shows_missing_pick(line: [[u8]], audit: Audit, number: Int) -> Bool {
  every team, route in audit.teams.routes {
    every pull in route {
      if pull.pick == number {
        audit.list.batches.get(pull.location.batch) is some(batch)
          and audit.list.boxes.get(batch.box) is some(box)
          and line == [
            "missing",
            signed_decimal(number),
            box,
            batch.name,
            signed_decimal(pull.location.position),
            signed_decimal(team + 1),
          ]
      }
    }
  }
}

fn missing_page(progress: Progress, after: Int) -> List<Line> {
  claim shows_missing(result, progress, after)
  claim protocol.is_sendable(result)

  // Picks are numbered from 1, so the one after `after` has that index.
  indexes = progress.by_pick.find(:missing, missing_page_size, from: after)
  indexes.map(index => missing_line(progress, index))
}

fn missing_line(progress: Progress, index: Size) -> Line {
  require index < progress.places.size
  claim shows_missing_pick(result, progress.audit, index + 1)
  claim protocol.is_one_line(result) and protocol.line_size(result) <= 131

  Place { team, at } = progress.places[index]
  location = progress.audit.teams.routes[team][at].location
  list = progress.audit.list
  proof protocol.name_is_one_field(list.boxes[location.box])
  proof protocol.name_is_one_field(list.batches[location.batch].name)
  proof protocol.number_is_one_field(index + 1)
  proof protocol.number_is_one_field(location.position)
  [
    "missing",
    "{index + 1}",
    list.boxes[location.box],
    list.batches[location.batch].name,
    "{location.position}",
    "{team + 1}",
  ]
}
