// Every answer fits in a datagram, and no field of it holds a tab or a newline.
part of replies

proof fn pull_line_is_short(line: [[u8]], audit: Audit, team: Size, pulls: [Pull], at: Int) {
  require team < audit.teams.routes.size
  require shows_pull(line, audit.list, pulls, at) and audit.teams.routes[team].has(pulls[at])
  claim protocol.is_one_line(line) and protocol.line_size(line) <= 131

  pull = pulls[at]
  batch = audit.list.batches[pull.location.batch]
  protocol.name_is_one_field(audit.list.boxes[batch.box])  // The box's name is outside text too.
  protocol.name_is_one_field(batch.name)
  protocol.number_is_one_field(pull.pick)
  protocol.number_is_one_field(batch.size)
  protocol.number_is_one_field(pull.location.position)
  protocol.number_is_one_field(pull.location.directions.count)
}

proof fn page_is_sendable(lines: [Line], audit: Audit, team: Size, done: Size) {
  require shows_page(lines, audit, team, done)
  claim protocol.is_sendable(lines)

  pulls = lines[1..lines.size - 1]
  end = done + pulls.size
  prove every at, line in pulls {
    protocol.is_one_line(line) and protocol.line_size(line) <= 131
  } by {
    pull_line_is_short(line, audit, team, audit.teams.routes[team], done + at)
  }

  prove pulls.sum(line => protocol.line_size(line)) <= 131 * pulls.size
  protocol.number_is_one_field(done)
  protocol.number_is_one_field(end)
  protocol.number_is_one_field(audit.teams.routes[team].size)
  prove protocol.is_one_line(lines[0]) and protocol.line_size(lines[0]) <= 25
  prove protocol.is_one_line(lines[lines.size - 1])
    and protocol.line_size(lines[lines.size - 1]) <= 22
}

proof fn todo_is_sendable(lines: [Line], progress: Progress, team: Size) {
  require shows_todo(lines, progress, team)
  claim protocol.is_sendable(lines)

  route = progress.audit.teams.routes[team]
  open = open_pulls(route, progress.latest)
  pulls = lines[1..]
  prove every at, line in pulls {
    protocol.is_one_line(line) and protocol.line_size(line) <= 151
  } by {
    pull_line_is_short(line[..9], progress.audit, team, open, at)
    protocol.number_is_one_field(progress.latest[open[at].pick - 1].number)
  }
}

proof fn open_pulls_are_grouped(route: [Pull], latest: [Report]) {
  require teams.is_grouped(route)
  claim teams.is_grouped(open_pulls(route, latest))

  if route.size > 0 { open_pulls_are_grouped(route[..route.size - 1], latest) }
}

proof fn open_places_have_open_pulls(
  route: [Pull],
  latest: [Report],
  outcomes: [Outcome],
  end: Int,
) {
  require 0 <= end <= route.size and outcomes.size == route.size
  require every at, pull in route { latest.get(pull.pick - 1)?.outcome == outcomes[at] }

  places = checklist.places_with(outcomes, :open, 0, end)
  open = open_pulls(route[..end], latest)
  claim places.size == open.size and outcomes[..end].count(outcome => outcome == :open) == open.size
  claim every rank, at in places { route.get(at) == open[rank] }

  if end > 0 {
    open_places_have_open_pulls(route, latest, outcomes, end - 1)
  }
}

proof fn page_follows_its_bookmark(audit: Audit, team: Int, done: Int, step: Exchange) {
  require 1 <= team <= audit.teams.routes.size and 0 <= done <= audit.teams.routes[team - 1].size
  require step.is_with(audit)
    and step.asks_for_page(team, bookmarks.bookmark_for(audit, team - 1, done))

  route = audit.teams.routes[team - 1]
  end = done + step.pulls().size
  claim end <= route.size and (end > done or done == route.size)
  claim every at, line in step.pulls() { shows_pull(line, audit.list, route, done + at) }
  claim protocol.lines_in(step.reply).last() is some(line)
    and line == ["next", bookmarks.bookmark_for(audit, team - 1, end)]

  prove answer(step.progress, step.request, step.receipt) is :answer(lines)
    and shows_page(lines, audit, team - 1, done)
  reply_is_the_answer(audit, step)
}

proof fn reply_is_the_answer(audit: Audit, step: Exchange) {
  require step.is_with(audit)
  claim if answer(step.progress, step.request, step.receipt) is :answer(lines) {
    protocol.lines_in(step.reply) == [["OK", step.tag]] + lines
  } else {
    protocol.lines_in(step.reply).size == 1
  }
}

proof fn pick_places_its_pull(audit: Audit, team: Size, at: Size, step: Exchange) {
  require team < audit.teams.routes.size and at < audit.teams.routes[team].size
  require step.is_with(audit)
  require step.request.question is :pick(number) and number == audit.teams.routes[team][at].pick

  pull = audit.teams.routes[team][at]
  told = protocol.lines_in(step.reply)
  claim told.size == 16
    and told[1] == ["pick", signed_decimal(pull.pick)]
    and shows_place(told[7..15], audit.list, team, pull)

  reply_is_the_answer(audit, step)
}
