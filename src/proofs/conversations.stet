// What a single exchange tells a client, from which conversations.stet proves its promises.
part of replies

proof fn page_follows_its_bookmark(audit: Audit, team: Int, done: Int, step: Exchange) {
  require 1 <= team <= audit.teams.routes.size and 0 <= done <= audit.teams.routes[team - 1].size
  require step.is_with(audit)
    and step.asks_for_page(team, bookmarks.bookmark_for(audit, team - 1, done))

  route = audit.teams.routes[team - 1]
  end = done + step.pulls().size
  claim end <= route.size and (end > done or done == route.size)
  claim every at, line in step.pulls() { shows_pull(line, audit.list, route, done + at) }
  claim protocol.lines_in(step.reply).last() is some(line)
    and line == ["next", bookmarks.bookmark_for(audit, team - 1, end)]

  prove answer(step.progress, step.request, step.receipt) is :answer(lines)
    and shows_page(lines, audit, team - 1, done)
  reply_is_the_answer(audit, step)
}

proof fn reply_is_the_answer(audit: Audit, step: Exchange) {
  require step.is_with(audit)
  claim if answer(step.progress, step.request, step.receipt) is :answer(lines) {
    protocol.lines_in(step.reply) == [["OK", step.tag]] + lines
  } else {
    protocol.lines_in(step.reply).size == 1
  }
}

proof fn pick_places_its_pull(audit: Audit, team: Size, at: Size, step: Exchange) {
  require team < audit.teams.routes.size and at < audit.teams.routes[team].size
  require step.is_with(audit)
  require step.request.question is :pick(number) and number == audit.teams.routes[team][at].pick

  pull = audit.teams.routes[team][at]
  told = protocol.lines_in(step.reply)
  claim told.size == 16
    and told[1] == ["pick", signed_decimal(pull.pick)]
    and shows_place(told[7..15], audit.list, team, pull)

  reply_is_the_answer(audit, step)
}
