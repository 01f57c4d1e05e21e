// What a client is promised over several requests, in terms of the datagrams that are exchanged.
part of replies

// A datagram from a client, and what the server sent back. `progress` is the server's at that time,
// so anything may be reported between one exchange and the next.
spec data Exchange {
  datagram: [u8],
  tag: Tag,
  request: Request,
  progress: Progress,
  receipt: Receipt,
  reply: [u8],
}

// Whether the client sent a padded request about the right list, and the reply is the server's.
spec fn Exchange.is_with(self, audit: Audit) -> Bool {
  protocol.carries(@datagram, @tag, @request)
    and @datagram.size == protocol.max_datagram_size
    and @request.list == audit.list.fingerprint
    and identical(@progress.audit, audit)
    and reply_to(@progress, @datagram, @receipt) is some(text)
    and @reply == text
}

spec fn Exchange.asks_for_page(self, team: Int, bookmark: [u8]) -> Bool {
  @request.question is :next(asked_team, given) and asked_team == team and given == bookmark
}

// A page's `pull` lines come after `OK` and `progress`, and before `next`.
spec fn Exchange.pulls(self) -> [[[u8]]] {
  lines = protocol.lines_in(@reply)
  if lines.size >= 3 { lines[2..lines.size - 1] } else { [] }
}

// A handheld sends `start` at first, and then the bookmark on its latest page.
spec fn bookmark_after(walk: [Exchange]) -> [u8] {
  latest = walk.last() else return "start"
  next = protocol.lines_in(latest.reply).last() else return ""
  if next.size == 2 and next[0] == "next" { next[1] } else { "" }
}

// A handheld that follows its pages from `start` is given its team's route, once and in order.
pub proof fn pages_give_the_route(audit: Audit, team: Int, walk: [Exchange]) {
  require 1 <= team <= audit.teams.routes.size
  require every at, step in walk {
    step.is_with(audit) and step.asks_for_page(team, bookmark_after(walk[..at]))
  }

  route = audit.teams.routes[team - 1]
  given = walk.flat_map(step => step.pulls())
  claim given.size <= route.size
  claim every at, line in given { shows_pull(line, audit.list, route, at) }
  claim bookmark_after(walk) == bookmarks.bookmark_for(audit, team - 1, given.size)

  // It gets to the end, and it's shown an empty page only then.
  claim given.size >= min(walk.size, route.size)
  claim if walk.last() is some(latest) and latest.pulls().size == 0 { given.size == route.size }

  if walk.last() is some(latest) {
    earlier = walk[..walk.size - 1]
    pages_give_the_route(audit, team, earlier)
    page_follows_its_bookmark(audit, team, earlier.flat_map(step => step.pulls()).size, latest)

    // The latest page goes on from where the earlier ones stopped.
    prove given == earlier.flat_map(step => step.pulls()) + latest.pulls()
  }
}

// An observer who asks about a `pull` line's pick is told the same place, and the team that got it.
pub proof fn next_and_pick_agree(audit: Audit, team: Int, next: Exchange, at: Int, pick: Exchange) {
  require next.is_with(audit) and next.request.question is :next(asked, _) and asked == team
  require 0 <= at < next.pulls().size and next.pulls()[at].size >= 2
  require pick.is_with(audit)
  require pick.request.question is :pick(number) and next.pulls()[at][1].parse_digits(10) == number

  pull = next.pulls()[at]
  told = protocol.lines_in(pick.reply)
  claim pull.size == 9
    and told.size == 16
    and told[1] == ["pick", pull[1]]
    and told[7] == ["box", pull[2]]
    and told[8] == ["batch", pull[3]]
    and told[10] == ["size", pull[4]]
    and told[11] == ["position", pull[5]]
    and told[12] == ["count", pull[6], pull[7]]
    and told[14] == ["team", signed_decimal(team)]

  reply_is_the_answer(audit, next)
  if next.request.question is :next(_, bookmark) {
    prove 1 <= team <= audit.teams.routes.size
    prove bookmarks.pulls_done(audit, team - 1, bookmark) is not none
    if bookmarks.pulls_done(audit, team - 1, bookmark) is some(done) {
      page_follows_its_bookmark(audit, team, done, next)
      prove shows_pull(pull, audit.list, audit.teams.routes[team - 1], done + at)
      number_reads_back(audit.teams.routes[team - 1][done + at].pick, 0)
      pick_places_its_pull(audit, team - 1, done + at, pick)
    }
  }
}

// Nobody is sent for a ballot that's been dealt with, or told to stop while one is left.
pub proof fn todo_lists_only_open_picks(audit: Audit, team: Int, step: Exchange) {
  require 1 <= team <= audit.teams.routes.size
  require step.is_with(audit) and step.request.question is :todo(asked) and asked == team

  route = audit.teams.routes[team - 1]
  told = protocol.lines_in(step.reply)
  claim told.size >= 2
  claim every line in told[2..] {
    any pull in route {
      line[1] == signed_decimal(pull.pick) and step.progress.outcome_of(pull.pick) == :open
    }
  }

  claim (told.size == 2) == every pull in route { step.progress.outcome_of(pull.pick) != :open }

  reply_is_the_answer(audit, step)
  open = open_pulls(route, step.progress.latest)
  prove every at, line in told[2..] { shows_open_pull(line, step.progress, open, at) }
}

// A PULLED that's passed on to the store is either saved whole and answered with what was saved, or
// is told to add padding and changes nothing. `before` is its picks' reports as the save finds
// them.
pub proof fn pulled_is_answered_as_saved(
  progress: Progress,
  datagram: [u8],
  change: Change,
  picks: NamedPicks,
  before: [Report],
) {
  require datagram.size <= protocol.max_datagram_size and before.size == picks.size
  require reporting.change_in(progress, datagram) == change and change.update == :pulled(picks)

  tag = change.limit.tag
  receipt = reporting.tick_off(picks, before, change.limit)
  claim reply_to(progress, datagram, receipt) is some(reply)
    and if reply == "ERR\t" + tag + "\tneeds_padding\n" {
      receipt.latest == before and datagram.size < protocol.max_datagram_size
    } else {
      told = protocol.lines_in(reply)
      told.size >= 1
        and told[0] == ["OK", tag]
        and reporting.shows_reports(told[1..], picks, receipt.latest)
        and reporting.is_ticked_off(before, receipt.latest)
    }
}
