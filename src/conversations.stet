// What a client is promised over several requests, in terms of the datagrams that it sends and
// gets.
part of replies

// A datagram from a client, and what the server sent back.
spec data Exchange { datagram: [u8], tag: Tag, request: Request, reply: [u8] }

// Whether the client sent a padded request about the right list, and the reply is the server's.
spec fn Exchange.is_with(self, audit: Audit) -> Bool {
  protocol.carries(@datagram, @tag, @request)
    and @datagram.size == protocol.max_datagram_size
    and @request.list == audit.list.fingerprint
    and reply_to(audit, @datagram) is some(text)
    and @reply == text
}

spec fn Exchange.asks_for_page(self, team: Int, bookmark: [u8]) -> Bool {
  @request.question is :next(asked_team, given) and asked_team == team and given == bookmark
}

// A page's `pull` lines come after `OK` and `progress`, and before `next`.
spec fn Exchange.pulls(self) -> [[[u8]]] {
  lines = protocol.lines_in(@reply)
  if lines.size >= 3 { lines[2..lines.size - 1] } else { [] }
}

// A handheld sends `start` at first, and then the bookmark on its latest page.
spec fn bookmark_after(walk: [Exchange]) -> [u8] {
  latest = walk.last() else return "start"
  next = protocol.lines_in(latest.reply).last() else return ""
  if next.size == 2 and next[0] == "next" { next[1] } else { "" }
}

// A handheld that follows its pages from `start` is given its team's route, once and in order.
pub proof fn pages_give_the_route(audit: Audit, team: Int, walk: [Exchange]) {
  require 1 <= team <= audit.teams.routes.size
  require every at, step in walk {
    step.is_with(audit) and step.asks_for_page(team, bookmark_after(walk[..at]))
  }

  route = audit.teams.routes[team - 1]
  given = walk.flat_map(step => step.pulls())
  claim given.size <= route.size
  claim every at, line in given { shows_pull(line, audit.list, route, at) }
  claim bookmark_after(walk) == pages.bookmark_for(audit, team - 1, given.size)

  // It gets to the end, and it's shown an empty page only then.
  claim given.size >= min(walk.size, route.size)
  claim if walk.last() is some(latest) and latest.pulls().size == 0 { given.size == route.size }

  if walk.last() is some(latest) {
    earlier = walk[..walk.size - 1]
    pages_give_the_route(audit, team, earlier)
    page_follows_its_bookmark(audit, team, earlier.flat_map(step => step.pulls()).size, latest)
    prove given == earlier.flat_map(step => step.pulls()) + latest.pulls()
  }
}
