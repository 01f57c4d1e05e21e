// NEXT: the page of a team's route that follows a bookmark.
import ../audit { Audit }
import ../bookmarks
import ../pages { max_pull_line_size, pull_line, shows_pull }
import ../progress { Progress }
import ../protocol { Line, Reply }

// The longest that a page's first and last lines can be, since no sample is over a million.
const max_progress_line_size = "progress 1000000 1000000\n".size
const max_next_line_size = "next 1000000-ffffffff\n".size

// A team gets the page that follows its bookmark, and no page for any other bookmark.
pub spec fn is_answer(reply: Reply, audit: Audit, team: Int, bookmark: Str) -> Bool {
  if not (1 <= team <= audit.teams.routes.size) { return reply is :refusal(:no_such_team) }
  match bookmarks.pulls_done(audit, team - 1, bookmark) {
    some(done) => reply is :answer(lines) and shows_page(lines, audit, team - 1, done)
    none => reply is :refusal(:bad_bookmark)
  }
}

pub fn answer(progress: Progress, team: Int, bookmark: Str) -> Reply {
  claim is_answer(result, progress.audit, team, bookmark)

  if not progress.has_team(team) { return :refusal(:no_such_team) }
  audit = progress.audit
  done = bookmarks.pulls_done(audit, team - 1, bookmark) else return :refusal(:bad_bookmark)
  :answer(page(audit, team - 1, done))
}

// Whether these lines go on from a team's first `done` pulls, and end with a bookmark for the rest.
pub spec fn shows_page(lines: [Line], audit: Audit, team: Int, done: Int) -> Bool {
  route = audit.teams.routes.get(team) else return false
  end = done + lines.size - 2
  0 <= done <= end <= min(done + 10, route.size)
    and (end > done or done == route.size)
    and lines[0] == ["progress", signed_decimal(done), signed_decimal(route.size)]
    and lines[lines.size - 1] == ["next", bookmarks.bookmark_for(audit, team, end)]
    and every at in done..end { shows_pull(lines[1 + at - done], audit.list, route, at) }
}

fn page(audit: Audit, team: Size, done: Size) -> List<Line> {
  require team < audit.teams.routes.size and done <= audit.teams.routes[team].size
  claim shows_page(result, audit, team, done)
  claim protocol.is_sendable(result) by { page_is_sendable(result, audit, team, done) }

  route = audit.teams.routes[team]
  end = pages.page_end(route, done)
  var lines: List<Line> = [["progress", "{done}", "{route.size}"]]
  for at in done..end {
    invariant lines.size == 1 + at - done
      and lines[0] == ["progress", signed_decimal(done), signed_decimal(route.size)]
    invariant every shown in done..at {
      shows_pull(lines[1 + shown - done], audit.list, route, shown)
    }

    lines.push(pull_line(audit.list, route, at))
  }

  lines.push(["next", bookmarks.bookmark(audit, team, end)])
  lines
}

proof fn page_is_sendable(lines: [Line], audit: Audit, team: Size, done: Size) {
  require shows_page(lines, audit, team, done)
  claim protocol.is_sendable(lines)

  pulls = lines[1..lines.size - 1]
  end = done + pulls.size
  prove every at, line in pulls {
    protocol.is_one_line(line) and protocol.line_size(line) <= max_pull_line_size
  } by {
    pages.pull_line_is_short(line, audit, team, audit.teams.routes[team], done + at)
  }

  prove pulls.sum(line => protocol.line_size(line)) <= max_pull_line_size * pulls.size
  protocol.number_is_one_field(done)
  protocol.number_is_one_field(end)
  protocol.number_is_one_field(audit.teams.routes[team].size)
  prove protocol.is_one_line(lines[0]) and protocol.line_size(lines[0]) <= max_progress_line_size
  prove protocol.is_one_line(lines[lines.size - 1])
    and protocol.line_size(lines[lines.size - 1]) <= max_next_line_size
}
