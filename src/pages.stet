// Cuts a team's route into pages. The handheld keeps the team's place, as a bookmark that comes
// with each page, so a lost reply can't make a team skip a ballot.
import codec
import sha256
import ./audit { Audit }
import ./teams { Pull }

const page_size = 10
const first_bookmark = "start"

// Whether the team has finished with its box, for this round, after this pull.
pub fn closes_box(route: [Pull], at: Size) -> Bool {
  require at < route.size

  at == route.size - 1 or not route[at].shares_visit_with(route[at + 1])
}

// Returns where the page ends that follows the first `done` pulls.
pub fn page_end(route: [Pull], done: Size) -> Size {
  require done <= route.size
  claim done <= result <= min(done + page_size, route.size)

  // A page is empty only when there's nothing left to pull.
  claim (result == done) == (done == route.size)

  // A box is left open between pages only if it fills a whole page by itself.
  claim if result > done and not closes_box(route, result - 1) {
    result == done + page_size and every at in done..result { not closes_box(route, at) }
  }

  limit = min(done + page_size, route.size)
  for at in reverse done..limit {
    if closes_box(route, at) { return at + 1 }
  }

  limit
}

// A bookmark is a count of pulls, and a check on all that decided which pulls those were. Without
// the check, one from another team or from a rehearsal would skip ballots that nobody had pulled.
// It leaves out later rounds, so that it stays good when the sample is enlarged.
pub fn bookmark(audit: Audit, team: Size, done: Size) -> Text {
  if done == 0 { return first_bookmark }
  rounds = audit.round_sizes[..audit.teams.routes[team][done - 1].round]
  list = codec.hex(audit.list.fingerprint)
  facts = "{list} {audit.sample.seed} {audit.teams.routes.size} {rounds} {team} {done}"
  "{done}-{codec.hex(sha256.sha256(facts)[..4])}"
}

// Returns how many pulls a bookmark stands for, or none if it isn't this team's in this audit.
pub fn pulls_done(audit: Audit, team: Size, given: Str) -> Size? {
  require team < audit.teams.routes.size
  claim if result is some(done) { done <= audit.teams.routes[team].size }

  if given == first_bookmark { return 0 }
  (digits, _) = given.cut('-')
  done = try Size.of(try digits.parse_digits(10))
  if done <= audit.teams.routes[team].size and given == bookmark(audit, team, done) {
    done
  } else {
    none
  }
}
