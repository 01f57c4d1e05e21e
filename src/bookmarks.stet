// A handheld keeps its team's place as a bookmark that comes with each page, so a lost reply can't
// make a team skip a ballot.
part proofs/bookmarks

import codec
import sha256
import ./audit { Audit }
import ./sample { SampleSize }

const first_bookmark = "start"

// A bookmark is a count of pulls, and a check on all that decided which pulls those were. Without
// the check, one from another team or from a rehearsal would skip ballots that nobody had pulled.
pub fn bookmark(audit: Audit, team: Size, done: Size) -> Text {
  require team < audit.teams.routes.size and done <= audit.teams.routes[team].size
  claim result == bookmark_for(audit, team, done)

  if done == 0 { return first_bookmark }

  // This leaves out later rounds, so that the bookmark stays good when the sample is enlarged.
  rounds = audit.round_sizes[..audit.teams.routes[team][done - 1].round]
  list = codec.hex(audit.list.fingerprint)
  sizes = rounds.map(size => "{size}").join(", ")
  facts = "{list} {audit.sample.seed} {audit.teams.routes.size} [{sizes}] {team} {done}"
  "{done}-{codec.hex(sha256.sha256(facts)[..4])}"
}

pub spec fn bookmark_for(audit: Audit, team: Int, done: Int) -> [u8] {
  require 0 <= team < audit.teams.routes.size and 0 <= done <= audit.teams.routes[team].size
  claim 1 <= result.size <= decimal(done).size + 9
  claim every b in result { b is 'a'..='z' | '0'..='9' | '-' }

  if done == 0 { return "start" }
  decimal(done) + "-" + codec.hex_of(sha256.sha256_of(checked_text(audit, team, done))[..4])
}

// The text whose hash is a bookmark's check.
spec fn checked_text(audit: Audit, team: Int, done: Int) -> [u8] {
  require 0 <= team < audit.teams.routes.size and 1 <= done <= audit.teams.routes[team].size

  terms = codec.hex_of(audit.list.fingerprint) + " " + audit.sample.seed
  sizes = comma_separated(rounds_begun(audit, team, done))
  place = decimal(team) + " " + decimal(done)
  terms + " " + decimal(audit.teams.routes.size) + " [" + sizes + "] " + place
}

// The size of each round that a team has begun, once it has made `done` pulls.
spec fn rounds_begun(audit: Audit, team: Int, done: Int) -> [SampleSize] {
  require 0 <= team < audit.teams.routes.size and 1 <= done <= audit.teams.routes[team].size

  audit.round_sizes[..audit.teams.routes[team][done - 1].round]
}

spec fn comma_separated(sizes: [SampleSize]) -> [u8] {
  sizes.map(size => signed_decimal(size)).join(", ")
}

// Returns how many pulls a bookmark stands for, or none if it isn't this team's in this audit.
pub fn pulls_done(audit: Audit, team: Size, given: Str) -> Size? {
  require team < audit.teams.routes.size
  claim if result is some(done) { done <= audit.teams.routes[team].size }
  claim every done in 0..=audit.teams.routes[team].size {
    (result == done) == (given == bookmark_for(audit, team, done))
  }

  if given == first_bookmark { return 0 }
  (digits, _) = given.cut('-')
  done = try Size.of(try digits.parse_digits(10))
  if done <= audit.teams.routes[team].size and given == bookmark(audit, team, done) {
    done
  } else {
    none
  }
}

// A handheld's bookmark stands for the same pulls after the sample is enlarged.
pub proof fn bookmark_survives_new_rounds(earlier: Audit, later: Audit, team: Size, done: Size) {
  require later.continues(earlier)
  require team < earlier.teams.routes.size and done <= earlier.teams.routes[team].size
  claim pulls_done(later, team, bookmark(earlier, team, done)) == done
  claim later.teams.routes[team][..done] == earlier.teams.routes[team][..done]
}

// Two bookmarks hash the same text only if they agree on all that decided their pulls.
pub proof fn check_covers_all_that_decided_the_pulls(
  a: Audit,
  a_team: Size,
  a_done: Size,
  b: Audit,
  b_team: Size,
  b_done: Size,
) {
  require a_team < a.teams.routes.size and 1 <= a_done <= a.teams.routes[a_team].size
  require b_team < b.teams.routes.size and 1 <= b_done <= b.teams.routes[b_team].size
  require checked_text(a, a_team, a_done) == checked_text(b, b_team, b_done)
  claim a.list.fingerprint == b.list.fingerprint and a.sample.seed == b.sample.seed
  claim a.teams.routes.size == b.teams.routes.size and a_team == b_team and a_done == b_done
  claim rounds_begun(a, a_team, a_done) == rounds_begun(b, b_team, b_done)

  checked_text_reads_back(a, a_team, a_done)
  checked_text_reads_back(b, b_team, b_done)
  sizes_read_back(rounds_begun(a, a_team, a_done))
  sizes_read_back(rounds_begun(b, b_team, b_done))
}
