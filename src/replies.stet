// Works out the reply to a datagram. Nothing here changes any state. A report is saved first, by
// live.stet.
part conversations, outcome_pages, proofs/conversations

import codec
import sha256
import ./audit { Audit }
import ./batch_list { BatchList }
import ./bookmarks
import ./checklist { Checklist }
import ./pages { shows_pull }
import ./progress { Place, Progress }
import ./protocol { Line, Reply, Request, Tag }
import ./reports { Outcome, Report }
import ./requests/next { shows_page }
import ./requests/reporting { Change, Receipt }
import ./requests/todo { open_pulls, shows_open_pull }
import ./sample
import ./teams { Pull }

// Returns none if nothing should be sent. If the datagram has a change, `receipt` is what came of
// saving it. `progress` may have newer reports by now.
pub fn reply_to(progress: Progress, datagram: [u8], receipt: Receipt) -> Text? uses nothing {
  spec audit = progress.audit
  claim never panics
  claim terminates

  // A sender's address can be forged, so larger replies could be used to flood someone else.
  claim if result is some(reply) { reply.size <= datagram.size }

  // A request is refused as the wrong list's exactly when it's based on a different one.
  claim every tag: Tag {
    every request: Request {
      if protocol.carries(datagram, tag, request) {
        result is some(reply)
          and (reply == "ERR\t" + tag + "\twrong_list\n")
            == (request.list != audit.list.fingerprint)
      }
    }
  }

  // Nothing is answered without the whole of the right list's fingerprint.
  claim if result is some(reply) and not reply.starts_with("ERR\t") {
    codec.hex_decoded(datagram.word_list()[2]) is some(list) and list == audit.list.fingerprint[..]
  }

  // A request that's fully padded gets its whole answer, and never `needs_padding`. For PULLED,
  // that also takes `pulled_is_answered_as_saved`.
  claim every tag: Tag {
    every request: Request {
      if protocol.carries(datagram, tag, request) and datagram.size >= protocol.max_datagram_size {
        result == protocol.encode(tag, answer(progress, request, receipt))
      }
    }
  }

  envelope = try protocol.parse(datagram)
  reply: Reply = if envelope.request is some(request) {
    answer(progress, request, receipt)
  } else {
    :refusal(:bad_request)
  }

  text = protocol.encode(envelope.tag, reply)
  if text.size <= datagram.size { return text }
  hint = protocol.encode(envelope.tag, :refusal(:needs_padding))
  if hint.size <= datagram.size { hint } else { none }
}

fn answer(progress: Progress, request: Request, receipt: Receipt) -> Reply {
  spec audit = progress.audit

  // A request is refused as the wrong list's exactly when it's based on a different one.
  claim (result is :refusal(:wrong_list)) == (request.list != audit.list.fingerprint)

  claim if result is :answer(lines) { protocol.is_sendable(lines) }

  // An observer can ask about every pick in the sample, and no other.
  claim if request.list == audit.list.fingerprint and request.question is :pick(number) {
    if 1 <= number <= audit.sample.picks.size {
      result is :answer(lines) and shows_derivation(lines, progress, number)
    } else {
      result is :refusal(:no_such_pick)
    }
  }

  claim if request.list == audit.list.fingerprint and request.question is :next(team, bookmark) {
    next.is_answer(result, audit, team, bookmark)
  }

  claim if request.list == audit.list.fingerprint and request.question is :todo(team) {
    todo.is_answer(result, progress, team)
  }

  claim if request.list == audit.list.fingerprint and request.question is :team_status(team) {
    if 1 <= team <= audit.teams.routes.size {
      result is :answer(lines)
        and shows_status(lines, progress, progress.by_route[team - 1].outcomes, [
          audit.teams.routes[team - 1],
        ])
    } else {
      result is :refusal(:no_such_team)
    }
  }

  claim if request.list == audit.list.fingerprint and request.question is :status {
    result is :answer(lines)
      and shows_status(lines, progress, progress.by_pick.outcomes, audit.teams.routes)
  }

  claim if request.list == audit.list.fingerprint and request.question is :missing(after) {
    result is :answer(lines) and shows_missing(lines, progress, after)
  }

  claim if request.list == audit.list.fingerprint and request.question is :submit(submission) {
    reporting.is_answer(result, audit, submission, receipt)
  }

  claim if result is :refusal(:needs_padding) {
    request.question is :submit(submission) and submission.update is :pulled(_)
  }

  if request.list != progress.audit.list.fingerprint { return :refusal(:wrong_list) }
  match request.question {
    :info => :answer(summary(progress.audit))
    :pick(number) if progress.has_pick(number) => :answer(derivation(progress, number))
    :pick(_) => :refusal(:no_such_pick)
    :next(team, bookmark) => next.answer(progress, team, bookmark)
    :todo(team) => todo.answer(progress, team)
    :status => :answer(status(progress.by_pick, progress.rounds_finished()))
    :team_status(team) if progress.has_team(team) =>
      :answer(status(progress.by_route[team - 1], progress.rounds_finished_by(team - 1)))
    :team_status(_) => :refusal(:no_such_team)
    :missing(after) => :answer(missing_page(progress, after))
    :submit(submission) => reporting.answer(progress, submission, receipt)
  }
}

fn summary(audit: Audit) -> List<Line> {
  claim protocol.is_sendable(result)

  [
    ["boxes", "{audit.list.boxes.size}"],
    ["batches", "{audit.list.batches.size}"],
    ["ballots", "{audit.list.ballot_count}"],
    ["seed", audit.sample.seed],
    ["sample", "{audit.sample.picks.size}"],
    ["rounds", "{audit.round_sizes.size}"],
    ["teams", "{audit.teams.routes.size}"],
  ]
}

// Whether these lines say how a pick was drawn, place it as the route that has it does, and give
// its latest report.
spec fn shows_derivation(lines: [Line], progress: Progress, number: Int) -> Bool {
  audit = progress.audit
  pick = audit.sample.picks.get(number - 1) else return false
  report = progress.latest.get(number - 1) else return false
  input = audit.sample.seed + "," + signed_decimal(pick.draw)
  lines.size == 15
    and lines[0] == ["pick", signed_decimal(number)]
    and lines[1] == ["draw", signed_decimal(pick.draw)]
    and lines[2] == ["input", input]
    and lines[3] == ["sha256", codec.hex_of(sha256.sha256_of(input))]
    and lines[4] == ["ballots", signed_decimal(audit.list.ballot_count)]
    and lines[5] == ["ballot", signed_decimal(pick.ballot)]
    and lines[14] == ["outcome", report.outcome.name, signed_decimal(report.number)]
    and every team, route in audit.teams.routes {
      every pull in route {
        if pull.pick == number { shows_place(lines[6..14], audit.list, team, pull) }
      }
    }
}

spec fn shows_place(lines: [[[u8]]], list: BatchList, team: Int, pull: Pull) -> Bool {
  location = pull.location
  batch = list.batches.get(location.batch) else return false
  box = list.boxes.get(batch.box) else return false
  lines.size == 8
    and lines[0] == ["box", box]
    and lines[1] == ["batch", batch.name]
    and lines[2]
      == ["before", signed_decimal(list.batches[..location.batch].sum(other => other.size))]
    and lines[3] == ["size", signed_decimal(batch.size)]
    and lines[4] == ["position", signed_decimal(location.position)]
    and lines[5]
      == ["count", location.directions.end.name, signed_decimal(location.directions.count)]
    and lines[6] == ["round", signed_decimal(pull.round)]
    and lines[7] == ["team", signed_decimal(team + 1)]
}

// Each step from the seed to a ballot's place, so that an observer can repeat them.
fn derivation(progress: Progress, number: Int) -> List<Line> {
  require 1 <= number <= progress.audit.sample.picks.size
  claim shows_derivation(result, progress, number)
  claim protocol.is_sendable(result)

  audit = progress.audit
  pick = audit.sample.picks[number - 1]
  location = audit.list.locate(pick.ballot)
  batch = audit.list.batches[location.batch]
  proof audit.every_pick_is_in_a_route(number)
  team = audit.teams.owners.get(location.box) else panic("every box with a pick has an owner")
  proof protocol.name_is_one_field(audit.list.boxes[location.box])
  proof protocol.name_is_one_field(batch.name)
  proof codec.hex_digits_match_bytes(sample.hash_of(audit.sample.seed, pick.draw))
  [
    ["pick", "{number}"],
    ["draw", "{pick.draw}"],
    ["input", sample.hash_input(audit.sample.seed, pick.draw)],
    ["sha256", codec.hex(sample.hash_of(audit.sample.seed, pick.draw))],
    ["ballots", "{audit.list.ballot_count}"],
    ["ballot", "{pick.ballot}"],
    ["box", audit.list.boxes[location.box]],
    ["batch", batch.name],
    ["before", "{pick.ballot - location.position}"],
    ["size", "{batch.size}"],
    ["position", "{location.position}"],
    ["count", location.directions.end.name, "{location.directions.count}"],
    ["round", "{audit.round_of(number)}"],
    ["team", "{team + 1}"],
    reporting.outcome_line(progress.latest[number - 1]),
  ]
}
