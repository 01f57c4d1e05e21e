// PICK: how one pick was drawn, where it is, and what has become of it.
import codec
import sha256
import ../batch_list { BatchList }
import ../progress { Progress }
import ../protocol { Line, Reply }
import ../sample
import ../teams { Pull }
import ./reporting

// An observer can ask about every pick in the sample, and no other.
pub spec fn is_answer(reply: Reply, progress: Progress, number: Int) -> Bool {
  if 1 <= number <= progress.audit.sample.picks.size {
    reply is :answer(lines) and shows_derivation(lines, progress, number)
  } else {
    reply is :refusal(:no_such_pick)
  }
}

pub fn answer(progress: Progress, number: Int) -> Reply {
  claim is_answer(result, progress, number)

  if not progress.has_pick(number) { return :refusal(:no_such_pick) }
  :answer(derivation(progress, number))
}

// Whether these lines say how a pick was drawn, place it as the route that has it does, and give
// its latest report.
spec fn shows_derivation(lines: [Line], progress: Progress, number: Int) -> Bool {
  audit = progress.audit
  pick = audit.sample.picks.get(number - 1) else return false
  report = progress.latest.get(number - 1) else return false
  input = audit.sample.seed + "," + signed_decimal(pick.draw)
  lines.size == 15
    and lines[0] == ["pick", signed_decimal(number)]
    and lines[1] == ["draw", signed_decimal(pick.draw)]
    and lines[2] == ["input", input]
    and lines[3] == ["sha256", codec.hex_of(sha256.sha256_of(input))]
    and lines[4] == ["ballots", signed_decimal(audit.list.ballot_count)]
    and lines[5] == ["ballot", signed_decimal(pick.ballot)]
    and lines[14] == ["outcome", report.outcome.name, signed_decimal(report.number)]
    and every team, route in audit.teams.routes {
      every pull in route {
        if pull.pick == number { shows_place(lines[6..14], audit.list, team, pull) }
      }
    }
}

pub spec fn shows_place(lines: [[[u8]]], list: BatchList, team: Int, pull: Pull) -> Bool {
  location = pull.location
  batch = list.batches.get(location.batch) else return false
  box = list.boxes.get(batch.box) else return false
  lines.size == 8
    and lines[0] == ["box", box]
    and lines[1] == ["batch", batch.name]
    and lines[2]
      == ["before", signed_decimal(list.batches[..location.batch].sum(other => other.size))]
    and lines[3] == ["size", signed_decimal(batch.size)]
    and lines[4] == ["position", signed_decimal(location.position)]
    and lines[5]
      == ["count", location.directions.end.name, signed_decimal(location.directions.count)]
    and lines[6] == ["round", signed_decimal(pull.round)]
    and lines[7] == ["team", signed_decimal(team + 1)]
}

// Each step from the seed to a ballot's place, so that an observer can repeat them.
fn derivation(progress: Progress, number: Int) -> List<Line> {
  require 1 <= number <= progress.audit.sample.picks.size
  claim shows_derivation(result, progress, number)
  claim protocol.is_sendable(result)

  audit = progress.audit
  pick = audit.sample.picks[number - 1]
  location = audit.list.locate(pick.ballot)
  batch = audit.list.batches[location.batch]
  proof audit.every_pick_is_in_a_route(number)
  team = audit.teams.owners.get(location.box) else panic("every box with a pick has an owner")
  proof protocol.name_is_one_field(audit.list.boxes[location.box])
  proof protocol.name_is_one_field(batch.name)
  proof codec.hex_digits_match_bytes(sample.hash_of(audit.sample.seed, pick.draw))
  [
    ["pick", "{number}"],
    ["draw", "{pick.draw}"],
    ["input", sample.hash_input(audit.sample.seed, pick.draw)],
    ["sha256", codec.hex(sample.hash_of(audit.sample.seed, pick.draw))],
    ["ballots", "{audit.list.ballot_count}"],
    ["ballot", "{pick.ballot}"],
    ["box", audit.list.boxes[location.box]],
    ["batch", batch.name],
    ["before", "{pick.ballot - location.position}"],
    ["size", "{batch.size}"],
    ["position", "{location.position}"],
    ["count", location.directions.end.name, "{location.directions.count}"],
    ["round", "{audit.round_of(number)}"],
    ["team", "{team + 1}"],
    reporting.outcome_line(progress.latest[number - 1]),
  ]
}
