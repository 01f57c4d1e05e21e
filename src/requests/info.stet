// INFO: the list's totals, and the audit's terms and size.
import ../audit { Audit }
import ../protocol { Reply }

pub fn answer(audit: Audit) -> Reply {
  claim result is :answer(lines) and protocol.is_sendable(lines)

  :answer([
    ["boxes", "{audit.list.boxes.size}"],
    ["batches", "{audit.list.batches.size}"],
    ["ballots", "{audit.list.ballot_count}"],
    ["seed", audit.sample.seed],
    ["sample", "{audit.sample.picks.size}"],
    ["rounds", "{audit.round_sizes.size}"],
    ["teams", "{audit.teams.routes.size}"],
  ])
}
