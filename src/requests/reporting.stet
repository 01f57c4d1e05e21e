// REPORT and PULLED: who may send them, what a PULLED does to its picks, and how they're answered.
// `change_in` finds what's to be saved, the save returns a Receipt, and `answer` goes by that.
import ../audit { Audit }
import ../progress { Progress }
import ../protocol { Line, NamedPicks, Refusal, Reply, Request, Submission, Tag, Update }
import ../reports { Report, unreported }

// What a datagram asks to have saved.
pub data Change { update: Update, limit: ReplyLimit }

// A reply has to repeat its request's tag, and be no larger than that request.
pub data ReplyLimit { tag: Tag, max_size: Size }

// What came of saving a change. It's empty for a datagram that had none.
pub data Receipt {
  latest: List<Report> = [],    // each named pick's latest report, as the save left it
  needs_padding: Bool = false,  // whether nothing was changed because the answer wouldn't fit
}

// Returns the change in a datagram, unless it's to be refused whatever has been reported so far.
pub fn change_in(progress: Progress, datagram: [u8]) -> Change? uses nothing {
  claim never panics
  claim terminates

  // Only a pick's own team can report on it, and only with this audit's list and seed.
  claim if result is some(change) {
    protocol.parse(datagram) is some(envelope)
      and envelope.request is some(request)
      and request.list == progress.audit.list.fingerprint
      and request.question is :submit(submission)
      and may_report(progress.audit, submission)
      and change.update == submission.update
      and change.limit == ReplyLimit { tag: envelope.tag, max_size: datagram.size }
  }

  // Every such report is passed on.
  claim every tag: Tag {
    every request: Request {
      if protocol.carries(datagram, tag, request)
          and request.list == progress.audit.list.fingerprint
          and request.question is :submit(submission)
          and may_report(progress.audit, submission) {
        result is some(change) and change.update == submission.update
      }
    }
  }

  envelope = try protocol.parse(datagram)
  request = try envelope.request
  if request.list != progress.audit.list.fingerprint { return none }
  :submit(submission) = request.question else return none
  if refusal_of(progress, submission) is not none { return none }

  limit = ReplyLimit { tag: envelope.tag, max_size: datagram.size }
  Change { update: submission.update, limit }
}

// Whether a submission has the audit's seed, and each of its picks is in its team's route.
pub spec fn may_report(audit: Audit, submission: Submission) -> Bool {
  route = audit.teams.routes.get(submission.team - 1) else return false
  submission.seed == audit.sample.seed and every pick in submission.update.picks() {
    any pull in route { pull.pick == pick }
  }
}

// The first reason that applies to any of the picks.
fn refusal_of(progress: Progress, submission: Submission) -> Refusal? {
  claim (result is none) == may_report(progress.audit, submission)

  Submission { seed, team, update } = submission
  picks = update.picks()
  if seed != progress.audit.sample.seed { return :wrong_seed }
  if not progress.has_team(team) { return :no_such_team }
  if not picks.all(pick => progress.has_pick(pick)) { return :no_such_pick }
  if picks.any(pick => progress.places[pick - 1].team != team - 1) { return :not_your_pick }
  none
}

const first_pull = Report { outcome: :pulled, number: 1 }

// Whether each pick that had no report is now `pulled 1`, and the others are as they were.
pub spec fn is_ticked_off(before: [Report], after: [Report]) -> Bool {
  after.size == before.size and every at, report in before {
    if report.outcome is :open and report.number == 0 {
      after[at].outcome is :pulled and after[at].number == 1
    } else {
      after[at] == report
    }
  }
}

// Works out what a PULLED makes of its picks, given the latest report of each.
pub fn tick_off(picks: NamedPicks, before: [Report], limit: ReplyLimit) -> Receipt {
  require before.size == picks.size
  claim result.latest.size == before.size

  // It's all or nothing, and always all if the request was fully padded.
  claim if result.needs_padding {
    result.latest == before and limit.max_size < protocol.max_datagram_size
  } else {
    is_ticked_off(before, result.latest)
  }

  // A pick that was reopened is left open, since this may be a late copy from before that report.
  after = before.map(report => if report == unreported { first_pull } else { report })

  // A refused report changes nothing, so the answer has to be measured before the save.
  if protocol.encode(limit.tag, :answer(pick_lines(picks, after))).size > limit.max_size {
    return Receipt { latest: copy before, needs_padding: true }
  }

  Receipt { latest: after }
}

pub spec fn is_answer(
  reply: Reply,
  audit: Audit,
  submission: Submission,
  receipt: Receipt,
) -> Bool {
  match submission.update {
    // A REPORT gets `OK` exactly when it's from its pick's team, and is the one that's saved.
    :report(_, report) => {
      if may_report(audit, submission) and receipt.latest == [report] and report.number >= 1 {
        reply is :answer(lines)
          and lines == [["outcome", report.outcome.name, signed_decimal(report.number)]]
      } else {
        reply is :refusal(_)
      }
    }
    // A PULLED gets `OK` only if it's from its picks' team, and shows what the save left.
    :pulled(picks) => match reply {
      :answer(lines) =>
        may_report(audit, submission) and shows_reports(lines, picks, receipt.latest)
      :refusal(_) => true
    }
  }
}

pub fn answer(progress: Progress, submission: Submission, receipt: Receipt) -> Reply {
  claim is_answer(result, progress.audit, submission, receipt)

  if refusal_of(progress, submission) is some(reason) { return :refusal(reason) }
  match submission.update {
    :report(_, report) if receipt.latest == [report] and report.number >= 1 =>
      :answer([outcome_line(report)])
    :report(_, _) => :refusal(:out_of_step)
    :pulled(picks) if receipt.latest.size == picks.size and not receipt.needs_padding =>
      :answer(pick_lines(picks, receipt.latest))
    :pulled(_) => :refusal(:needs_padding)
  }
}

const max_outcome_line_size = "outcome missing \n".size + protocol.max_number_size

pub fn outcome_line(report: Report) -> Line {
  claim result == ["outcome", report.outcome.name, signed_decimal(report.number)]
  claim protocol.is_one_line(result) and protocol.line_size(result) <= max_outcome_line_size

  proof protocol.number_is_one_field(report.number)
  ["outcome", report.outcome.name, "{report.number}"]
}

// Whether these lines give each pick's number, outcome and reports so far, in the order named.
pub spec fn shows_reports(lines: [[[u8]]], picks: [Int], latest: [Report]) -> Bool {
  lines.size == picks.size == latest.size and every at, report in latest {
    lines[at]
      == ["pick", signed_decimal(picks[at]), report.outcome.name, signed_decimal(report.number)]
  }
}

fn pick_lines(picks: NamedPicks, latest: [Report]) -> List<Line> {
  require latest.size == picks.size
  claim shows_reports(result, picks, latest) and protocol.is_sendable(result)

  List.filled_by(picks.size, at => [
    "pick",
    "{picks[at]}",
    latest[at].outcome.name,
    "{latest[at].number}",
  ])
}
