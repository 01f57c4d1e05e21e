// What a PULLED does to the picks that it names, and how it's answered.
import ./protocol { Line, NamedPicks, Tag }
import ./reports { Report, unreported }

// A PULLED from the team that has its picks. The tag and the size limit how long its answer can be.
pub data TickOff { picks: NamedPicks, tag: Tag, request_size: Size }

pub const first_pull = Report { outcome: :pulled, number: 1 }

// Whether each pick that had no report is now `pulled 1`, and the others are as they were.
pub spec fn is_ticked_off(before: [Report], after: [Report]) -> Bool {
  after.size == before.size and every at, report in before {
    if report.outcome is :open and report.number == 0 {
      after[at].outcome is :pulled and after[at].number == 1
    } else {
      after[at] == report
    }
  }
}

// Given the latest report of each named pick, returns what those are to be afterward.
pub fn TickOff.applied_to(self, latest: [Report]) -> List<Report> {
  require latest.size == @picks.size
  claim result.size == latest.size

  // It's all or nothing, and always all if the request was fully padded.
  claim result == latest or is_ticked_off(latest, result)
  claim if @request_size >= protocol.max_datagram_size { is_ticked_off(latest, result) }

  // A pick that was reopened is left open, since this may be a late copy from before that report.
  ticked = latest.map(report => if report == unreported { first_pull } else { report })

  // If the answer doesn't fit, the request is refused as `needs_padding`, so nothing may change.
  text = protocol.encode(@tag, :answer(answer_lines(@picks, ticked)))
  if text.size <= @request_size { ticked } else { copy latest }
}

// Whether these lines give each pick's number, outcome and reports so far, in the order named.
pub spec fn shows_reports(lines: [[[u8]]], picks: [Int], latest: [Report]) -> Bool {
  lines.size == picks.size == latest.size and every at, report in latest {
    lines[at]
      == ["pick", signed_decimal(picks[at]), report.outcome.name, signed_decimal(report.number)]
  }
}

pub fn answer_lines(picks: NamedPicks, latest: [Report]) -> List<Line> {
  require latest.size == picks.size
  claim shows_reports(result, picks, latest) and protocol.is_sendable(result)

  List.filled_by(picks.size, at => [
    "pick",
    "{picks[at]}",
    latest[at].outcome.name,
    "{latest[at].number}",
  ])
}
