// What a PULLED does to the picks that it names, and how it's answered.
import ./protocol { Line, NamedPicks, Tag }
import ./reports { Report, unreported }

// A PULLED from the team that has its picks. The tag and the size limit how long its answer can be.
pub data TickOff { picks: NamedPicks, tag: Tag, request_size: Size }

pub const first_pull = Report { outcome: :pulled, number: 1 }

// Given the latest report of each named pick, returns what those are to be afterward.
pub fn TickOff.applied_to(self, latest: [Report]) -> List<Report> {
  require latest.size == @picks.size

  // A pick that was reopened is left open, since this may be a late copy from before that report.
  ticked = latest.map(report => if report == unreported { first_pull } else { report })

  // If the answer doesn't fit, the request is refused as `needs_padding`, so nothing may change.
  text = protocol.encode(@tag, :answer(answer_lines(@picks, ticked)))
  if text.size <= @request_size { ticked } else { copy latest }
}

pub fn answer_lines(picks: [Int], latest: [Report]) -> List<Line> {
  require latest.size == picks.size

  List.filled_by(picks.size, at => [
    "pick",
    "{picks[at]}",
    latest[at].outcome.name,
    "{latest[at].number}",
  ])
}
