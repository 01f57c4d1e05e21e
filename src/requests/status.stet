// STATUS: how many picks have each outcome, and how many rounds are finished.
import ../checklist { Checklist }
import ../progress { Progress }
import ../protocol { Line, Reply }
import ../reports { Outcome }
import ../teams { Pull }

pub spec fn is_answer(reply: Reply, progress: Progress) -> Bool {
  reply is :answer(lines)
    and shows_status(lines, progress, progress.by_pick.outcomes, progress.audit.teams.routes)
}

pub fn answer(progress: Progress) -> Reply {
  claim is_answer(result, progress)

  :answer(status_lines(progress.by_pick, progress.rounds_finished()))
}

// Each team is told its own counts.
pub spec fn is_answer_for_team(reply: Reply, progress: Progress, team: Int) -> Bool {
  routes = progress.audit.teams.routes
  if 1 <= team <= routes.size {
    reply is :answer(lines)
      and shows_status(lines, progress, progress.by_route[team - 1].outcomes, [routes[team - 1]])
  } else {
    reply is :refusal(:no_such_team)
  }
}

pub fn answer_for_team(progress: Progress, team: Int) -> Reply {
  claim is_answer_for_team(result, progress, team)

  if not progress.has_team(team) { return :refusal(:no_such_team) }
  :answer(status_lines(progress.by_route[team - 1], progress.rounds_finished_by(team - 1)))
}

// Whether these lines count some picks' outcomes, and say how many rounds their routes have
// finished.
spec fn shows_status(
  lines: [Line],
  progress: Progress,
  outcomes: [Outcome],
  routes: [List<Pull>],
) -> Bool {
  lines.size == 4
    and lines[0] == ["pulled", signed_decimal(outcomes.count(outcome => outcome == :pulled))]
    and lines[1] == ["missing", signed_decimal(outcomes.count(outcome => outcome == :missing))]
    and lines[2] == ["open", signed_decimal(outcomes.count(outcome => outcome == :open))]
    and any rounds: Int {
      progress.has_finished(routes, rounds) and lines[3] == ["finished", signed_decimal(rounds)]
    }
}

fn status_lines(checklist: Checklist, rounds_finished: Int) -> List<Line> {
  claim protocol.is_sendable(result)

  [
    ["pulled", "{checklist.count(:pulled)}"],
    ["missing", "{checklist.count(:missing)}"],
    ["open", "{checklist.count(:open)}"],
    ["finished", "{rounds_finished}"],
  ]
}
