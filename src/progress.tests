import ./fixtures { audit_of }
import ./reports { unreported }

// The only box goes to the first of two teams. Its rounds have picks 1 and 2, and then 3.
fn unreported_audit() -> Progress {
  Progress(audit_of([2, 3], "box,batch,ballots\nA,1,50"), List.filled(3, unreported))
}

test "a round is finished once it and all before it have no open pick" {
  var progress = unreported_audit()
  for (pick, report, finished) in [
    (3, Report { outcome: :pulled, number: 1 }, 0),
    (1, Report { outcome: :missing, number: 1 }, 0),
    (2, Report { outcome: :pulled, number: 1 }, 2),
    (3, Report { outcome: :open, number: 2 }, 1),
    (1, Report { outcome: :open, number: 2 }, 0),
  ] {
    progress.record(pick, report)
    expect progress.rounds_finished() == finished and progress.rounds_finished_by(0) == finished
    expect progress.rounds_finished_by(1) == 2
  }
}

test "a report that's recorded late doesn't undo a newer one" {
  var progress = unreported_audit()
  progress.record(2, Report { outcome: :missing, number: 2 })
  progress.record(2, Report { outcome: :pulled, number: 1 })
  expect progress.latest[1] == Report { outcome: :missing, number: 2 }
  expect progress.by_pick.outcomes == [:open, :missing, :open]
  expect progress.by_route[0].count(:missing) == 1 and progress.by_route[0].count(:pulled) == 0
}
