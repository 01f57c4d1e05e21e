// What a REPORT or a PULLED does with the data folder.
part of storage

// Keeps a report if it's the pick's next one, and returns the pick's latest.
fn State.offer_report(edit self, pick: Int, report: Report) -> Report {
  if report.number - 1 == @latest_report(pick).number { @reports.put(pick, report) }

  @latest_report(pick)
}

// Saves a report if it's the pick's next one. Returns the pick's latest, once that's on disk.
pub fn save_report(pick: Int, report: Report) -> Report {
  claim if succeeds {
    (last saved_state.Database<State>.change<Report>(_, _, _) returned latest and result == latest)
      or (last saved_state.Database<State>.state(_) returned state
        and result == state.latest_report(pick)
        and report.number <= result.number)
  }

  // A repeat or a late copy needs no change, so it's answered even while the disk is failing.
  on_disk = database.state().latest_report(pick)
  if report.number <= on_disk.number { return on_disk }

  database.change(rules.no_caller(), (state, _) => {
    claim result == state.latest_report(pick)
      and state.reports.differs_only_at(old state.reports, pick)
    claim if report.number == (old state).latest_report(pick).number + 1 {
      result == report
    } else {
      result == (old state).latest_report(pick)
    }

    claim state.terms == old state.terms
      and state.round_sizes == old state.round_sizes
      and state.route_hashes == old state.route_hashes

    state.offer_report(pick, report)
  })
}

fn State.latest_reports(self, picks: [Int]) -> List<Report> {
  picks.map(pick => @latest_report(pick))
}

// Keeps the reports that a PULLED makes.
fn State.offer_pulled(edit self, picks: NamedPicks, limit: ReplyLimit) -> Receipt {
  receipt = reporting.tick_off(picks, @latest_reports(picks), limit)
  for at, pick in picks {
    invariant every done in 0..at { @latest_report(picks[done]) == receipt.latest[done] }
    invariant every other: Int {
      picks[..at].has(other) or @latest_report(other) == (old self).latest_report(other)
    }

    _ = @offer_report(pick, receipt.latest[at])
  }

  receipt
}

// Saves all of a PULLED's reports in one change, and returns once they're on disk.
pub fn save_pulled(picks: NamedPicks, limit: ReplyLimit) -> Receipt {
  // The store saves a change whole or not at all, and there's only one.
  claim saved_state.Database<State>.change<Receipt>.calls.size <= 1
  claim if succeeds {
    (last saved_state.Database<State>.change<Receipt>(_, _, _) returned receipt
        and result == receipt)
      or (last saved_state.Database<State>.state(_) returned state
        and result.latest == state.latest_reports(picks)
        and result == reporting.tick_off(picks, result.latest, limit))
  }

  // One that changes nothing is answered even while the disk is failing.
  on_disk = database.state().latest_reports(picks)
  planned = reporting.tick_off(picks, on_disk, limit)
  if planned.latest == on_disk { return planned }

  // It's worked out again here, since another report may have been saved first.
  database.change(rules.no_caller(), (state, _) => {
    claim result == reporting.tick_off(picks, (old state).latest_reports(picks), limit)
      and result.latest == state.latest_reports(picks)

    // It never changes a pick that it doesn't name, or one that's missing. However late it comes,
    // it undoes no report.
    claim every pick: Int {
      earlier = (old state).latest_report(pick)
      if not picks.has(pick) or earlier.outcome is :missing or earlier.number >= 1 {
        state.latest_report(pick) == earlier
      }
    }

    claim state.terms == old state.terms
      and state.round_sizes == old state.round_sizes
      and state.route_hashes == old state.route_hashes

    state.offer_pulled(picks, limit)
  })
}
