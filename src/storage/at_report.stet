// What a REPORT or a PULLED does with the data folder.
part of storage

// Keeps a report if it's the pick's next one, and returns the pick's latest.
fn State.offer_report(edit self, pick: Int, report: Report) -> Report {
  if report.number - 1 == @latest_report(pick).number { @reports.put(pick, report) }

  @latest_report(pick)
}

// Saves a report if it's the pick's next one. Returns the pick's latest, once that's on disk.
pub fn save_report(pick: Int, report: Report) -> Report {
  claim if succeeds {
    (last saved_state.Database<State>.change<Report>(_, _, _) returned latest and result == latest)
      or (last saved_state.Database<State>.state(_) returned state
        and result == state.latest_report(pick)
        and report.number <= result.number)
  }

  // A repeat or a late copy needs no change, so it's answered even while the disk is failing.
  on_disk = database.state().latest_report(pick)
  if report.number <= on_disk.number { return on_disk }

  database.change(rules.no_caller(), (state, _) => {
    claim result == state.latest_report(pick)
      and state.reports.differs_only_at(old state.reports, pick)
    claim if report.number == (old state).latest_report(pick).number + 1 {
      result == report
    } else {
      result == (old state).latest_report(pick)
    }

    claim state.terms == old state.terms
      and state.round_sizes == old state.round_sizes
      and state.route_hashes == old state.route_hashes

    state.offer_report(pick, report)
  })
}

fn State.latest_reports(self, picks: [Int]) -> List<Report> {
  picks.map(pick => @latest_report(pick))
}

// Returns the latest report of each named pick, once they've been ticked off.
fn State.tick_off(edit self, tick_off: TickOff) -> List<Report> {
  after = tick_off.applied_to(@latest_reports(tick_off.picks))
  for at, pick in tick_off.picks {
    invariant every done in 0..at { @latest_report(tick_off.picks[done]) == after[done] }
    invariant every other: Int {
      tick_off.picks[..at].has(other) or @latest_report(other) == (old self).latest_report(other)
    }

    _ = @offer_report(pick, after[at])
  }

  after
}

// Saves all of a PULLED's reports in one change. Returns each named pick's latest, once it's on
// disk.
pub fn save_tick_off(tick_off: TickOff) -> List<Report> {
  // The store saves a change whole or not at all, and there's only one.
  claim saved_state.Database<State>.change<List<Report>>.calls.size <= 1
  claim if succeeds {
    (last saved_state.Database<State>.change<List<Report>>(_, _, _) returned latest
        and result == latest)
      or (last saved_state.Database<State>.state(_) returned state
        and result == state.latest_reports(tick_off.picks)
        and result == tick_off.applied_to(result))
  }

  // One that changes nothing is answered even while the disk is failing.
  on_disk = database.state().latest_reports(tick_off.picks)
  if tick_off.applied_to(on_disk) == on_disk { return on_disk }

  // It's worked out again here, since another report may have been saved first.
  database.change(rules.no_caller(), (state, _) => {
    claim result == tick_off.applied_to((old state).latest_reports(tick_off.picks))
      and result == state.latest_reports(tick_off.picks)

    // It never changes a pick that it doesn't name, or one that's missing. However late it comes,
    // it undoes no report.
    claim every pick: Int {
      earlier = (old state).latest_report(pick)
      if not tick_off.picks.has(pick) or earlier.outcome is :missing or earlier.number >= 1 {
        state.latest_report(pick) == earlier
      }
    }

    claim state.terms == old state.terms
      and state.round_sizes == old state.round_sizes
      and state.route_hashes == old state.route_hashes

    state.tick_off(tick_off)
  })
}
