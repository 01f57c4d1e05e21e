// What's saved: the terms that an audit was started with, and the size of each round. Every pick
// and route follows from these, so a restart can't change one that a team has already been given.
// Another build could, so a hash of each round's routes is saved too. So is each pick's latest
// report.
import server/rules
import server/saved_state
import server/store
import ./batch_list { Fingerprint }
import ./reports { Report, unreported }
import ./route_hashes { RouteHash }
import ./sample { SampleSize, Seed }
import ./teams { TeamCount }
import ./tick_off { TickOff }

pub data Terms { list: Fingerprint, seed: Seed, team_count: TeamCount }

pub type State {
  terms: Terms? = none,
  round_sizes: List<SampleSize> = [],  // the size of the whole sample after each round
  route_hashes: List<RouteHash> = [],  // one for each round, unless an older build saved it
  reports: store.Table<Int, Report> = store.Table(),  // the latest for each pick that has any
}

pub State is store.Tables

pub State is saved_state.Stored {
  fn rules(before: State, after: State, edit tx: saved_state.Tx) {
    same_terms = before.terms is none or after.terms == before.terms
    kept_terms = tx.keeps_rule("an audit's terms never change", same_terms)
    proved require kept_terms

    (earlier, sizes) = (before.round_sizes, after.round_sizes)
    same_rounds = sizes.first_items(earlier.size) == earlier
    kept_rounds = tx.keeps_rule("a round is never changed or removed", same_rounds)
    proved require kept_rounds

    // No server could start again on a round that adds no picks.
    grows = every at in max(earlier.size, 1)..sizes.size { sizes[at - 1] < sizes[at] }
    kept_growing = tx.keeps_rule("a new round enlarges the sample", grows)
    proved require kept_growing

    hashes = after.route_hashes
    same_routes = hashes.first_items(before.route_hashes.size) == before.route_hashes
    kept_routes = tx.keeps_rule("a round's routes never change", same_routes)
    proved require kept_routes

    has_routes = sizes == earlier or hashes.size == sizes.size
    kept_hashing = tx.keeps_rule("a round is saved with its routes", has_routes)
    proved require kept_hashing

    in_step = after.reports.all_changes(before.reports, (_, earlier_report, report) => {
      report is some(next) and next.number - 1 == (earlier_report?.number else 0)
    })

    kept_step = tx.keeps_rule("a report is replaced only by its pick's next one", in_step)
    proved require kept_step
  }
}

pub const database = saved_state.Database<State>.new()

pub type Conflict =
  | other_list
  | other_seed(Seed)
  | other_team_count(TeamCount)
  | smaller_sample(SampleSize)

pub Conflict is Shown {
  fn text(self) -> LogLine {
    match self {
      :other_list => "the saved audit has a different batch list"
      :other_seed(seed) => "the saved audit's seed is {seed}"
      :other_team_count(count) => "the saved audit has {count} teams"
      :smaller_sample(size) => "the saved audit already has {size} picks, and a sample can't shrink"
    }
  }
}

// The first round for which this build's routes aren't the saved ones.
pub data OtherRoutes { round: Size }

pub OtherRoutes is Shown {
  fn text(self) -> LogLine { "this build would change the routes of round {@round}" }
}

// Begins an audit, or goes on with the saved one. A larger sample adds a round.
fn State.agree_to(edit self, terms: Terms, size: SampleSize) fails Conflict {
  // It's refused exactly when it would change or take away an earlier pick.
  spec keeps_terms = old @terms is none or old @terms == terms
  claim succeeds == (keeps_terms and size >= ((old @round_sizes).last() else 0))
  claim if succeeds { @terms == terms and @round_sizes.last() == size }
  claim @round_sizes == old @round_sizes or @round_sizes == old @round_sizes + [size]

  if @terms is some(saved) {
    if terms.list != saved.list { fail :other_list }
    if terms.seed != saved.seed { fail :other_seed(saved.seed) }
    if terms.team_count != saved.team_count { fail :other_team_count(saved.team_count) }
  }

  if @round_sizes.last() is some(latest) and size < latest { fail :smaller_sample(latest) }

  @terms = terms
  if @round_sizes.last() != size { @round_sizes.push(size) }
}

// Records the routes of each round that has none saved, if the others are unchanged.
fn State.agree_to_routes(edit self, hashes: [RouteHash]) fails OtherRoutes {
  require @route_hashes.size <= hashes.size == @round_sizes.size
  claim succeeds == (old @route_hashes).is_prefix_of(hashes)
  claim if succeeds { @route_hashes == hashes }
  claim if fails OtherRoutes { round } {
    1 <= round <= (old @route_hashes).size
      and (old @route_hashes)[round - 1] != hashes[round - 1]
      and (old @route_hashes)[..round - 1] == hashes[..round - 1]
  }

  for at, saved in @route_hashes {
    if hashes[at] != saved { fail OtherRoutes { round: at + 1 } }
  }

  @route_hashes = copy hashes
}

// Returns the size that each round would have after `save`, and saves nothing.
pub fn plan_rounds(terms: Terms, size: SampleSize) -> List<SampleSize> {
  claim if succeeds { result.last() == size }

  var draft = copy database.state().value

  // allow(lost-edit): this is a dry run, and `save` makes the change.
  draft.agree_to(terms, size)
  draft.round_sizes
}

// Returns the size of each round, once they're all on disk with these hashes of their routes.
pub fn save(terms: Terms, size: SampleSize, hashes: [RouteHash]) -> List<SampleSize> {
  claim before State.agree_to(_, asked, _) { asked == terms }
  claim if succeeds { State.agree_to returned _ and result.last() == size }
  claim if succeeds {
    any State.agree_to(agreed) returned _ { result == agreed.round_sizes }
  }

  claim before State.agree_to_routes(_, asked) { asked == hashes }
  claim if succeeds { State.agree_to_routes returned _ }

  database.change(rules.no_caller(), (state, _) => {
    claim identical(state.reports, old state.reports)

    state.agree_to(terms, size)
    state.agree_to_routes(hashes)
    copy state.round_sizes
  })
}

fn State.latest_report(self, pick: Int) -> Report { @reports.get(pick) else unreported }

// Keeps a report if it's the pick's next one, and returns the pick's latest.
fn State.offer_report(edit self, pick: Int, report: Report) -> Report {
  if report.number - 1 == @latest_report(pick).number { @reports.put(pick, report) }

  @latest_report(pick)
}

// Saves a report if it's the pick's next one. Returns the pick's latest, once that's on disk.
pub fn save_report(pick: Int, report: Report) -> Report {
  claim if succeeds {
    (last saved_state.Database<State>.change<Report>(_, _, _) returned latest and result == latest)
      or (last saved_state.Database<State>.state(_) returned state
        and result == state.latest_report(pick)
        and report.number <= result.number)
  }

  // A repeat or a late copy needs no change, so it's answered even while the disk is failing.
  on_disk = database.state().latest_report(pick)
  if report.number <= on_disk.number { return on_disk }

  database.change(rules.no_caller(), (state, _) => {
    claim result == state.latest_report(pick)
      and state.reports.differs_only_at(old state.reports, pick)
    claim if report.number == (old state).latest_report(pick).number + 1 {
      result == report
    } else {
      result == (old state).latest_report(pick)
    }

    claim state.terms == old state.terms
      and state.round_sizes == old state.round_sizes
      and state.route_hashes == old state.route_hashes

    state.offer_report(pick, report)
  })
}

fn State.latest_reports(self, picks: [Int]) -> List<Report> {
  picks.map(pick => @latest_report(pick))
}

// Returns the latest report of each named pick, once they've been ticked off.
fn State.tick_off(edit self, tick_off: TickOff) -> List<Report> {
  after = tick_off.applied_to(@latest_reports(tick_off.picks))
  for at, pick in tick_off.picks {
    invariant every done in 0..at { @latest_report(tick_off.picks[done]) == after[done] }
    invariant every other: Int {
      tick_off.picks[..at].has(other) or @latest_report(other) == (old self).latest_report(other)
    }

    _ = @offer_report(pick, after[at])
  }

  after
}

// Saves all of a PULLED's reports in one change. Returns each named pick's latest, once it's on
// disk.
pub fn save_tick_off(tick_off: TickOff) -> List<Report> {
  // The store saves a change whole or not at all, and there's only one.
  claim saved_state.Database<State>.change<List<Report>>.calls.size <= 1
  claim if succeeds {
    (last saved_state.Database<State>.change<List<Report>>(_, _, _) returned latest
        and result == latest)
      or (last saved_state.Database<State>.state(_) returned state
        and result == state.latest_reports(tick_off.picks)
        and result == tick_off.applied_to(result))
  }

  // One that changes nothing is answered even while the disk is failing.
  on_disk = database.state().latest_reports(tick_off.picks)
  if tick_off.applied_to(on_disk) == on_disk { return on_disk }

  // It's worked out again here, since another report may have been saved first.
  database.change(rules.no_caller(), (state, _) => {
    claim result == tick_off.applied_to((old state).latest_reports(tick_off.picks))
      and result == state.latest_reports(tick_off.picks)

    // It never changes a pick that it doesn't name, or one that's missing. However late it comes,
    // it undoes no report.
    claim every pick: Int {
      earlier = (old state).latest_report(pick)
      if not tick_off.picks.has(pick) or earlier.outcome is :missing or earlier.number >= 1 {
        state.latest_report(pick) == earlier
      }
    }

    claim state.terms == old state.terms
      and state.round_sizes == old state.round_sizes
      and state.route_hashes == old state.route_hashes

    state.tick_off(tick_off)
  })
}

// Returns the latest report that's on disk for each pick in a sample of this size.
pub fn saved_reports(size: SampleSize) -> List<Report> {
  claim result.size == size
  claim last saved_state.Database<State>.state(_) returned state
    and every index, report in result { report == state.latest_report(index + 1) }

  state = database.state()
  List.filled_by(size, index => state.latest_report(index + 1))
}
