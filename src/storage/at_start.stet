// What a start does with the data folder: it checks its terms and routes against the saved ones,
// saves any new round, and reads the reports.
part of storage

pub type Conflict =
  | other_list
  | other_seed(Seed)
  | other_team_count(TeamCount)
  | smaller_sample(SampleSize)

pub Conflict is Shown {
  fn text(self) -> LogLine {
    match self {
      :other_list => "the saved audit has a different batch list"
      :other_seed(seed) => "the saved audit's seed is {seed}"
      :other_team_count(count) => "the saved audit has {count} teams"
      :smaller_sample(size) => "the saved audit already has {size} picks, and a sample can't shrink"
    }
  }
}

// The first round for which this build's routes aren't the saved ones.
pub data OtherRoutes { round: Size }

pub OtherRoutes is Shown {
  fn text(self) -> LogLine { "this build would change the routes of round {@round}" }
}

// Begins an audit, or goes on with the saved one. A larger sample adds a round.
fn State.agree_to(edit self, terms: Terms, size: SampleSize) fails Conflict {
  // It's refused exactly when it would change or take away an earlier pick.
  spec keeps_terms = old @terms is none or old @terms == terms
  claim succeeds == (keeps_terms and size >= ((old @round_sizes).last() else 0))
  claim if succeeds { @terms == terms and @round_sizes.last() == size }
  claim @round_sizes == old @round_sizes or @round_sizes == old @round_sizes + [size]

  if @terms is some(saved) {
    if terms.list != saved.list { fail :other_list }
    if terms.seed != saved.seed { fail :other_seed(saved.seed) }
    if terms.team_count != saved.team_count { fail :other_team_count(saved.team_count) }
  }

  if @round_sizes.last() is some(latest) and size < latest { fail :smaller_sample(latest) }

  @terms = terms
  if @round_sizes.last() != size { @round_sizes.push(size) }
}

// Records the routes of each round that has none saved, if the others are unchanged.
fn State.agree_to_routes(edit self, hashes: [RouteHash]) fails OtherRoutes {
  require @route_hashes.size <= hashes.size == @round_sizes.size
  claim succeeds == (old @route_hashes).is_prefix_of(hashes)
  claim if succeeds { @route_hashes == hashes }
  claim if fails OtherRoutes { round } {
    1 <= round <= (old @route_hashes).size
      and (old @route_hashes)[round - 1] != hashes[round - 1]
      and (old @route_hashes)[..round - 1] == hashes[..round - 1]
  }

  for at, saved in @route_hashes {
    if hashes[at] != saved { fail OtherRoutes { round: at + 1 } }
  }

  @route_hashes = copy hashes
}

// Returns the size that each round would have after `save_rounds`, and saves nothing.
pub fn plan_rounds(terms: Terms, size: SampleSize) -> List<SampleSize> {
  claim if succeeds { result.last() == size }

  var draft = copy database.state().value

  // allow(lost-edit): this is a dry run, and `save_rounds` makes the change.
  draft.agree_to(terms, size)
  draft.round_sizes
}

// Begins the audit or adds a round, if need be. Returns the size of each round, once they're all on
// disk with these hashes of their routes.
pub fn save_rounds(terms: Terms, size: SampleSize, hashes: [RouteHash]) -> List<SampleSize> {
  claim before State.agree_to(_, asked, _) { asked == terms }
  claim if succeeds { State.agree_to returned _ and result.last() == size }
  claim if succeeds {
    any State.agree_to(agreed) returned _ { result == agreed.round_sizes }
  }

  claim before State.agree_to_routes(_, asked) { asked == hashes }
  claim if succeeds { State.agree_to_routes returned _ }

  database.change(rules.no_caller(), (state, _) => {
    claim identical(state.reports, old state.reports)

    state.agree_to(terms, size)
    state.agree_to_routes(hashes)
    copy state.round_sizes
  })
}

// Returns the latest report that's on disk for each pick in a sample of this size.
pub fn load_reports(size: SampleSize) -> List<Report> {
  claim result.size == size
  claim last saved_state.Database<State>.state(_) returned state
    and every index, report in result { report == state.latest_report(index + 1) }

  state = database.state()
  List.filled_by(size, index => state.latest_report(index + 1))
}
