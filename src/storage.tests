fn terms_with(seed: Seed) -> Terms { Terms { list: [0; 32], seed, team_count: 2 } }

fn hash(number: u8) -> RouteHash { [number; 32] }

// Each round has a hash of its routes, which depends only on the round's number.
fn state_of(take terms: Terms?, take round_sizes: List<SampleSize>) -> State {
  route_hashes = List.filled_by(round_sizes.size, at => hash(u8(at + 1)))
  State { terms, round_sizes, route_hashes }
}

fn with_report(outcome: reports.Outcome, number: Size) -> State {
  var state = state_of(terms_with("1"), [5, 9])
  state.reports.put(3, Report { outcome, number })
  state
}

fn breaks_a_rule(after: State, before: State = state_of(terms_with("1"), [5, 9])) -> Bool {
  var tx = saved_state.fake_tx("", Moment.epoch())
  saved_state.run_rules(before, after, edit tx)
  tx.broken_rule is not none
}

test "the store accepts a new round, and no other change" {
  expect not breaks_a_rule(state_of(terms_with("1"), [5, 9, 20]))
  expect breaks_a_rule(state_of(terms_with("2"), [5, 9]))
  expect breaks_a_rule(state_of(none, [5, 9]))
  expect breaks_a_rule(state_of(terms_with("1"), [5]))
  expect breaks_a_rule(state_of(terms_with("1"), [5, 20]))
  expect breaks_a_rule(state_of(terms_with("1"), [5, 9, 9]))
  expect breaks_a_rule(state_of(terms_with("1"), [5, 9, 20, 7]))
}

test "the store refuses to change or drop a round's routes, or to add a round without them" {
  saved = state_of(terms_with("1"), [5, 9])
  expect breaks_a_rule(State { ..copy saved, route_hashes: [hash(1), hash(7)] })
  expect breaks_a_rule(State { ..copy saved, route_hashes: [hash(1)] })
  expect breaks_a_rule(State { ..copy saved, round_sizes: [5, 9, 20] })

  older = State { ..copy saved, route_hashes: [] }
  expect not breaks_a_rule(older, before: older) and not breaks_a_rule(saved, before: older)
}

test "the store lets only a pick's next report replace its latest" {
  before = with_report(:pulled, 2)
  for (pick, number, is_next) in [
    (3, 3, true),
    (3, 1, false),
    (3, 2, false),
    (3, 4, false),
    (4, 1, true),
    (4, 2, false),
  ] {
    var after = copy before
    after.reports.put(pick, Report { outcome: :missing, number })
    expect breaks_a_rule(after, before) == not is_next
  }

  var emptied = copy before
  emptied.reports.remove(3)
  expect breaks_a_rule(emptied, before)
}
