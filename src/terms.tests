fn terms_with(seed: Seed) -> Terms { Terms { list: [0; 32], seed, team_count: 2 } }

fn hash(number: u8) -> RouteHash { [number; 32] }

// Each round has a hash of its routes, which depends only on the round's number.
fn state_of(take terms: Terms?, take round_sizes: List<SampleSize>) -> State {
  route_hashes = List.filled_by(round_sizes.size, at => hash(u8(at + 1)))
  State { terms, round_sizes, route_hashes }
}

fn breaks_a_rule(after: State, before: State = state_of(terms_with("1"), [5, 9])) -> Bool {
  var tx = saved_state.fake_tx("", Moment.epoch())
  saved_state.run_rules(before, after, edit tx)
  tx.broken_rule is not none
}

test "the store accepts a new round, and no other change" {
  expect not breaks_a_rule(state_of(terms_with("1"), [5, 9, 20]))
  expect breaks_a_rule(state_of(terms_with("2"), [5, 9]))
  expect breaks_a_rule(state_of(none, [5, 9]))
  expect breaks_a_rule(state_of(terms_with("1"), [5]))
  expect breaks_a_rule(state_of(terms_with("1"), [5, 20]))
  expect breaks_a_rule(state_of(terms_with("1"), [5, 9, 9]))
  expect breaks_a_rule(state_of(terms_with("1"), [5, 9, 20, 7]))
}

test "the store refuses to change or drop a round's routes, or to add a round without them" {
  saved = state_of(terms_with("1"), [5, 9])
  expect breaks_a_rule(State { ..copy saved, route_hashes: [hash(1), hash(7)] })
  expect breaks_a_rule(State { ..copy saved, route_hashes: [hash(1)] })
  expect breaks_a_rule(State { ..copy saved, round_sizes: [5, 9, 20] })

  older = State { ..copy saved, route_hashes: [] }
  expect not breaks_a_rule(older, before: older) and not breaks_a_rule(saved, before: older)
}

test "other routes are refused at the first round that differs" {
  var state = state_of(terms_with("1"), [5, 9, 20])
  expect state.agree_to_routes([hash(7), hash(2), hash(7)]) fails OtherRoutes { round: 1 }
  expect state.agree_to_routes([hash(1), hash(7), hash(7)]) fails OtherRoutes { round: 2 }
  expect state.agree_to_routes([hash(1), hash(2), hash(7)]) fails OtherRoutes { round: 3 }
  state.agree_to_routes([hash(1), hash(2), hash(3)])
}

test "only a larger sample adds a round" {
  var state = State {}
  for size in [5, 5, 6, 6] { state.agree_to(terms_with("1"), size) }
  expect state.round_sizes == [5, 6]
  expect state.agree_to(terms_with("1"), 5) fails :smaller_sample(6)
}

fn with_report(outcome: reports.Outcome, number: Size) -> State {
  var state = state_of(terms_with("1"), [5, 9])
  state.reports.put(3, Report { outcome, number })
  state
}

test "the store lets only a pick's next report replace its latest" {
  before = with_report(:pulled, 2)
  for (pick, number, is_next) in [
    (3, 3, true),
    (3, 1, false),
    (3, 2, false),
    (3, 4, false),
    (4, 1, true),
    (4, 2, false),
  ] {
    var after = copy before
    after.reports.put(pick, Report { outcome: :missing, number })
    expect breaks_a_rule(after, before) == not is_next
  }

  var emptied = copy before
  emptied.reports.remove(3)
  expect breaks_a_rule(emptied, before)
}

test "a report is kept only if it's the pick's next one" {
  var state = with_report(:pulled, 2)
  for number in [0, 1, 2, 4, Int.max_value()] {
    expect state.offer_report(3, Report { outcome: :open, number })
      == Report { outcome: :pulled, number: 2 }
  }

  next = Report { outcome: :open, number: 3 }
  expect state.offer_report(4, next) == unreported and state.offer_report(3, next) == next
}

test "ticking off gives each named pick its first report, and leaves the rest alone" {
  before = with_report(each(reports.Outcome.all), 2)
  (pulled, kept) = (Report { outcome: :pulled, number: 1 }, before.latest_report(3))
  var state = copy before
  for _ in 0..2 {
    expect state.tick_off(TickOff { picks: [9, 3, 1], tag: "t1", request_size: 1400 })
      == [pulled, kept, pulled]
    expect state.reports.all().to_list() == [(1, pulled), (3, kept), (9, pulled)]
    expect not breaks_a_rule(state, before)
  }
}
