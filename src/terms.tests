fn terms_with(seed: Seed) -> Terms { Terms { list: [0; 32], seed, team_count: 2 } }

fn hash(number: u8) -> RouteHash { [number; 32] }

// Each round has a hash of its routes, which depends only on the round's number.
fn state_of(take terms: Terms?, take round_sizes: List<SampleSize>) -> State {
  route_hashes = List.filled_by(round_sizes.size, at => hash(u8(at + 1)))
  State { terms, round_sizes, route_hashes }
}

fn breaks_a_rule(after: State, before: State = state_of(terms_with("1"), [5, 9])) -> Bool {
  var tx = saved_state.fake_tx("", Moment.epoch())
  saved_state.run_rules(before, after, edit tx)
  tx.broken_rule is not none
}

test "the store accepts a new round, and no other change" {
  expect not breaks_a_rule(state_of(terms_with("1"), [5, 9, 20]))
  expect breaks_a_rule(state_of(terms_with("2"), [5, 9]))
  expect breaks_a_rule(state_of(none, [5, 9]))
  expect breaks_a_rule(state_of(terms_with("1"), [5]))
  expect breaks_a_rule(state_of(terms_with("1"), [5, 20]))
  expect breaks_a_rule(state_of(terms_with("1"), [5, 9, 9]))
  expect breaks_a_rule(state_of(terms_with("1"), [5, 9, 20, 7]))
}

test "the store refuses to change or drop a round's routes, or to add a round without them" {
  saved = state_of(terms_with("1"), [5, 9])
  expect breaks_a_rule(State { ..saved, route_hashes: [hash(1), hash(7)] })
  expect breaks_a_rule(State { ..saved, route_hashes: [hash(1)] })
  expect breaks_a_rule(State { ..saved, round_sizes: [5, 9, 20] })

  older = State { ..saved, route_hashes: [] }
  expect not breaks_a_rule(older, before: older) and not breaks_a_rule(saved, before: older)
}

test "other routes are refused at the first round that differs" {
  var state = state_of(terms_with("1"), [5, 9, 20])
  expect state.agree_to_routes([hash(7), hash(2), hash(7)]) fails OtherRoutes { round: 1 }
  expect state.agree_to_routes([hash(1), hash(7), hash(7)]) fails OtherRoutes { round: 2 }
  expect state.agree_to_routes([hash(1), hash(2), hash(7)]) fails OtherRoutes { round: 3 }
  state.agree_to_routes([hash(1), hash(2), hash(3)])
}

test "only a larger sample adds a round" {
  var state = State {}
  for size in [5, 5, 6, 6] { state.agree_to(terms_with("1"), size) }
  expect state.round_sizes == [5, 6]
  expect state.agree_to(terms_with("1"), 5) fails :smaller_sample(6)
}
