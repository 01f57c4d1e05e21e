fn terms_with(seed: Seed) -> Terms { Terms { list: [0; 32], seed, team_count: 2 } }

fn breaks_a_rule(after: State) -> Bool {
  var tx = saved_state.fake_tx("", Moment.epoch())
  saved_state.run_rules(State { terms: terms_with("1"), round_sizes: [5, 9] }, after, edit tx)
  tx.broken_rule is not none
}

test "the store accepts a new round, and no other change" {
  expect not breaks_a_rule(State { terms: terms_with("1"), round_sizes: [5, 9, 20] })
  expect breaks_a_rule(State { terms: terms_with("2"), round_sizes: [5, 9] })
  expect breaks_a_rule(State { terms: none, round_sizes: [5, 9] })
  expect breaks_a_rule(State { terms: terms_with("1"), round_sizes: [5] })
  expect breaks_a_rule(State { terms: terms_with("1"), round_sizes: [5, 20] })
  expect breaks_a_rule(State { terms: terms_with("1"), round_sizes: [5, 9, 9] })
  expect breaks_a_rule(State { terms: terms_with("1"), round_sizes: [5, 9, 20, 7] })
}

test "only a larger sample adds a round" {
  var state = State {}
  for size in [5, 5, 6, 6] { state.agree_to(terms_with("1"), size) }
  expect state.round_sizes == [5, 6]
  expect state.agree_to(terms_with("1"), 5) fails :smaller_sample(6)
}
