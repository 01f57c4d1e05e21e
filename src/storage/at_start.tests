test "other routes are refused at the first round that differs" {
  var state = state_of(terms_with("1"), [5, 9, 20])
  expect state.agree_to_routes([hash(7), hash(2), hash(7)]) fails OtherRoutes { round: 1 }
  expect state.agree_to_routes([hash(1), hash(7), hash(7)]) fails OtherRoutes { round: 2 }
  expect state.agree_to_routes([hash(1), hash(2), hash(7)]) fails OtherRoutes { round: 3 }
  state.agree_to_routes([hash(1), hash(2), hash(3)])
}

test "only a larger sample adds a round" {
  var state = State {}
  for size in [5, 5, 6, 6] { state.agree_to(terms_with("1"), size) }
  expect state.round_sizes == [5, 6]
  expect state.agree_to(terms_with("1"), 5) fails :smaller_sample(6)
}
