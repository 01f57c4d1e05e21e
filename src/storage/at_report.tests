test "a report is kept only if it's the pick's next one" {
  var state = with_report(:pulled, 2)
  for number in [0, 1, 2, 4, Int.max_value()] {
    expect state.offer_report(3, Report { outcome: :open, number })
      == Report { outcome: :pulled, number: 2 }
  }

  next = Report { outcome: :open, number: 3 }
  expect state.offer_report(4, next) == unreported and state.offer_report(3, next) == next
}

test "ticking off gives each named pick its first report, and leaves the rest alone" {
  before = with_report(each(reports.Outcome.all), 2)
  (pulled, kept) = (Report { outcome: :pulled, number: 1 }, before.latest_report(3))
  var state = copy before
  for _ in 0..2 {
    expect state.offer_pulled([9, 3, 1], ReplyLimit { tag: "t1", max_size: 1400 })
      == Receipt { latest: [pulled, kept, pulled] }
    expect state.reports.all().to_list() == [(1, pulled), (3, kept), (9, pulled)]
    expect not breaks_a_rule(state, before)
  }
}
