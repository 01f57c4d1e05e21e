test "only a pick that has had no report is ticked off" {
  limit = ReplyLimit { tag: "t1", max_size: protocol.max_datagram_size }
  reported = Report { outcome: each(reports.Outcome.all), number: each(1, 2, Int.max_value()) }
  expect tick_off([7, 3], [reported, unreported], limit)
    == Receipt { latest: [reported, first_pull] }
}

test "nothing is ticked off unless the whole answer fits" {
  before = [unreported, Report { outcome: :missing, number: 10 }]
  size = "OK\tt1\npick\t7\tpulled\t1\npick\t30\tmissing\t10\n".size
  expect tick_off([7, 30], before, ReplyLimit { tag: "t1", max_size: size })
    == Receipt { latest: [first_pull, before[1]] }
  expect tick_off([7, 30], before, ReplyLimit { tag: "t1", max_size: size - 1 })
    == Receipt { latest: before, needs_padding: true }
}
