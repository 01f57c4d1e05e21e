test "only a pick that has had no report is ticked off" {
  tick_off = TickOff { picks: [7, 3], tag: "t1", request_size: protocol.max_datagram_size }
  reported = Report { outcome: each(reports.Outcome.all), number: each(1, 2, Int.max_value()) }
  expect tick_off.applied_to([reported, unreported]) == [reported, first_pull]
}

test "nothing is ticked off unless the whole answer fits" {
  latest = [unreported, Report { outcome: :missing, number: 10 }]
  size = "OK\tt1\npick\t7\tpulled\t1\npick\t30\tmissing\t10\n".size
  fitting = TickOff { picks: [7, 30], tag: "t1", request_size: size }
  expect fitting.applied_to(latest) == [first_pull, latest[1]]
  expect TickOff { ..fitting, request_size: size - 1 }.applied_to(latest) == latest
}
