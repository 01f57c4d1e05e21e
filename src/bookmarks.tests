import ./fixtures { audit_of, example }

test "every bookmark still works after the sample is enlarged" {
  (before, after) = (audit_of([30]), audit_of([30, 90]))
  for team, route in before.teams.routes {
    for done in 0..=route.size {
      expect pulls_done(after, team, bookmark(before, team, done)) == done
    }
  }
}

test "a bookmark doesn't work for another team, or in another audit" {
  mark = bookmark(audit_of([30]), 0, 3)
  expect pulls_done(audit_of([30]), 1, mark) is none
  expect pulls_done(audit_of([31]), 0, mark) is none
  expect pulls_done(audit_of([30], seed: "2"), 0, mark) is none
  expect pulls_done(audit_of([30], team_count: 3), 0, mark) is none
  expect pulls_done(audit_of([30], example.replace("West,1,200", "West,1,201")), 0, mark) is none
}

test "a bookmark works in an audit with other rounds only up to the first round that differs" {
  issuer = audit_of([30, 90, 120])
  (rounds, shared_picks): (List<SampleSize>, Int) = each(
    ([31, 90, 120], 0),
    ([90, 120], 0),
    ([30, 91, 120], 30),
    ([30, 60, 90, 120], 30),
    ([30, 90, 121], 90),
    ([30, 90], 90),
  )
  other = audit_of(rounds)
  for team, route in issuer.teams.routes {
    for at, pull in route {
      is_accepted = pulls_done(other, team, bookmark(issuer, team, at + 1)) is not none
      expect is_accepted == (pull.pick <= shared_picks)
      if is_accepted { expect other.teams.routes[team][..at + 1] == route[..at + 1] }
    }
  }
}

// Handhelds keep their bookmarks when the server is upgraded. This one was worked out in Python.
test "a bookmark is the one that earlier builds gave" {
  audit = audit_of([30, 90], "box,batch,ballots\nA,1,50\nB,1,50\nC,1,50", seed: "1")
  expect bookmark(audit, 0, 25) == "25-bf8a44a4"
}

test "a bookmark that's been altered doesn't work" {
  audit = audit_of([30])
  check = bookmark(audit, 0, 3)[1..]
  expect pulls_done(audit, 0, each("3", "0", "-", "4{check}", "0{check}", "999{check}")) is none
}
