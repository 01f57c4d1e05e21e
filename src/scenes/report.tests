// REPORT, when it's repeated or refused, when it overlaps others, and when the disk fails.
import tasks
import server/scenarios { checkpoint, power_loss, set_disk_fault, start, stored_rows, wait }
import ../fixtures { dice, example }
import ../main {
  arguments, ask, fingerprint, outcomes_shown, printed_by, report, send, with_server,
}

with scenarios

test "a report is counted once, however often it's sent, and can be taken back" {
  with_server(() => {
    for (number, outcome) in [(1, "missing"), (2, "open"), (3, "pulled"), (4, "pulled")] {
      for _ in 0..2 {
        expect report("2 6 {outcome} {number}") == "OK t1\noutcome {outcome} {number}"
      }

      for late in 0..number {
        expect report("2 6 {outcome} {late}") == "ERR t1 out_of_step"
      }

      expect report("2 6 {outcome} {number + 2}") == "ERR t1 out_of_step"
      expect ask("PICK", "6").ends_with("team 2\noutcome {outcome} {number}")
    }

    expect ask("STATUS") == "OK t1\npulled 1\nmissing 0\nopen 11\nfinished 0"
  })
}

test "a report is given the first refusal that applies, and saves nothing" {
  with_server(() => {
    saved = stored_rows()
    expect ask("REPORT", "1 3 13 lost 5", list: "other") == "ERR t1 bad_request"
    expect ask("REPORT", "1 3 13 pulled 5", list: "other") == "ERR t1 wrong_list"
    expect ask("REPORT", "{dice} 2 6 pulled 1", list: "other") == "ERR t1 wrong_list"
    for rest in ["1 3 13 pulled 5", "{dice}0 2 6 pulled 1", "dice 2 6 pulled 1"] {
      expect ask("REPORT", rest) == "ERR t1 wrong_seed"
    }

    for (words, reason) in [
      ("2 6 pulled", "bad_request"),
      ("2 6 pulled 1 1", "bad_request"),
      ("2 6 Pulled 1", "bad_request"),
      ("2 6 pulled -1", "bad_request"),
      ("0 0 pulled 5", "no_such_team"),
      ("3 6 pulled 1", "no_such_team"),
      ("2 0 pulled 1", "no_such_pick"),
      ("2 13 pulled 1", "no_such_pick"),
      ("1 6 pulled 5", "not_your_pick"),
      ("1 6 pulled 1", "not_your_pick"),
      ("2 6 open 0", "out_of_step"),
      ("2 6 pulled {Int.max_value()}", "out_of_step"),
    ] {
      expect report(words) == "ERR t1 {reason}"
    }

    expect stored_rows() == saved
  })
}

// This is why a handheld mustn't number ahead, as NOTES.md's rule 13 says.
test "a late copy of an out_of_step report is saved if its number has become the next one" {
  with_server(() => {
    expect report("2 8 pulled 2") == "ERR t1 out_of_step"
    expect report("2 8 missing 1") == "OK t1\noutcome missing 1"
    expect report("2 8 pulled 2") == "OK t1\noutcome pulled 2"
    expect ask("MISSING", "0") == "OK t1"
  })
}

test "a report that isn't padded is still longer than its answer" {
  with_server(() => {
    expect send("client", "REPORT t {fingerprint(example)} {dice} 2 6 missing 1")
      == "OK\tt\noutcome\tmissing\t1\n"
  })
}

test "reports outlast a power failure and a new round, whose picks begin open" {
  with_server(() => {
    for words in ["2 6 pulled 1", "2 11 pulled 1", "2 11 missing 2"] { _ = report(words) }
    power_loss()
    expect printed_by(arguments(20)).outcomes == "pulled 1, missing 1, open 18"
    expect ask("STATUS", "2") == "OK t1\npulled 1\nmissing 1\nopen 9\nfinished 0"
    expect report("2 11 pulled 1") == "ERR t1 out_of_step"
    expect report("2 11 missing 2") == "OK t1\noutcome missing 2"
    expect report("2 20 pulled 1") == "OK t1\noutcome pulled 1"
  })
}

test "of handhelds that send one report number at the same time, only one outcome is accepted" {
  with_server(() => {
    outcomes = ["pulled", "missing", "pulled"]
    replies = simulate(
      only: [],
      () => tasks.map_index(3, at => report("2 6 {outcomes[at]} 1", "handheld-{at}")),
    )
    kept = if replies[0].starts_with("OK") { "pulled" } else { "missing" }
    for at, reply in replies {
      expect reply
        == if outcomes[at] == kept { "OK t1\noutcome {kept} 1" } else { "ERR t1 out_of_step" }
    }

    expect ask("PICK", "6").ends_with("outcome {kept} 1") and ask("STATUS").contains("open 11")
  })
}

test "of a pick's reports that overlap, each that's saved gets OK, and the last of those stands" {
  with_server(() => {
    outcomes = ["pulled", "open", "missing"]
    replies = simulate(
      only: [],
      () => tasks.map_index(3, at => report("2 6 {outcomes[at]} {at + 1}", "handheld-{at}")),
    )
    saved = replies.count(reply => reply.starts_with("OK"))
    expect saved >= 1 and replies[saved..].all(reply => reply == "ERR t1 out_of_step")
    expect ask("PICK", "6").ends_with("outcome {outcomes[saved - 1]} {saved}")
  })
}

test "while a report is being saved, other requests are answered and don't show it" {
  with_server(() => {
    before = outcomes_shown()
    set_disk_fault(:slow(20s))
    for _ in 0..2 { expect report("2 6 missing 1", "handheld") == "" }
    expect outcomes_shown() == before

    set_disk_fault(:ok)
    wait(1m)
    expect report("2 6 missing 1", "handheld") == "OK t1\noutcome missing 1"
    expect ask("MISSING", "0") == "OK t1\nmissing 6 South 1 72 2"
  })
}

test "a report that can't be saved gets no reply and isn't shown, until it's sent again" {
  with_server(() => {
    _ = report("2 8 pulled 1")
    before = outcomes_shown()
    since = checkpoint()
    set_disk_fault(each(:full, :error))
    expect report("2 6 missing 1") == ""
    expect since.was_logged("store: ")
    expect outcomes_shown() == before
    expect report("2 8 pulled 1") == "OK t1\noutcome pulled 1"

    set_disk_fault(:ok)
    wait(1m)
    expect report("2 6 missing 1") == "OK t1\noutcome missing 1"
    expect ask("STATUS") == "OK t1\npulled 1\nmissing 1\nopen 10\nfinished 0"
  })
}

test "whatever fails, a report that got OK or was shown stands, and is counted once" {
  with_server(() => {
    _ = report("2 6 pulled 1")
    (reply, shown) = simulate(() => (report("2 6 missing 2"), ask("PICK", "6")))
    shown_after = ask("PICK", "6")

    power_loss()
    start([])
    if [reply, shown, shown_after].any(text => text.ends_with("outcome missing 2")) {
      expect ask("PICK", "6").ends_with("outcome missing 2")
    } else {
      expect reply == ""
    }

    expect report("2 6 missing 2") == "OK t1\noutcome missing 2"
    expect report("2 6 pulled 1") == "ERR t1 out_of_step"
    expect ask("STATUS") == "OK t1\npulled 0\nmissing 1\nopen 11\nfinished 0"
  })
}
