// PULLED, when it's repeated or refused, when it overlaps others, and when the disk fails.
import tasks
import server/scenarios { power_loss, set_disk_fault, start, stored_rows, wait }
import ../fixtures { dice, example }
import ../main {
  arguments, ask, fingerprint, outcomes_shown, pick_numbers, pulled, report, restart, send,
  standing_of, walk, with_server,
}

with scenarios

test "PULLED reports each named pick once, and leaves the pulled and the missing as they are" {
  with_server(() => {
    for words in ["2 11 missing 1", "2 9 missing 1", "2 9 pulled 2"] { _ = report(words) }
    for _ in 0..2 {
      expect pulled("2 4 11 6 9") == """
        OK t1
        pick 4 pulled 1
        pick 11 missing 1
        pick 6 pulled 1
        pick 9 pulled 2
        """
      expect ask("STATUS") == "OK t1\npulled 3\nmissing 1\nopen 8\nfinished 0"
    }
  })
}

test "a late copy of a PULLED doesn't undo the report that reopened a pick" {
  with_server(() => {
    _ = pulled("2 6")
    for words in ["2 6 open 2", "2 8 open 1"] { _ = report(words) }
    expect pulled("2 6 8 11") == "OK t1\npick 6 open 2\npick 8 open 1\npick 11 pulled 1"
    expect ask("TODO", "2").starts_with("OK t1\nprogress 1 6\npull 6 South 1 300 72 top 72 keep 2")
    expect report("2 6 pulled 3") == "OK t1\noutcome pulled 3"
  })
}

test "PULLED is given the first refusal that applies to any of its picks, and saves nothing" {
  with_server(() => {
    saved = stored_rows()
    expect ask("PULLED", "1 3 13 13", list: "other") == "ERR t1 bad_request"
    expect ask("PULLED", "1 3 13", list: "other") == "ERR t1 wrong_list"
    expect ask("PULLED", "{dice} 2 6", list: "other") == "ERR t1 wrong_list"
    for rest in ["1 3 13", "{dice}0 2 6", "dice 2 6"] {
      expect ask("PULLED", rest) == "ERR t1 wrong_seed"
    }

    for (words, reason) in [
      ("", "bad_request"),
      ("two 6", "bad_request"),
      ("2 6 8 06", "bad_request"),
      ("2 6 -8", "bad_request"),
      ("2 6 9223372036854775808", "bad_request"),
      ("0 0", "no_such_team"),
      ("3 6", "no_such_team"),
      ("2 6 2 0", "no_such_pick"),
      ("2 13 2 6", "no_such_pick"),
      ("2 6 {Int.max_value()}", "no_such_pick"),
      ("2 6 2 8", "not_your_pick"),
      ("1 6", "not_your_pick"),
    ] {
      expect pulled(words) == "ERR t1 {reason}"
    }

    expect stored_rows() == saved and ask("STATUS").contains("open 12")
  })
}

test "a PULLED that's smaller than its answer is told to add padding, and saves nothing" {
  with_server(40, () => {
    picks = pick_numbers(walk(1).0[..10])
    request = "PULLED t1 {fingerprint(example)} {dice} 1 {picks.map(pick => "{pick}").join(" ")}"
    answer = "OK\tt1\n{picks.map(pick => "pick\t{pick}\tpulled\t1\n").join("")}"
    for _ in 0..2 {
      (saved, status) = (stored_rows(), ask("STATUS"))
      for size in [request.size, answer.size - 1] {
        expect send("client", request.pad_end(size)) == "ERR\tt1\tneeds_padding\n"
      }

      expect stored_rows() == saved and ask("STATUS") == status
      expect send("client", request.pad_end(answer.size)) == answer
    }
  })
}

test "a PULLED saves nothing if a report that's saved just before it leaves its answer no room" {
  with_server(40, () => {
    picks = pick_numbers(walk(1).0[..10])
    request = "PULLED t1 {fingerprint(example)} {dice} 1 {picks.map(pick => "{pick}").join(" ")}"
    all_pulled = "OK\tt1\n{picks.map(pick => "pick\t{pick}\tpulled\t1\n").join("")}"

    // The report is still being saved when the PULLED comes, and makes its answer a byte longer.
    set_disk_fault(:slow(20s))
    expect report("1 {picks[0]} missing 1", "handheld") == ""
    expect send("client", request.pad_end(all_pulled.size)) == ""
    set_disk_fault(:ok)
    wait(1m)
    expect send("client", "") == "ERR\tt1\tneeds_padding\n"

    restart(arguments(40))
    expect ask("STATUS") == "OK t1\npulled 0\nmissing 1\nopen 39\nfinished 0"
  })
}

test "of pages and a report that overlap, each pick gets one first report, and all are told it" {
  with_server(() => {
    (first, missing, second) = simulate(
      only: [],
      () => tasks.all(
        () => pulled("2 6 8 11", "first"),
        () => report("2 8 missing 1", "missing"),
        () => pulled("2 11 8 1", "second"),
      ),
    )
    expect missing == "OK t1\noutcome missing 1" or missing == "ERR t1 out_of_step"
    kept = if missing.starts_with("OK") { "missing" } else { "pulled" }
    expect first == "OK t1\npick 6 pulled 1\npick 8 {kept} 1\npick 11 pulled 1"
    expect second == "OK t1\npick 11 pulled 1\npick 8 {kept} 1\npick 1 pulled 1"
    for pick in [6, 11, 1] { expect standing_of(pick) == ("pulled", 1) }
    expect standing_of(8) == (kept, 1) and standing_of(9) == ("open", 0)
  })
}

test "while a PULLED is being saved, a repeat isn't answered, and other requests don't show it" {
  with_server(() => {
    before = outcomes_shown()
    set_disk_fault(:slow(20s))
    for _ in 0..2 { expect pulled("2 6 8", "handheld") == "" }
    expect outcomes_shown() == before

    set_disk_fault(:ok)
    wait(1m)
    expect standing_of(6) == ("pulled", 1) and standing_of(8) == ("pulled", 1)
  })
}

test "a PULLED that can't be saved gets no reply and isn't shown, until it's sent again" {
  with_server(() => {
    _ = pulled("2 8 1")
    before = outcomes_shown()
    set_disk_fault(each(:full, :error))
    expect pulled("2 6 8 11") == ""
    expect outcomes_shown() == before
    expect pulled("2 8 1") == "OK t1\npick 8 pulled 1\npick 1 pulled 1"

    set_disk_fault(:ok)
    wait(1m)
    expect pulled("2 6 8 11") == "OK t1\npick 6 pulled 1\npick 8 pulled 1\npick 11 pulled 1"
    expect ask("STATUS") == "OK t1\npulled 4\nmissing 0\nopen 8\nfinished 0"
  })
}

test "whatever fails, a PULLED is saved whole or not at all, and stands if it got OK or was shown" {
  with_server(() => {
    _ = report("2 8 missing 1")
    answer = "OK t1\npick 6 pulled 1\npick 8 missing 1\npick 11 pulled 1\npick 1 pulled 1"
    whole = "OK t1\npulled 3\nmissing 1\nopen 8\nfinished 0"
    nothing = "OK t1\npulled 0\nmissing 1\nopen 11\nfinished 0"
    (reply, shown) = simulate(() => (pulled("2 6 8 11 1"), ask("STATUS")))
    shown_after = ask("STATUS")
    expect reply == answer or reply == ""
    expect [whole, nothing, ""].has(shown) and [whole, nothing].has(shown_after)

    power_loss()
    start([])
    saved = ask("STATUS")
    expect saved == whole
      or (saved == nothing and reply == "" and shown != whole and shown_after != whole)

    expect pulled("2 6 8 11 1") == answer and ask("STATUS") == whole
  })
}
