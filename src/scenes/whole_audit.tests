// One audit of the example, from its first report to its third round.
import server/scenarios { kill }
import ../fixtures { dice, example }
import ../main { arguments, ask, printed_by, report_each, todo_picks, told, with_folder, with_list }

with scenarios

// The folder that the last build without PULLED wrote, at the end of the audit's first half.
const data_before_pulled = embed "../../test/data_before_pulled/"

// The audit's second half. It begins with only team 2's picks 20, 16, 19, 15 and 18 left open.
fn tick_off_the_example() {
  // Refusals change nothing.
  for (request, reason) in [
    ("PULLED S 2", "bad_request"),
    ("PULLED S 2 20 20", "bad_request"),
    ("PULLED S 2 20 x", "bad_request"),
    ("PULLED S 2 20 16 19 15 18 6 8 11 1 9 4", "bad_request"),
    ("PULLED 0S 2 20", "wrong_seed"),
    ("PULLED S 3 21", "no_such_team"),
    ("PULLED S 2 20 3", "not_your_pick"),
    ("PULLED S 2 20 3 21", "no_such_pick"),
  ] {
    expect told(request) == reason
  }

  expect ask("PULLED", "0{dice} 2 20", list: "other") == "ERR t1 wrong_list"
  expect told("PICK 20").ends_with("outcome open 0")
  expect told("STATUS") == "pulled 14 / missing 1 / open 5 / finished 1"

  // A box is ticked off, and the request is sent again.
  for _ in 0..2 {
    expect told("PULLED S 2 19 20 16") == "pick 19 pulled 1 / pick 20 pulled 1 / pick 16 pulled 1"
  }

  expect told("TODO 2")
    == "progress 9 11 / pull 15 West 1 200 90 top 90 keep 0"
      + " / pull 18 West 1 200 140 bottom 61 close 0"

  // That counts as each pick's first report.
  expect told("REPORT S 2 20 pulled 1") == "outcome pulled 1"
  expect told("REPORT S 2 16 missing 1") == "out_of_step"
  expect told("REPORT S 2 16 missing 2") == "outcome missing 2"

  // What's missing or pulled is left alone. The server is killed, and started with a larger sample.
  expect told("PULLED S 2 16 6 15 18")
    == "pick 16 missing 2 / pick 6 pulled 3 / pick 15 pulled 1 / pick 18 pulled 1"
  kill()
  expect printed_by(arguments(40)).outcomes == "pulled 18, missing 2, open 20"
  expect told("MISSING 0") == "missing 3 North 2 64 1 / missing 16 South 1 51 2"

  // Ten picks finish team 2's third round.
  page = "34 31 33 24 30 25 36 28 29 21"
  expect told("PULLED S 2 {page}") == page.words().map(pick => "pick {pick} pulled 1").join(" / ")
  expect told("TODO 2") == "progress 21 21"
  expect told("STATUS 2") == "pulled 20 / missing 1 / open 0 / finished 3"
  expect told("STATUS") == "pulled 28 / missing 2 / open 10 / finished 2"
}

test "two teams work through the example, with mistakes, a crash and a second round" {
  with_list(example, () => {
    expect printed_by(arguments(12)).outcomes == "pulled 0, missing 0, open 12"
    expect told("STATUS") == "pulled 0 / missing 0 / open 12 / finished 0"
    expect told("MISSING 0") == "OK"
    expect told("PICK 6").ends_with("team 2 / outcome open 0")
    expect told("TODO 2").starts_with("progress 0 6 / pull 6 South 1 300 72 top 72 keep 0 /")
    expect todo_picks(2) == "6 8 11. 1 9 4."

    // Reports change TODO, and not NEXT.
    page = told("NEXT 2 start")
    for _ in 0..2 { report_each(2, [6], "pulled") }
    report_each(2, [11], "missing")
    expect told("TODO 2").starts_with("progress 2 6 / pull 8 South 1 300 235 bottom 66 close 0 /")
    expect todo_picks(2) == "8. 1 9 4."
    expect told("MISSING 0") == "missing 11 South 1 220 2" and told("MISSING 11") == "OK"
    expect told("NEXT 2 start") == page and page.count("pull ") == 6
    expect page.contains("pull 8 South 1 300 235 bottom 66 keep /")
    expect page.ends_with("next 6-a2c1a9c5")

    // Refusals change nothing.
    for (request, reason) in [
      ("REPORT S 1 8 pulled 1", "not_your_pick"),
      ("REPORT S 2 13 pulled 1", "no_such_pick"),
      ("REPORT S 3 13 pulled 1", "no_such_team"),
      ("REPORT 0S 2 8 pulled 1", "wrong_seed"),
      ("REPORT S 2 8 lost 1", "bad_request"),
      ("REPORT S 2 8 pulled 2", "out_of_step"),
      ("REPORT S 2 8 open 0", "out_of_step"),
      ("REPORT S 2 6 missing 1", "out_of_step"),
    ] {
      expect told(request) == reason
    }

    expect ask("REPORT", "0{dice} 2 8 pulled 1", list: "other") == "ERR t1 wrong_list"
    expect told("STATUS") == "pulled 1 / missing 1 / open 10 / finished 0"

    // A mistake is taken back.
    expect told("REPORT S 2 6 open 2") == "outcome open 2"
    expect told("REPORT S 2 6 pulled 1") == "out_of_step"
    expect told("TODO 2").starts_with("progress 1 6 / pull 6 South 1 300 72 top 72 keep 2 /")
    expect told("REPORT S 2 6 pulled 3") == "outcome pulled 3"

    // The server is killed, and started with a larger sample.
    kill()
    expect printed_by(arguments(20)).outcomes == "pulled 1, missing 1, open 18"
    expect told("PICK 6").ends_with("outcome pulled 3")
    expect told("REPORT S 2 6 pulled 3") == "outcome pulled 3"
    expect told("TODO 2").starts_with("progress 2 11 /") and todo_picks(2) == "8. 1 9 4. 20 16 19."

    // Team 2 finishes the first round, and team 1 skips to the second.
    report_each(2, [8, 1, 9, 4], "pulled")
    expect told("STATUS 2") == "pulled 5 / missing 1 / open 5 / finished 1"
    expect told("STATUS").ends_with("finished 0")
    report_each(1, [17, 13, 14], "pulled")
    expect told("STATUS 1") == "pulled 3 / missing 0 / open 6 / finished 0"

    // Team 1 finishes, and a missing ballot turns up.
    report_each(1, [12, 2, 10, 5, 7], "pulled")
    report_each(1, [3], "missing")
    expect told("TODO 1") == "progress 9 9"
    expect told("STATUS") == "pulled 13 / missing 2 / open 5 / finished 1"
    expect told("MISSING 0") == "missing 3 North 2 64 1 / missing 11 South 1 220 2"
    expect told("REPORT S 2 11 pulled 2") == "outcome pulled 2"
    expect told("MISSING 0") == "missing 3 North 2 64 1"

    tick_off_the_example()
  })
}

test "a folder from before PULLED opens with its reports" {
  with_folder(data_before_pulled, () => {
    expect printed_by(arguments(20)).outcomes == "pulled 14, missing 1, open 5"
    tick_off_the_example()
  })
}
