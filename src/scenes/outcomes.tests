// What STATUS, TODO and MISSING say of the picks' outcomes.
import server/scenarios
import ../fixtures { example }
import ../main {
  arguments, ask, pick_numbers, printed_by, report, told, walk, with_list, with_server,
}

with scenarios

test "STATUS counts every pick as open at first" {
  with_server(1, () => {
    for team in ["", "1"] {
      expect ask("STATUS", team) == "OK t1\npulled 0\nmissing 0\nopen 1\nfinished 0"
    }

    expect ask("STATUS", "2") == "OK t1\npulled 0\nmissing 0\nopen 0\nfinished 1"
    for team in ["0", "3"] { expect ask("STATUS", team) == "ERR t1 no_such_team" }
    for rest in ["-1", "one", "1 2"] { expect ask("STATUS", rest) == "ERR t1 bad_request" }

    expect printed_by(arguments(12)).outcomes == "pulled 0, missing 0, open 12"
  })
}

test "in a full count with more teams than boxes, the teams with no box have finished" {
  with_list(example, arguments(876, team_count: 5), () => {
    last_pick = ask("PICK", "876")
    for line in ["draw 5635", "ballot 94", "box North", "count top 94", "team 1"] {
      expect last_pick.contains("\n{line}\n")
    }

    for (team, open, finished) in [(1, 376, 0), (2, 300, 0), (3, 200, 0), (4, 0, 1), (5, 0, 1)] {
      expect told("STATUS {team}") == "pulled 0 / missing 0 / open {open} / finished {finished}"
    }

    expect told("TODO 5") == "progress 0 0"
  })
}

test "TODO leaves out what's been reported, and a reopened pick has its old place" {
  with_server(() => {
    for words in ["2 6 pulled 1", "2 11 missing 1", "2 9 pulled 1"] { _ = report(words) }
    expect ask("TODO", "2") == """
      OK t1
      progress 3 6
      pull 8 South 1 300 235 bottom 66 close 0
      pull 1 West 1 200 64 top 64 keep 0
      pull 4 West 1 200 113 bottom 88 close 0
      """

    for words in ["2 8 pulled 1", "2 1 pulled 1", "2 6 open 2"] { _ = report(words) }
    expect ask("TODO", "2") == """
      OK t1
      progress 4 6
      pull 6 South 1 300 72 top 72 close 2
      pull 4 West 1 200 113 bottom 88 close 0
      """

    for team in ["0", "3"] { expect ask("TODO", team) == "ERR t1 no_such_team" }
    for rest in ["", "one", "1 start"] { expect ask("TODO", rest) == "ERR t1 bad_request" }
  })
}

test "TODO keeps a box open after a full page only if it has another open pick" {
  with_server(40, () => {
    route = walk(1).0
    in_first_box =
      (route.find_where(line => line.ends_with("close")) else panic("no box closes")) + 1
    expect in_first_box > 9
    page = "{route[..8].map(line => "{line} 0").join("\n")}"
    expect ask("TODO", "1") == "OK t1\nprogress 0 {route.size}\n{page}"

    for pick in pick_numbers(route[8..in_first_box]) { _ = report("1 {pick} pulled 1") }
    expect ask("TODO", "1").ends_with("\n{page.trim_suffix("keep 0")}close 0")
  })
}

test "MISSING lists ten missing picks at a time, in the order of their numbers" {
  with_server(() => {
    for team in 1..=2 {
      for pick in pick_numbers(walk(team).0) { _ = report("{team} {pick} missing 1") }
    }

    _ = report("2 4 pulled 2")
    first_page = ask("MISSING", "0")
    expect first_page.starts_with("OK t1\nmissing 1 West 1 64 2\nmissing 2 North 1 180 1\n")
    expect pick_numbers(first_page.lines()[1..].map(line => copy line))
      == [1, 2, 3, 5, 6, 7, 8, 9, 10, 11]
    expect ask("MISSING", "11").starts_with("OK t1\nmissing 12 North ")
    for after in [12, 13, Int.max_value()] { expect ask("MISSING", "{after}") == "OK t1" }
    for rest in ["", "-1", "0 1"] { expect ask("MISSING", rest) == "ERR t1 bad_request" }
  })
}
