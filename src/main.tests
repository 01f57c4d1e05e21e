// These tests run the real main on a simulated network, disk and clock.
import sha256
import tasks
import server/scenarios {
  checkpoint, close, kill, power_loss, read_file_bytes, run_command, send_sigterm, set_disk_fault,
  start, stored_rows, udp_connect_to, udp_listen_at, wait, write_bytes, write_file,
}

with scenarios

pub const example: Str = embed "../example/batches.csv"

pub const dice = "3546311556112163624615351222"

pub fn arguments(size: Int, seed: Str = dice, team_count: Int = 2) -> Text {
  places = "--listen 127.0.0.1:8090 --batches batches.csv --data data"
  "{places} --seed {seed} --sample {size} --teams {team_count}"
}

// Runs a scene on a machine that has this list, and no data folder. The server is started first
// only if there's a command line for it.
pub fn with_list(list: Str, command_line: Str = "", scene: fn()) {
  scenarios.run(
    main,
    autostart: not command_line.is_empty(),
    settings: command_line.words().list(),
    files: [("batches.csv", list)],
    other_programs: other_build,
    scene,
  )
}

// The server is running on the example, with a sample of this size.
pub fn with_server(size: Int = 12, scene: fn()) { with_list(example, arguments(size), scene) }

// Runs a scene on a machine whose data folder has these files. The server hasn't been started yet.
pub fn with_folder(folder: [(Str, [u8])], list: Str = example, scene: fn()) {
  with_list(list, () => {
    for (name, bytes) in folder { write_file("data/{name}", bytes) }
    scene()
  })
}

// Stops the server if it's running, and starts it with these arguments.
pub fn restart(command_line: Str) { start(command_line.words().map(word => copy word)) }

// The two lines of a start's output that sum up the list and the picks.
pub data Printed { totals: Text, outcomes: Text }

// Starts the server, and returns what it prints.
pub fn printed_by(command_line: Str) -> Printed {
  since = checkpoint()
  restart(command_line)
  output = since.output()
  [first, totals, _, outcomes, last] = output.lines()[..] else panic("the server didn't start")
  expect first.starts_with("batch list ") and last.starts_with("listening")
  Printed { totals, outcomes }
}

// Runs a server that has to exit with code 2, and returns its message.
pub fn refusal_of(command_line: Str) -> Text {
  refused = run_command(command_line)
  expect refused.exit_code == 2 and refused.stdout == ""
  refused.stderr
}

// Stands in for a build whose routes differ from some round on. That round's number is its name.
// It saves an audit of the example, with rounds of 4 and 6 picks.
fn other_build(name: Str) -> u8 {
  first_changed = name.to_int() else panic("the program's name is a number")
  var audit = Audit(batch_list.parse(example) catch _ { return 1 }, dice, 2)
  wanted = Terms { list: audit.list.fingerprint, seed: dice, team_count: 2 }
  {
    with saved_state.Store = database.open_in("data") {
      for size in [4, 6] {
        audit.add_round(size)
        var hashes = route_hashes.of_each_round(audit)
        for at, edit hash in hashes {
          if at + 1 >= first_changed { hash[0] ^= 1 }
        }

        _ = terms.save(wanted, size, hashes) catch terms.OtherRoutes(_) { return 2 }
      }
    }
  } catch _ {
    return 1
  }

  0
}

pub fn fingerprint(file: Str) -> Text { codec.hex(sha256.sha256(file)) }

// Returns the reply, which is empty if there wasn't one.
pub fn send(client: Str, datagram: [u8]) -> Text {
  udp_connect_to(client, 8090)
  write_bytes(client, datagram, 1s).bytes().utf8_lossy()
}

// Sends a padded request under a new tag, and ignores replies that have another, as a handheld
// does. Returns the reply with t1 for its tag, and spaces for its tabs.
pub fn ask(verb: Str, rest: Str = "", client: Str = "client", list: Str = example) -> Text {
  tag = "at{checkpoint().at}"
  request = "{verb} {tag} {fingerprint(list)} {rest}"
  var reply = send(client, request.pad_end(protocol.max_datagram_size))
  while reply != "" and reply.words().get(1) != tag { reply = send(client, "") }

  reply.replace(tag, "t1").replace("\t", " ").trim_end()
}

// Sends a request that has S for the seed. Returns a refusal's reason, or an answer's lines
// with slashes between them.
pub fn told(request: Str) -> Text {
  (verb, rest) = request.cut(' ')
  reply = ask(verb, (rest else "").replace("S", dice))
  if reply == "OK t1" { return "OK" }
  reply.trim_prefix("OK t1\n").trim_prefix("ERR t1 ").replace("\n", " / ")
}

// Sends a report given as its team, pick, outcome and number.
pub fn report(words: Str, client: Str = "client") -> Text {
  ask("REPORT", "{dice} {words}", client)
}

// Sends a PULLED given as its team and picks.
pub fn pulled(words: Str, client: Str = "client") -> Text {
  ask("PULLED", "{dice} {words}", client)
}

pub fn pulls_in(reply: Str) -> List<Text> {
  reply.lines().filter(line => line.starts_with("pull ")).map(line => copy line)
}

// Follows a team's pages to the end. Returns its `pull` lines, and its last bookmark.
pub fn walk(team: Int, from: Str = "start", client: Str = "client") -> (List<Text>, Text) {
  var pulls = List<Text>(), bookmark = copy from
  loop {
    reply = ask("NEXT", "{team} {bookmark}", client)
    ["OK t1", _, ..] = reply.lines()[..] else panic("the page was refused")
    page = pulls_in(reply)
    if page.is_empty() { return (pulls, bookmark) }
    pulls.append(page)
    bookmark = reply.words().last() else panic("a page ends with a bookmark")
  }
}

pub fn pick_numbers(pulls: [Text]) -> List<Int> {
  pulls.map(line => line.words().get(1)?.to_int() else panic("a pull begins with its pick"))
}

// The picks on a team's TODO page. Each that closes its box is followed by a full stop.
pub fn todo_picks(team: Int) -> Text {
  page = ask("TODO", "{team}")
  page.lines()[2..]
    .map(line => {
      [_, pick, _, _, _, _, _, _, then, _] = line.words().list()[..] else panic("it has ten fields")
      if then == "close" { "{pick}." } else { "{pick}" }
    })
    .join(" ")
}

// How the server says a pick stands: its outcome, and its reports so far.
pub fn standing_of(pick: Int) -> (Text, Int) {
  reply = ask("PICK", "{pick}")
  [.., "outcome", outcome, reports] = reply.words().list()[..] else panic("PICK was refused")
  (copy outcome, reports.to_int() else panic("reports are counted"))
}

// All that the server says about the outcomes of team 2's first round.
pub fn outcomes_shown() -> List<Text> {
  [ask("TODO", "2"), ask("STATUS"), ask("STATUS", "2"), ask("MISSING", "0"), ask("PICK", "6")]
}

pub fn report_each(team: Int, picks: [Int], outcome: Str) {
  for pick in picks {
    expect told("REPORT S {team} {pick} {outcome} 1") == "outcome {outcome} 1"
  }
}

test "a build with other routes is refused, names the first such round, and adds no round" {
  with_list(example, () => {
    round = each("1", "2")
    expect run_command("", program: round).exit_code == 0
    saved = stored_rows()
    for size in [6, 12] {
      message = refusal_of(arguments(size))
      expect message.contains("routes of round {round}.")
      expect message.contains("go back to the earlier build")
      expect stored_rows() == saved
    }
  })
}

test "a build with the same routes starts as usual" {
  with_list(example, () => {
    expect run_command("", program: "3").exit_code == 0
    restart(arguments(12))
    expect ask("INFO").contains("sample 12\nrounds 3")
  })
}

// The folder that the last build without hashes wrote for the example, with `--sample 4`. The zeros
// at the end of its log are left off.
const data_before_route_hashes = embed "../test/data_before_route_hashes/"

test "a folder from before routes were saved has the same routes, and is then protected" {
  with_folder(data_before_route_hashes, () => {
    restart(arguments(4))
    expect ask("NEXT", "1 2-73aeef52") == "OK t1\nprogress 2 2\nnext 2-73aeef52"
    expect ask("NEXT", "1 start")
      .contains("pull 2 North 1 200 180 bottom 21 keep\npull 3 North 2 176 64 top 64 close\nnext")
    expect ask("NEXT", "2 start")
      .contains("pull 1 West 1 200 64 top 64 keep\npull 4 West 1 200 113 bottom 88 close\nnext")

    power_loss()
    expect run_command("", program: "1").exit_code == 2
  })
}

test "a folder from before routes were saved keeps its terms, and can be enlarged at once" {
  with_folder(data_before_route_hashes, () => {
    expect refusal_of(arguments(4, seed: "1")).contains("seed is {dice}")
    restart(arguments(6))
    expect ask("NEXT", "1 2-73aeef52")
      == "OK t1\nprogress 2 3\npull 5 North 2 176 38 top 38 close\nnext 3-cb294a52"

    restart(arguments(6))
    expect ask("INFO").contains("sample 6\nrounds 2")
  })
}

test "two teams work through the example, with mistakes, a crash and a second round" {
  with_list(example, () => {
    expect printed_by(arguments(12)).outcomes == "pulled 0, missing 0, open 12"
    expect told("STATUS") == "pulled 0 / missing 0 / open 12 / finished 0"
    expect told("MISSING 0") == "OK"
    expect told("PICK 6").ends_with("team 2 / outcome open 0")
    expect told("TODO 2").starts_with("progress 0 6 / pull 6 South 1 300 72 top 72 keep 0 /")
    expect todo_picks(2) == "6 8 11. 1 9 4."

    // Reports change TODO, and not NEXT.
    page = told("NEXT 2 start")
    for _ in 0..2 { report_each(2, [6], "pulled") }
    report_each(2, [11], "missing")
    expect told("TODO 2").starts_with("progress 2 6 / pull 8 South 1 300 235 bottom 66 close 0 /")
    expect todo_picks(2) == "8. 1 9 4."
    expect told("MISSING 0") == "missing 11 South 1 220 2" and told("MISSING 11") == "OK"
    expect told("NEXT 2 start") == page and page.count("pull ") == 6
    expect page.contains("pull 8 South 1 300 235 bottom 66 keep /")
    expect page.ends_with("next 6-a2c1a9c5")

    // Refusals change nothing.
    for (request, reason) in [
      ("REPORT S 1 8 pulled 1", "not_your_pick"),
      ("REPORT S 2 13 pulled 1", "no_such_pick"),
      ("REPORT S 3 13 pulled 1", "no_such_team"),
      ("REPORT 0S 2 8 pulled 1", "wrong_seed"),
      ("REPORT S 2 8 lost 1", "bad_request"),
      ("REPORT S 2 8 pulled 2", "out_of_step"),
      ("REPORT S 2 8 open 0", "out_of_step"),
      ("REPORT S 2 6 missing 1", "out_of_step"),
    ] {
      expect told(request) == reason
    }

    expect ask("REPORT", "0{dice} 2 8 pulled 1", list: "other") == "ERR t1 wrong_list"
    expect told("STATUS") == "pulled 1 / missing 1 / open 10 / finished 0"

    // A mistake is taken back.
    expect told("REPORT S 2 6 open 2") == "outcome open 2"
    expect told("REPORT S 2 6 pulled 1") == "out_of_step"
    expect told("TODO 2").starts_with("progress 1 6 / pull 6 South 1 300 72 top 72 keep 2 /")
    expect told("REPORT S 2 6 pulled 3") == "outcome pulled 3"

    // The server is killed, and started with a larger sample.
    kill()
    expect printed_by(arguments(20)).outcomes == "pulled 1, missing 1, open 18"
    expect told("PICK 6").ends_with("outcome pulled 3")
    expect told("REPORT S 2 6 pulled 3") == "outcome pulled 3"
    expect told("TODO 2").starts_with("progress 2 11 /") and todo_picks(2) == "8. 1 9 4. 20 16 19."

    // Team 2 finishes the first round, and team 1 skips to the second.
    report_each(2, [8, 1, 9, 4], "pulled")
    expect told("STATUS 2") == "pulled 5 / missing 1 / open 5 / finished 1"
    expect told("STATUS").ends_with("finished 0")
    report_each(1, [17, 13, 14], "pulled")
    expect told("STATUS 1") == "pulled 3 / missing 0 / open 6 / finished 0"

    // Team 1 finishes, and a missing ballot turns up.
    report_each(1, [12, 2, 10, 5, 7], "pulled")
    report_each(1, [3], "missing")
    expect told("TODO 1") == "progress 9 9"
    expect told("STATUS") == "pulled 13 / missing 2 / open 5 / finished 1"
    expect told("MISSING 0") == "missing 3 North 2 64 1 / missing 11 South 1 220 2"
    expect told("REPORT S 2 11 pulled 2") == "outcome pulled 2"
    expect told("MISSING 0") == "missing 3 North 2 64 1"

    tick_off_the_example()
  })
}

// This goes on from the test above, where only team 2's picks 20, 16, 19, 15 and 18 are left open.
fn tick_off_the_example() {
  // Refusals change nothing.
  for (request, reason) in [
    ("PULLED S 2", "bad_request"),
    ("PULLED S 2 20 20", "bad_request"),
    ("PULLED S 2 20 x", "bad_request"),
    ("PULLED S 2 20 16 19 15 18 6 8 11 1 9 4", "bad_request"),
    ("PULLED 0S 2 20", "wrong_seed"),
    ("PULLED S 3 21", "no_such_team"),
    ("PULLED S 2 20 3", "not_your_pick"),
    ("PULLED S 2 20 3 21", "no_such_pick"),
  ] {
    expect told(request) == reason
  }

  expect ask("PULLED", "0{dice} 2 20", list: "other") == "ERR t1 wrong_list"
  expect told("PICK 20").ends_with("outcome open 0")
  expect told("STATUS") == "pulled 14 / missing 1 / open 5 / finished 1"

  // A box is ticked off, and the request is sent again.
  for _ in 0..2 {
    expect told("PULLED S 2 19 20 16") == "pick 19 pulled 1 / pick 20 pulled 1 / pick 16 pulled 1"
  }

  expect told("TODO 2")
    == "progress 9 11 / pull 15 West 1 200 90 top 90 keep 0"
      + " / pull 18 West 1 200 140 bottom 61 close 0"

  // That counts as each pick's first report.
  expect told("REPORT S 2 20 pulled 1") == "outcome pulled 1"
  expect told("REPORT S 2 16 missing 1") == "out_of_step"
  expect told("REPORT S 2 16 missing 2") == "outcome missing 2"

  // What's missing or pulled is left alone. The server is killed, and started with a larger sample.
  expect told("PULLED S 2 16 6 15 18")
    == "pick 16 missing 2 / pick 6 pulled 3 / pick 15 pulled 1 / pick 18 pulled 1"
  kill()
  expect printed_by(arguments(40)).outcomes == "pulled 18, missing 2, open 20"
  expect told("MISSING 0") == "missing 3 North 2 64 1 / missing 16 South 1 51 2"

  // Ten picks finish team 2's third round.
  page = "34 31 33 24 30 25 36 28 29 21"
  expect told("PULLED S 2 {page}") == page.words().map(pick => "pick {pick} pulled 1").join(" / ")
  expect told("TODO 2") == "progress 21 21"
  expect told("STATUS 2") == "pulled 20 / missing 1 / open 0 / finished 3"
  expect told("STATUS") == "pulled 28 / missing 2 / open 10 / finished 2"
}

// The folder that the last build without PULLED wrote, for the example's reports up to that point.
const data_before_pulled = embed "../test/data_before_pulled/"

test "a folder from before PULLED opens with its reports" {
  with_folder(data_before_pulled, () => {
    expect printed_by(arguments(20)).outcomes == "pulled 14, missing 1, open 5"
    tick_off_the_example()
  })
}

// The folder that the first build with PULLED left at the end of `tick_off_the_example`.
const data_after_pulled = embed "../test/data_after_pulled/"

test "an earlier build's folder opens with its reports, and has the same bookmarks" {
  with_folder(data_after_pulled, () => {
    expect printed_by(arguments(40)).outcomes == "pulled 28, missing 2, open 10"
    expect told("TODO 2") == "progress 21 21"
    expect told("NEXT 1 start").ends_with("next 9-a74d820f")
    expect told("NEXT 2 start").ends_with("next 9-c76aa96d")
  })
}

// The same as `data_before_route_hashes`, from the last build without reports.
const data_before_reports = embed "../test/data_before_reports/"

test "a folder from before reports opens with every pick open" {
  with_folder(data_before_reports, () => {
    expect refusal_of(arguments(4, seed: "1")).contains("seed is {dice}")
    expect printed_by(arguments(4)).outcomes == "pulled 0, missing 0, open 4"
    expect told("NEXT 1 2-73aeef52") == "progress 2 2 / next 2-73aeef52"
    expect todo_picks(1) == "2 3."
    report_each(1, [2], "pulled")

    power_loss()
    expect printed_by(arguments(4)).outcomes == "pulled 1, missing 0, open 3"
  })
}
