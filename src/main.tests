// These tests run the real main on a simulated network, disk and clock.
import sha256
import tasks
import server/scenarios {
  checkpoint, close, kill, power_loss, read_file_bytes, run_command, send_sigterm, set_disk_fault,
  start, stored_rows, udp_connect_to, udp_listen_at, wait, write_bytes, write_file,
}
import ./reports

with scenarios

pub const example: Str = embed "../example/batches.csv"

pub const dice = "3546311556112163624615351222"

pub fn arguments(size: Int, seed: Str = dice, team_count: Int = 2) -> Text {
  places = "--listen 127.0.0.1:8090 --batches batches.csv --data data"
  "{places} --seed {seed} --sample {size} --teams {team_count}"
}

// Runs a scene on a machine that has this list, and no data folder. The server is started first
// only if there's a command line for it.
pub fn with_list(list: Str, command_line: Str = "", scene: fn()) {
  scenarios.run(
    main,
    autostart: not command_line.is_empty(),
    settings: command_line.words().list(),
    files: [("batches.csv", list)],
    other_programs: other_build,
    scene,
  )
}

// The server is running on the example, with a sample of this size.
pub fn with_server(size: Int = 12, scene: fn()) { with_list(example, arguments(size), scene) }

// Runs a scene on a machine whose data folder has these files. The server hasn't been started yet.
pub fn with_folder(folder: [(Str, [u8])], list: Str = example, scene: fn()) {
  with_list(list, () => {
    for (name, bytes) in folder { write_file("data/{name}", bytes) }
    scene()
  })
}

// Stops the server if it's running, and starts it with these arguments.
pub fn restart(command_line: Str) { start(command_line.words().map(word => copy word)) }

// The two lines of a start's output that sum up the list and the picks.
pub data Printed { totals: Text, outcomes: Text }

// Starts the server, and returns what it prints.
pub fn printed_by(command_line: Str) -> Printed {
  since = checkpoint()
  restart(command_line)
  output = since.output()
  [first, totals, _, outcomes, last] = output.lines()[..] else panic("the server didn't start")
  expect first.starts_with("batch list ") and last.starts_with("listening")
  Printed { totals, outcomes }
}

// Runs a server that has to exit with code 2, and returns its message.
pub fn refusal_of(command_line: Str) -> Text {
  refused = run_command(command_line)
  expect refused.exit_code == 2 and refused.stdout == ""
  refused.stderr
}

// Stands in for a build whose routes differ from some round on. That round's number is its name.
// It saves an audit of the example, with rounds of 4 and 6 picks.
fn other_build(name: Str) -> u8 {
  first_changed = name.to_int() else panic("the program's name is a number")
  var audit = Audit(batch_list.parse(example) catch _ { return 1 }, dice, 2)
  wanted = Terms { list: audit.list.fingerprint, seed: dice, team_count: 2 }
  {
    with saved_state.Store = database.open_in("data") {
      for size in [4, 6] {
        audit.add_round(size)
        var hashes = route_hashes.of_each_round(audit)
        for at, edit hash in hashes {
          if at + 1 >= first_changed { hash[0] ^= 1 }
        }

        _ = terms.save(wanted, size, hashes) catch terms.OtherRoutes(_) { return 2 }
      }
    }
  } catch _ {
    return 1
  }

  0
}

pub fn fingerprint(file: Str) -> Text { codec.hex(sha256.sha256(file)) }

// Returns the reply, which is empty if there wasn't one.
pub fn send(client: Str, datagram: [u8]) -> Text {
  udp_connect_to(client, 8090)
  write_bytes(client, datagram, 1s).bytes().utf8_lossy()
}

// Sends a padded request under a new tag, and ignores replies that have another, as a handheld
// does. Returns the reply with t1 for its tag, and spaces for its tabs.
pub fn ask(verb: Str, rest: Str = "", client: Str = "client", list: Str = example) -> Text {
  tag = "at{checkpoint().at}"
  request = "{verb} {tag} {fingerprint(list)} {rest}"
  var reply = send(client, request.pad_end(protocol.max_datagram_size))
  while reply != "" and reply.words().get(1) != tag { reply = send(client, "") }

  reply.replace(tag, "t1").replace("\t", " ").trim_end()
}

// Sends a request that has S for the seed. Returns a refusal's reason, or an answer's lines
// with slashes between them.
pub fn told(request: Str) -> Text {
  (verb, rest) = request.cut(' ')
  reply = ask(verb, (rest else "").replace("S", dice))
  if reply == "OK t1" { return "OK" }
  reply.trim_prefix("OK t1\n").trim_prefix("ERR t1 ").replace("\n", " / ")
}

// Sends a report given as its team, pick, outcome and number.
pub fn report(words: Str, client: Str = "client") -> Text {
  ask("REPORT", "{dice} {words}", client)
}

// Sends a PULLED given as its team and picks.
pub fn pulled(words: Str, client: Str = "client") -> Text {
  ask("PULLED", "{dice} {words}", client)
}

pub fn pulls_in(reply: Str) -> List<Text> {
  reply.lines().filter(line => line.starts_with("pull ")).map(line => copy line)
}

// Follows a team's pages to the end. Returns its `pull` lines, and its last bookmark.
pub fn walk(team: Int, from: Str = "start", client: Str = "client") -> (List<Text>, Text) {
  var pulls = List<Text>(), bookmark = copy from
  loop {
    reply = ask("NEXT", "{team} {bookmark}", client)
    ["OK t1", _, ..] = reply.lines()[..] else panic("the page was refused")
    page = pulls_in(reply)
    if page.is_empty() { return (pulls, bookmark) }
    pulls.append(page)
    bookmark = reply.words().last() else panic("a page ends with a bookmark")
  }
}

pub fn pick_numbers(pulls: [Text]) -> List<Int> {
  pulls.map(line => line.words().get(1)?.to_int() else panic("a pull begins with its pick"))
}

// The picks on a team's TODO page. Each that closes its box is followed by a full stop.
pub fn todo_picks(team: Int) -> Text {
  page = ask("TODO", "{team}")
  page.lines()[2..]
    .map(line => {
      [_, pick, _, _, _, _, _, _, then, _] = line.words().list()[..] else panic("it has ten fields")
      if then == "close" { "{pick}." } else { "{pick}" }
    })
    .join(" ")
}

// How the server says a pick stands: its outcome, and its reports so far.
pub fn standing_of(pick: Int) -> (Text, Int) {
  reply = ask("PICK", "{pick}")
  [.., "outcome", outcome, reports] = reply.words().list()[..] else panic("PICK was refused")
  (copy outcome, reports.to_int() else panic("reports are counted"))
}

// All that the server says about the outcomes of team 2's first round.
pub fn outcomes_shown() -> List<Text> {
  [ask("TODO", "2"), ask("STATUS"), ask("STATUS", "2"), ask("MISSING", "0"), ask("PICK", "6")]
}

pub fn report_each(team: Int, picks: [Int], outcome: Str) {
  for pick in picks {
    expect told("REPORT S {team} {pick} {outcome} 1") == "outcome {outcome} 1"
  }
}

test "a build with other routes is refused, names the first such round, and adds no round" {
  with_list(example, () => {
    round = each("1", "2")
    expect run_command("", program: round).exit_code == 0
    saved = stored_rows()
    for size in [6, 12] {
      message = refusal_of(arguments(size))
      expect message.contains("routes of round {round}.")
      expect message.contains("go back to the earlier build")
      expect stored_rows() == saved
    }
  })
}

test "a build with the same routes starts as usual" {
  with_list(example, () => {
    expect run_command("", program: "3").exit_code == 0
    restart(arguments(12))
    expect ask("INFO").contains("sample 12\nrounds 3")
  })
}

// The folder that the last build without hashes wrote for the example, with `--sample 4`. The zeros
// at the end of its log are left off.
const data_before_route_hashes = embed "../test/data_before_route_hashes/"

test "a folder from before routes were saved has the same routes, and is then protected" {
  with_folder(data_before_route_hashes, () => {
    restart(arguments(4))
    expect ask("NEXT", "1 2-73aeef52") == "OK t1\nprogress 2 2\nnext 2-73aeef52"
    expect ask("NEXT", "1 start")
      .contains("pull 2 North 1 200 180 bottom 21 keep\npull 3 North 2 176 64 top 64 close\nnext")
    expect ask("NEXT", "2 start")
      .contains("pull 1 West 1 200 64 top 64 keep\npull 4 West 1 200 113 bottom 88 close\nnext")

    power_loss()
    expect run_command("", program: "1").exit_code == 2
  })
}

test "a folder from before routes were saved keeps its terms, and can be enlarged at once" {
  with_folder(data_before_route_hashes, () => {
    expect refusal_of(arguments(4, seed: "1")).contains("seed is {dice}")
    restart(arguments(6))
    expect ask("NEXT", "1 2-73aeef52")
      == "OK t1\nprogress 2 3\npull 5 North 2 176 38 top 38 close\nnext 3-cb294a52"

    restart(arguments(6))
    expect ask("INFO").contains("sample 6\nrounds 2")
  })
}

test "two teams work through the example, with mistakes, a crash and a second round" {
  with_list(example, () => {
    expect printed_by(arguments(12)).outcomes == "pulled 0, missing 0, open 12"
    expect told("STATUS") == "pulled 0 / missing 0 / open 12 / finished 0"
    expect told("MISSING 0") == "OK"
    expect told("PICK 6").ends_with("team 2 / outcome open 0")
    expect told("TODO 2").starts_with("progress 0 6 / pull 6 South 1 300 72 top 72 keep 0 /")
    expect todo_picks(2) == "6 8 11. 1 9 4."

    // Reports change TODO, and not NEXT.
    page = told("NEXT 2 start")
    for _ in 0..2 { report_each(2, [6], "pulled") }
    report_each(2, [11], "missing")
    expect told("TODO 2").starts_with("progress 2 6 / pull 8 South 1 300 235 bottom 66 close 0 /")
    expect todo_picks(2) == "8. 1 9 4."
    expect told("MISSING 0") == "missing 11 South 1 220 2" and told("MISSING 11") == "OK"
    expect told("NEXT 2 start") == page and page.count("pull ") == 6
    expect page.contains("pull 8 South 1 300 235 bottom 66 keep /")
    expect page.ends_with("next 6-a2c1a9c5")

    // Refusals change nothing.
    for (request, reason) in [
      ("REPORT S 1 8 pulled 1", "not_your_pick"),
      ("REPORT S 2 13 pulled 1", "no_such_pick"),
      ("REPORT S 3 13 pulled 1", "no_such_team"),
      ("REPORT 0S 2 8 pulled 1", "wrong_seed"),
      ("REPORT S 2 8 lost 1", "bad_request"),
      ("REPORT S 2 8 pulled 2", "out_of_step"),
      ("REPORT S 2 8 open 0", "out_of_step"),
      ("REPORT S 2 6 missing 1", "out_of_step"),
    ] {
      expect told(request) == reason
    }

    expect ask("REPORT", "0{dice} 2 8 pulled 1", list: "other") == "ERR t1 wrong_list"
    expect told("STATUS") == "pulled 1 / missing 1 / open 10 / finished 0"

    // A mistake is taken back.
    expect told("REPORT S 2 6 open 2") == "outcome open 2"
    expect told("REPORT S 2 6 pulled 1") == "out_of_step"
    expect told("TODO 2").starts_with("progress 1 6 / pull 6 South 1 300 72 top 72 keep 2 /")
    expect told("REPORT S 2 6 pulled 3") == "outcome pulled 3"

    // The server is killed, and started with a larger sample.
    kill()
    expect printed_by(arguments(20)).outcomes == "pulled 1, missing 1, open 18"
    expect told("PICK 6").ends_with("outcome pulled 3")
    expect told("REPORT S 2 6 pulled 3") == "outcome pulled 3"
    expect told("TODO 2").starts_with("progress 2 11 /") and todo_picks(2) == "8. 1 9 4. 20 16 19."

    // Team 2 finishes the first round, and team 1 skips to the second.
    report_each(2, [8, 1, 9, 4], "pulled")
    expect told("STATUS 2") == "pulled 5 / missing 1 / open 5 / finished 1"
    expect told("STATUS").ends_with("finished 0")
    report_each(1, [17, 13, 14], "pulled")
    expect told("STATUS 1") == "pulled 3 / missing 0 / open 6 / finished 0"

    // Team 1 finishes, and a missing ballot turns up.
    report_each(1, [12, 2, 10, 5, 7], "pulled")
    report_each(1, [3], "missing")
    expect told("TODO 1") == "progress 9 9"
    expect told("STATUS") == "pulled 13 / missing 2 / open 5 / finished 1"
    expect told("MISSING 0") == "missing 3 North 2 64 1 / missing 11 South 1 220 2"
    expect told("REPORT S 2 11 pulled 2") == "outcome pulled 2"
    expect told("MISSING 0") == "missing 3 North 2 64 1"

    tick_off_the_example()
  })
}

// This goes on from the test above, where only team 2's picks 20, 16, 19, 15 and 18 are left open.
fn tick_off_the_example() {
  // Refusals change nothing.
  for (request, reason) in [
    ("PULLED S 2", "bad_request"),
    ("PULLED S 2 20 20", "bad_request"),
    ("PULLED S 2 20 x", "bad_request"),
    ("PULLED S 2 20 16 19 15 18 6 8 11 1 9 4", "bad_request"),
    ("PULLED 0S 2 20", "wrong_seed"),
    ("PULLED S 3 21", "no_such_team"),
    ("PULLED S 2 20 3", "not_your_pick"),
    ("PULLED S 2 20 3 21", "no_such_pick"),
  ] {
    expect told(request) == reason
  }

  expect ask("PULLED", "0{dice} 2 20", list: "other") == "ERR t1 wrong_list"
  expect told("PICK 20").ends_with("outcome open 0")
  expect told("STATUS") == "pulled 14 / missing 1 / open 5 / finished 1"

  // A box is ticked off, and the request is sent again.
  for _ in 0..2 {
    expect told("PULLED S 2 19 20 16") == "pick 19 pulled 1 / pick 20 pulled 1 / pick 16 pulled 1"
  }

  expect told("TODO 2")
    == "progress 9 11 / pull 15 West 1 200 90 top 90 keep 0"
      + " / pull 18 West 1 200 140 bottom 61 close 0"

  // That counts as each pick's first report.
  expect told("REPORT S 2 20 pulled 1") == "outcome pulled 1"
  expect told("REPORT S 2 16 missing 1") == "out_of_step"
  expect told("REPORT S 2 16 missing 2") == "outcome missing 2"

  // What's missing or pulled is left alone. The server is killed, and started with a larger sample.
  expect told("PULLED S 2 16 6 15 18")
    == "pick 16 missing 2 / pick 6 pulled 3 / pick 15 pulled 1 / pick 18 pulled 1"
  kill()
  expect printed_by(arguments(40)).outcomes == "pulled 18, missing 2, open 20"
  expect told("MISSING 0") == "missing 3 North 2 64 1 / missing 16 South 1 51 2"

  // Ten picks finish team 2's third round.
  page = "34 31 33 24 30 25 36 28 29 21"
  expect told("PULLED S 2 {page}") == page.words().map(pick => "pick {pick} pulled 1").join(" / ")
  expect told("TODO 2") == "progress 21 21"
  expect told("STATUS 2") == "pulled 20 / missing 1 / open 0 / finished 3"
  expect told("STATUS") == "pulled 28 / missing 2 / open 10 / finished 2"
}

// The folder that the last build without PULLED wrote, for the example's reports up to that point.
const data_before_pulled = embed "../test/data_before_pulled/"

test "a folder from before PULLED opens with its reports" {
  with_folder(data_before_pulled, () => {
    expect printed_by(arguments(20)).outcomes == "pulled 14, missing 1, open 5"
    tick_off_the_example()
  })
}

// The folder that the first build with PULLED left at the end of `tick_off_the_example`.
const data_after_pulled = embed "../test/data_after_pulled/"

test "an earlier build's folder opens with its reports, and has the same bookmarks" {
  with_folder(data_after_pulled, () => {
    expect printed_by(arguments(40)).outcomes == "pulled 28, missing 2, open 10"
    expect told("TODO 2") == "progress 21 21"
    expect told("NEXT 1 start").ends_with("next 9-a74d820f")
    expect told("NEXT 2 start").ends_with("next 9-c76aa96d")
  })
}

// The same as `data_before_route_hashes`, from the last build without reports.
const data_before_reports = embed "../test/data_before_reports/"

test "a folder from before reports opens with every pick open" {
  with_folder(data_before_reports, () => {
    expect refusal_of(arguments(4, seed: "1")).contains("seed is {dice}")
    expect printed_by(arguments(4)).outcomes == "pulled 0, missing 0, open 4"
    expect told("NEXT 1 2-73aeef52") == "progress 2 2 / next 2-73aeef52"
    expect todo_picks(1) == "2 3."
    report_each(1, [2], "pulled")

    power_loss()
    expect printed_by(arguments(4)).outcomes == "pulled 1, missing 0, open 3"
  })
}

test "PULLED reports each named pick once, and leaves the pulled and the missing as they are" {
  with_server(() => {
    for words in ["2 11 missing 1", "2 9 missing 1", "2 9 pulled 2"] { _ = report(words) }
    for _ in 0..2 {
      expect pulled("2 4 11 6 9") == """
        OK t1
        pick 4 pulled 1
        pick 11 missing 1
        pick 6 pulled 1
        pick 9 pulled 2
        """
      expect ask("STATUS") == "OK t1\npulled 3\nmissing 1\nopen 8\nfinished 0"
    }
  })
}

test "a late copy of a PULLED doesn't undo the report that reopened a pick" {
  with_server(() => {
    _ = pulled("2 6")
    for words in ["2 6 open 2", "2 8 open 1"] { _ = report(words) }
    expect pulled("2 6 8 11") == "OK t1\npick 6 open 2\npick 8 open 1\npick 11 pulled 1"
    expect ask("TODO", "2").starts_with("OK t1\nprogress 1 6\npull 6 South 1 300 72 top 72 keep 2")
    expect report("2 6 pulled 3") == "OK t1\noutcome pulled 3"
  })
}

test "PULLED is given the first refusal that applies to any of its picks, and saves nothing" {
  with_server(() => {
    saved = stored_rows()
    expect ask("PULLED", "1 3 13 13", list: "other") == "ERR t1 bad_request"
    expect ask("PULLED", "1 3 13", list: "other") == "ERR t1 wrong_list"
    expect ask("PULLED", "{dice} 2 6", list: "other") == "ERR t1 wrong_list"
    for rest in ["1 3 13", "{dice}0 2 6", "dice 2 6"] {
      expect ask("PULLED", rest) == "ERR t1 wrong_seed"
    }

    for (words, reason) in [
      ("", "bad_request"),
      ("two 6", "bad_request"),
      ("2 6 8 06", "bad_request"),
      ("2 6 -8", "bad_request"),
      ("2 6 9223372036854775808", "bad_request"),
      ("0 0", "no_such_team"),
      ("3 6", "no_such_team"),
      ("2 6 2 0", "no_such_pick"),
      ("2 13 2 6", "no_such_pick"),
      ("2 6 {Int.max_value()}", "no_such_pick"),
      ("2 6 2 8", "not_your_pick"),
      ("1 6", "not_your_pick"),
    ] {
      expect pulled(words) == "ERR t1 {reason}"
    }

    expect stored_rows() == saved and ask("STATUS").contains("open 12")
  })
}

test "a PULLED that's smaller than its answer is told to add padding, and saves nothing" {
  with_server(40, () => {
    picks = pick_numbers(walk(1).0[..10])
    request = "PULLED t1 {fingerprint(example)} {dice} 1 {picks.map(pick => "{pick}").join(" ")}"
    answer = "OK\tt1\n{picks.map(pick => "pick\t{pick}\tpulled\t1\n").join("")}"
    for _ in 0..2 {
      (saved, status) = (stored_rows(), ask("STATUS"))
      for size in [request.size, answer.size - 1] {
        expect send("client", request.pad_end(size)) == "ERR\tt1\tneeds_padding\n"
      }

      expect stored_rows() == saved and ask("STATUS") == status
      expect send("client", request.pad_end(answer.size)) == answer
    }
  })
}

test "of pages and a report that overlap, each pick gets one first report, and all are told it" {
  with_server(() => {
    (first, missing, second) = simulate(
      only: [],
      () => tasks.all(
        () => pulled("2 6 8 11", "first"),
        () => report("2 8 missing 1", "missing"),
        () => pulled("2 11 8 1", "second"),
      ),
    )
    expect missing == "OK t1\noutcome missing 1" or missing == "ERR t1 out_of_step"
    kept = if missing.starts_with("OK") { "missing" } else { "pulled" }
    expect first == "OK t1\npick 6 pulled 1\npick 8 {kept} 1\npick 11 pulled 1"
    expect second == "OK t1\npick 11 pulled 1\npick 8 {kept} 1\npick 1 pulled 1"
    for pick in [6, 11, 1] { expect standing_of(pick) == ("pulled", 1) }
    expect standing_of(8) == (kept, 1) and standing_of(9) == ("open", 0)
  })
}

test "a PULLED saves nothing if a report that's saved just before it leaves its answer no room" {
  with_server(40, () => {
    picks = pick_numbers(walk(1).0[..10])
    request = "PULLED t1 {fingerprint(example)} {dice} 1 {picks.map(pick => "{pick}").join(" ")}"
    all_pulled = "OK\tt1\n{picks.map(pick => "pick\t{pick}\tpulled\t1\n").join("")}"

    // The report is still being saved when the PULLED comes, and makes its answer a byte longer.
    set_disk_fault(:slow(20s))
    expect report("1 {picks[0]} missing 1", "handheld") == ""
    expect send("client", request.pad_end(all_pulled.size)) == ""
    set_disk_fault(:ok)
    wait(1m)
    expect send("client", "") == "ERR\tt1\tneeds_padding\n"

    restart(arguments(40))
    expect ask("STATUS") == "OK t1\npulled 0\nmissing 1\nopen 39\nfinished 0"
  })
}

test "while a PULLED is being saved, a repeat isn't answered, and other requests don't show it" {
  with_server(() => {
    before = outcomes_shown()
    set_disk_fault(:slow(20s))
    for _ in 0..2 { expect pulled("2 6 8", "handheld") == "" }
    expect outcomes_shown() == before

    set_disk_fault(:ok)
    wait(1m)
    expect standing_of(6) == ("pulled", 1) and standing_of(8) == ("pulled", 1)
  })
}

test "a PULLED that can't be saved gets no reply and isn't shown, until it's sent again" {
  with_server(() => {
    _ = pulled("2 8 1")
    before = outcomes_shown()
    set_disk_fault(each(:full, :error))
    expect pulled("2 6 8 11") == ""
    expect outcomes_shown() == before
    expect pulled("2 8 1") == "OK t1\npick 8 pulled 1\npick 1 pulled 1"

    set_disk_fault(:ok)
    wait(1m)
    expect pulled("2 6 8 11") == "OK t1\npick 6 pulled 1\npick 8 pulled 1\npick 11 pulled 1"
    expect ask("STATUS") == "OK t1\npulled 4\nmissing 0\nopen 8\nfinished 0"
  })
}

test "whatever fails, a PULLED is saved whole or not at all, and stands if it got OK or was shown" {
  with_server(() => {
    _ = report("2 8 missing 1")
    answer = "OK t1\npick 6 pulled 1\npick 8 missing 1\npick 11 pulled 1\npick 1 pulled 1"
    whole = "OK t1\npulled 3\nmissing 1\nopen 8\nfinished 0"
    nothing = "OK t1\npulled 0\nmissing 1\nopen 11\nfinished 0"
    (reply, shown) = simulate(() => (pulled("2 6 8 11 1"), ask("STATUS")))
    shown_after = ask("STATUS")
    expect reply == answer or reply == ""
    expect [whole, nothing, ""].has(shown) and [whole, nothing].has(shown_after)

    power_loss()
    start([])
    saved = ask("STATUS")
    expect saved == whole
      or (saved == nothing and reply == "" and shown != whole and shown_after != whole)

    expect pulled("2 6 8 11 1") == answer and ask("STATUS") == whole
  })
}

// What's really in the boxes: the picks that have a placeholder, and those that can't be found.
type Boxes { placeholders: Set<Int> = Set(), lost: Set<Int> = Set() }

// Counts to a pick, pulls its ballot if that's there, and returns the outcome that's then true.
fn Boxes.visit(edit self, pick: Int) -> Str {
  if @lost.has(pick) { return "missing" }
  _ = @placeholders.add(pick)
  "pulled"
}

fn send_next_report(team: Int, pick: Int, outcome: Str) {
  number = standing_of(pick).1 + 1
  expect report("{team} {pick} {outcome} {number}") == "OK t1\noutcome {outcome} {number}"
}

// A team follows README.md's steps for an old copy of the folder. Change the two together.
fn catch_up(team: Int, edit boxes: Boxes) {
  for pick in pick_numbers(walk(team).0) {
    outcome = boxes.visit(pick)
    if standing_of(pick).0 != outcome { send_next_report(team, pick, outcome) }
  }
}

// Copies the running server's folder, and returns the arguments that start a server on the copy.
fn copy_folder() -> Text {
  for name in ["state.0", "state.1", "state.end"] {
    if read_file_bytes("data/{name}") is some(bytes) { write_file("copy/{name}", bytes) }
  }

  arguments(12).replace("--data data", "--data copy")
}

test "on an old copy of the folder, a team finds the picks that it had reopened or not found" {
  with_server(() => {
    _ = pulled("2 6 8 11 1 9 4")
    on_the_copy = copy_folder()
    for words in ["2 6 open 2", "2 8 missing 2"] { expect report(words).starts_with("OK") }
    var boxes = Boxes { placeholders: Set.of([11, 1, 9, 4]), lost: Set.of([8]) }

    restart(on_the_copy)
    expect ask("TODO", "2") == "OK t1\nprogress 6 6" and ask("STATUS", "2").ends_with("finished 1")
    expect pick_numbers(walk(2).0) == [6, 8, 11, 1, 9, 4]

    catch_up(2, edit boxes)
    expect boxes.placeholders.has(6)
    expect standing_of(6) == ("pulled", 1) and standing_of(8) == ("missing", 2)
    expect ask("MISSING", "0") == "OK t1\nmissing 8 South 1 235 2"
    expect ask("STATUS", "2") == "OK t1\npulled 5\nmissing 1\nopen 0\nfinished 1"
  })
}

// The first four picks are in three boxes, and each team has two of them.
type EarlyPick = Int where 1 <= it <= 4
type Reported = List<(EarlyPick, reports.Outcome)> where it.size <= 5

// Sends these reports. Each puts right any earlier one, so the boxes are as the latest says.
fn work_through(reported: Reported, edit boxes: Boxes) {
  for (pick, outcome) in reported {
    send_next_report(if pick == 2 or pick == 3 { 1 } else { 2 }, pick, outcome.name)
    _ = boxes.placeholders.swap_remove(pick)
    _ = boxes.lost.swap_remove(pick)
    match outcome {
      :open => {}
      :pulled => _ = boxes.placeholders.add(pick)
      :missing => _ = boxes.lost.add(pick)
    }
  }
}

test "whatever was reported since a copy, each ballot ends up pulled or missing, and is shown so" (
  before_copy: Reported,
  since_copy: Reported,
) {
  with_server(() => {
    var boxes = Boxes {}
    work_through(before_copy, edit boxes)
    on_the_copy = copy_folder()
    work_through(since_copy, edit boxes)

    restart(on_the_copy)
    for team in 1..=2 { catch_up(team, edit boxes) }
    for pick in 1..=12 {
      expect boxes.placeholders.has(pick) != boxes.lost.has(pick)
      expect standing_of(pick).0 == if boxes.lost.has(pick) { "missing" } else { "pulled" }
    }

    expect ask("STATUS")
      == "OK t1\npulled {boxes.placeholders.size}\nmissing {boxes.lost.size}\nopen 0\nfinished 1"
  })
}
