// What the tests in scenes/ share. Each of those runs the real main on a simulated network, disk
// and clock.
import sha256
import server/scenarios { checkpoint, run_command, start, udp_connect_to, write_bytes, write_file }
import ./fixtures { audit_of, dice, example }

pub fn arguments(size: Int, seed: Str = dice, team_count: Int = 2, folder: Str = "data") -> Text {
  places = "--listen 127.0.0.1:8090 --batches batches.csv --data {folder}"
  "{places} --seed {seed} --sample {size} --teams {team_count}"
}

// Runs a scene on a machine that has this list, and no data folder. The server is started first
// only if there's a command line for it.
pub fn with_list(list: Str, command_line: Str = "", scene: fn()) {
  scenarios.run(
    main,
    autostart: not command_line.is_empty(),
    settings: command_line.words().list(),
    files: [("batches.csv", list)],
    other_programs: other_build,
    scene,
  )
}

// The server is running on the example, with a sample of this size.
pub fn with_server(size: Int = 12, scene: fn()) { with_list(example, arguments(size), scene) }

// Runs a scene on a machine whose data folder has these files. The server hasn't been started yet.
pub fn with_folder(folder: [(Str, [u8])], list: Str = example, scene: fn()) {
  with_list(list, () => {
    for (name, bytes) in folder { write_file("data/{name}", bytes) }
    scene()
  })
}

// Stops the server if it's running, and starts it with these arguments.
pub fn restart(command_line: Str) { start(command_line.words().map(word => copy word)) }

// The two lines of a start's output that sum up the list and the picks.
pub data Printed { totals: Text, outcomes: Text }

// Starts the server, and returns what it prints.
pub fn printed_by(command_line: Str) -> Printed {
  since = checkpoint()
  restart(command_line)
  output = since.output()
  [first, totals, _, outcomes, last] = output.lines()[..] else panic("the server didn't start")
  expect first.starts_with("batch list ") and last.starts_with("listening")
  Printed { totals, outcomes }
}

// Runs a server that has to exit with code 2, and returns its message.
pub fn refusal_of(command_line: Str) -> Text {
  refused = run_command(command_line)
  expect refused.exit_code == 2 and refused.stdout == ""
  refused.stderr
}

// Stands in for a build whose routes differ from some round on. That round's number is its name.
// It saves an audit of the example, with rounds of 4 and 6 picks.
fn other_build(name: Str) -> u8 {
  first_changed = name.to_int() else panic("the program's name is a number")
  var audit = audit_of([]) catch _ { return 1 }
  wanted = Terms { list: audit.list.fingerprint, seed: dice, team_count: 2 }
  {
    with saved_state.Store = database.open_in("data") {
      for size in [4, 6] {
        audit.add_round(size)
        var hashes = route_hashes.of_each_round(audit)
        for at, edit hash in hashes {
          if at + 1 >= first_changed { hash[0] ^= 1 }
        }

        _ = storage.save_rounds(wanted, size, hashes) catch storage.OtherRoutes(_) { return 2 }
      }
    }
  } catch _ {
    return 1
  }

  0
}

pub fn fingerprint(file: Str) -> Text { codec.hex(sha256.sha256(file)) }

// Returns the reply, which is empty if there wasn't one.
pub fn send(client: Str, datagram: [u8]) -> Text {
  udp_connect_to(client, 8090)
  write_bytes(client, datagram, 1s).bytes().utf8_lossy()
}

// Sends a padded request under a new tag, and ignores replies that have another, as a handheld
// does. Returns the reply with t1 for its tag, and spaces for its tabs.
pub fn ask(verb: Str, rest: Str = "", client: Str = "client", list: Str = example) -> Text {
  tag = "at{checkpoint().at}"
  request = "{verb} {tag} {fingerprint(list)} {rest}"
  var reply = send(client, request.pad_end(protocol.max_datagram_size))
  while reply != "" and reply.words().get(1) != tag { reply = send(client, "") }

  reply.replace(tag, "t1").replace("\t", " ").trim_end()
}

// Sends a request that has S for the seed. Returns a refusal's reason, or an answer's lines
// with slashes between them.
pub fn told(request: Str) -> Text {
  (verb, rest) = request.cut(' ')
  reply = ask(verb, (rest else "").replace("S", dice))
  if reply == "OK t1" { return "OK" }
  reply.trim_prefix("OK t1\n").trim_prefix("ERR t1 ").replace("\n", " / ")
}

// Sends a report given as its team, pick, outcome and number.
pub fn report(words: Str, client: Str = "client") -> Text {
  ask("REPORT", "{dice} {words}", client)
}

// Sends a PULLED given as its team and picks.
pub fn pulled(words: Str, client: Str = "client") -> Text {
  ask("PULLED", "{dice} {words}", client)
}

pub fn pulls_in(reply: Str) -> List<Text> {
  reply.lines().filter(line => line.starts_with("pull ")).map(line => copy line)
}

// Follows a team's pages to the end. Returns its `pull` lines, and its last bookmark.
pub fn walk(team: Int, from: Str = "start", client: Str = "client") -> (List<Text>, Text) {
  var pulls = List<Text>(), bookmark = copy from
  loop {
    reply = ask("NEXT", "{team} {bookmark}", client)
    ["OK t1", _, ..] = reply.lines()[..] else panic("the page was refused")
    page = pulls_in(reply)
    if page.is_empty() { return (pulls, bookmark) }
    pulls.append(page)
    bookmark = reply.words().last() else panic("a page ends with a bookmark")
  }
}

pub fn pick_numbers(pulls: [Text]) -> List<Int> {
  pulls.map(line => line.words().get(1)?.to_int() else panic("a pull begins with its pick"))
}

// The picks on a team's TODO page. Each that closes its box is followed by a full stop.
pub fn todo_picks(team: Int) -> Text {
  page = ask("TODO", "{team}")
  page.lines()[2..]
    .map(line => {
      [_, pick, _, _, _, _, _, _, then, _] = line.words().list()[..] else panic("it has ten fields")
      if then == "close" { "{pick}." } else { "{pick}" }
    })
    .join(" ")
}

// How the server says a pick stands: its outcome, and its reports so far.
pub fn standing_of(pick: Int) -> (Text, Int) {
  reply = ask("PICK", "{pick}")
  [.., "outcome", outcome, reports] = reply.words().list()[..] else panic("PICK was refused")
  (copy outcome, reports.to_int() else panic("reports are counted"))
}

// All that the server says about the outcomes of team 2's first round.
pub fn outcomes_shown() -> List<Text> {
  [ask("TODO", "2"), ask("STATUS"), ask("STATUS", "2"), ask("MISSING", "0"), ask("PICK", "6")]
}

pub fn report_each(team: Int, picks: [Int], outcome: Str) {
  for pick in picks {
    expect told("REPORT S {team} {pick} {outcome} 1") == "outcome {outcome} 1"
  }
}
