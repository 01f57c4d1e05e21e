import ./batch_list { BatchList, Location }
import ./fixtures { audit_of }
import ./reports { Outcome }
import ./teams { Pull }

fn audit_with_long_names() -> Progress {
  name = "n".repeat(40)
  audit = audit_of([30], "box,batch,ballots\n{name},{name},1000000", "9".repeat(100), 1)
  Progress(audit, List.filled_by(30, at => Report {
    outcome: Outcome.all[at % 3],
    number: Int.max_value(),
  }))
}

// One of each kind, as its verb and the words after its list.
const requests: List<(Text, Text)> = [
  ("INFO", ""),
  ("PICK", "30"),
  ("NEXT", "1 start"),
  ("TODO", "1"),
  ("STATUS", ""),
  ("STATUS", "1"),
  ("MISSING", "0"),
  ("REPORT", "{"9".repeat(100)} 1 30 missing {Int.max_value()}"),
  ("PULLED", "{"9".repeat(100)} 1 21 22 23 24 25 26 27 28 29 30"),
]

test "the longest tag, seed, names and numbers leave room for an answer" {
  progress = audit_with_long_names()
  (verb, rest) = each(requests)
  request = "{verb} {"t".repeat(16)} {codec.hex(progress.audit.list.fingerprint)} {rest}"
  longest = Report { outcome: :missing, number: Int.max_value() }
  receipt = Receipt { latest: List.filled(if verb == "PULLED" { 10 } else { 1 }, longest) }
  reply = reply_to(progress, request.pad_end(protocol.max_datagram_size), receipt)
  expect reply is some(text) and text.starts_with("OK")
}

test "any words after the list's fingerprint get a reply" (verb: u8, first: Int, second: Text) {
  progress = audit_with_long_names()
  name = requests[Int(verb) % requests.size].0
  request = "{name} t1 {codec.hex(progress.audit.list.fingerprint)} {first} {second}"
  expect reply_to(progress, request, Receipt {}) is not none
}

test "a fingerprint that's wrong in just one byte is refused" {
  progress = audit_with_long_names()
  (verb, rest) = each(requests)
  for at in 0..32 {
    var other = copy progress.audit.list.fingerprint
    other[at] ^= 1
    request = "{verb} t1 {codec.hex(other)} {rest}".pad_end(protocol.max_datagram_size)
    expect reply_to(progress, request, Receipt {}) == "ERR\tt1\twrong_list\n"
    expect reporting.change_in(progress, request) is none
  }
}

// The rest is a plain version of TODO, STATUS and MISSING, which reads every pull each time.
fn outcome_of(pull: Pull, latest: [Report]) -> Outcome { latest[pull.pick - 1].outcome }

fn plain_todo(list: BatchList, route: [Pull], latest: [Report]) -> List<Text> {
  open = route.filter(pull => outcome_of(pull, latest) is :open)
  var lines = List<Text>(), last_close: Int? = none
  for at, pull in open.first_items(8) {
    Location { box, batch, position, directions } = pull.location
    is_needed_again =
      open[at + 1..].any(later => later.round == pull.round and later.location.box == box)
    if not is_needed_again { last_close = at }
    stack = "{list.boxes[box]} {list.batches[batch].name} {list.batches[batch].size}"
    ballot = "{position} {directions.end.name} {directions.count}"
    then = if is_needed_again { "keep" } else { "close" }
    lines.push("pull {pull.pick} {stack} {ballot} {then} {latest[pull.pick - 1].number}")
  }

  if last_close is some(at) { lines.truncate(at + 1) }
  lines.insert(0, "progress {route.size - open.size} {route.size}")
  lines
}

fn plain_status(pulls: [Pull], rounds: Int, latest: [Report]) -> List<Text> {
  var lines = [Outcome.pulled, :missing, :open].map(
    kind => "{kind.name} {pulls.count(pull => outcome_of(pull, latest) == kind)}"
  )
  unfinished = pulls.filter(pull => outcome_of(pull, latest) is :open).map(pull => pull.round)
  var finished = 0
  while finished < rounds and not unfinished.has(finished + 1) { finished += 1 }
  lines.push("finished {finished}")
  lines
}

fn plain_missing(audit: Audit, after: Int, latest: [Report]) -> List<Text> {
  var found = List<(Int, Text)>()
  for team, route in audit.teams.routes {
    for pull in route.filter(pull => pull.pick > after and outcome_of(pull, latest) is :missing) {
      Location { box, batch, position, .. } = pull.location
      place = "{audit.list.boxes[box]} {audit.list.batches[batch].name} {position}"
      found.push((pull.pick, "missing {pull.pick} {place} {team + 1}"))
    }
  }

  found.sorted().first_items(10).map(entry => entry.1)
}

fn lines_told(progress: Progress, verb: Str, rest: Str = "") -> List<Text> {
  request = "{verb} t1 {codec.hex(progress.audit.list.fingerprint)} {rest}"
  reply = reply_to(progress, request.pad_end(protocol.max_datagram_size), Receipt {})
    else panic("no reply")
  expect reply.starts_with("OK\tt1\n")
  reply.lines()[1..].map(line => line.replace("\t", " "))
}

// Each change gives one outcome to a run of picks, so that whole rounds and routes get finished.
test "TODO, STATUS and MISSING match a plain version, before and after a restart" (
  seed: u32,
  team_count: u8,
  changes: List<(u8, u8, Outcome)>,
  after: u8,
) {
  list = "box,batch,ballots\nA,1,40\nB,1,9\nA,2,30\nC,1,20\nD,1,5\nE,1,12"
  audit = audit_of([3, 40, 60], list, "{seed}", Int(team_count % 4) + 1)
  var latest = List.filled(60, reports.unreported)
  var running = Progress(audit, latest)
  for (first, count, outcome) in changes {
    for index in Int(first % 60)..min(Int(first % 60) + count, 60) {
      latest[index] = Report { outcome, number: latest[index].number + 1 }
      running.record(index + 1, latest[index])
    }
  }

  for progress in [running, Progress(audit, latest)] {
    for team, route in audit.teams.routes {
      expect lines_told(progress, "TODO", "{team + 1}") == plain_todo(audit.list, route, latest)
      expect lines_told(progress, "STATUS", "{team + 1}") == plain_status(route, 3, latest)
    }

    expect lines_told(progress, "STATUS") == plain_status(audit.teams.routes.join([]), 3, latest)
    expect lines_told(progress, "MISSING", "{after % 64}")
      == plain_missing(audit, after % 64, latest)
  }
}
