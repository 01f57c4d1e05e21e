import ./batch_list
import ./reports { Outcome }

fn audit_with_long_names() -> Progress {
  name = "n".repeat(40)
  var audit =
    Audit(batch_list.parse("box,batch,ballots\n{name},{name},1000000"), "9".repeat(100), 1)
  audit.add_round(30)
  Progress(audit, List.filled_by(30, at => Report {
    outcome: Outcome.all[at % 3],
    number: Int.max_value(),
  }))
}

// One of each kind, as its verb and the words after its list.
const requests: List<(Text, Text)> = [
  ("INFO", ""),
  ("PICK", "30"),
  ("NEXT", "1 start"),
  ("TODO", "1"),
  ("STATUS", ""),
  ("STATUS", "1"),
  ("MISSING", "0"),
  ("REPORT", "{"9".repeat(100)} 1 30 missing {Int.max_value()}"),
]

test "the longest tag, seed, names and numbers leave room for an answer" {
  progress = audit_with_long_names()
  (verb, rest) = each(requests)
  request = "{verb} {"t".repeat(16)} {codec.hex(progress.audit.list.fingerprint)} {rest}"
  saved = Report { outcome: :missing, number: Int.max_value() }
  reply = reply_to(progress, request.pad_end(protocol.max_datagram_size), saved)
  expect reply is some(text) and text.starts_with("OK")
}

test "any words after the list's fingerprint get a reply" (verb: u8, first: Int, second: Text) {
  progress = audit_with_long_names()
  name = requests[Int(verb) % requests.size].0
  request = "{name} t1 {codec.hex(progress.audit.list.fingerprint)} {first} {second}"
  expect reply_to(progress, request) is not none
}

test "a fingerprint that's wrong in just one byte is refused" {
  progress = audit_with_long_names()
  (verb, rest) = each(requests)
  for at in 0..32 {
    var other = copy progress.audit.list.fingerprint
    other[at] ^= 1
    request = "{verb} t1 {codec.hex(other)} {rest}".pad_end(protocol.max_datagram_size)
    expect reply_to(progress, request) == "ERR\tt1\twrong_list\n"
    expect submission_in(progress, request) is none
  }
}
