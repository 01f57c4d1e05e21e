import ./batch_list

fn audit_with_long_names() -> Audit {
  name = "n".repeat(40)
  var audit =
    Audit(batch_list.parse("box,batch,ballots\n{name},{name},1000000"), "9".repeat(100), 1)
  audit.add_round(30)
  audit
}

test "the longest tag, seed and names leave room for an answer" {
  audit = audit_with_long_names()
  (verb, rest) = each(("INFO", ""), ("PICK", "30"), ("NEXT", "1 start"))
  request = "{verb} {"t".repeat(16)} {codec.hex(audit.list.fingerprint)} {rest}"
  reply = reply_to(audit, request.pad_end(protocol.max_datagram_size))
  expect reply is some(text) and text.starts_with("OK")
}

test "any words after the list's fingerprint get a reply" (verb: u8, first: Int, second: Text) {
  audit = audit_with_long_names()
  name = ["INFO", "PICK", "NEXT"][verb % 3]
  request = "{name} t1 {codec.hex(audit.list.fingerprint)} {first} {second}"
  expect reply_to(audit, request) is not none
}

test "a fingerprint that's wrong in just one byte is refused" {
  audit = audit_with_long_names()
  (verb, rest) = each(("INFO", ""), ("PICK", "30"), ("NEXT", "1 start"))
  for at in 0..32 {
    var other = copy audit.list.fingerprint
    other[at] ^= 1
    request = "{verb} t1 {codec.hex(other)} {rest}".pad_end(protocol.max_datagram_size)
    expect reply_to(audit, request) == "ERR\tt1\twrong_list\n"
  }
}
