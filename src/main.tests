// These tests run the real main on a simulated network, disk and clock.
import sha256
import server/scenarios { checkpoint, send_sigterm, start, udp_connect_to, write_bytes, write_file }

with scenarios

const batches = """
  box,batch,ballots
  North,1,200
  North,2,176
  South,1,300
  West,1,200
  """

fn fingerprint(file: Str) -> Text { codec.hex(sha256.sha256(file)) }

fn with_server(scene: fn()) {
  scenarios.run(
    main,
    settings: ["--listen", "127.0.0.1:8090", "--batches", "batches.csv"],
    files: [("batches.csv", batches)],
    scene,
  )
}

// Returns the reply, which is empty if there wasn't one.
fn send(client: Str, datagram: [u8]) -> Text {
  udp_connect_to(client, 8090)
  write_bytes(client, datagram, 1s).bytes().utf8_lossy()
}

// Sends a padded request that's tagged t1, and returns the reply with spaces for its tabs.
fn ask(verb: Str, arguments: Str = "", client: Str = "client", list: Str = batches) -> Text {
  request = "{verb} t1 {fingerprint(list)} {arguments}"
  send(client, request.pad_end(protocol.max_datagram_size)).replace("\t", " ").trim_end()
}

test "INFO describes the audit" {
  with_server(() => {
    expect ask("INFO") == """
      OK t1
      boxes 3
      batches 4
      ballots 876
      """
  })
}

test "a request based on a different batch list is refused" {
  with_server(() => {
    expect ask("INFO", list: batches.replace("176", "177")) == "ERR t1 wrong_list"
  })
}

test "a malformed request is refused" {
  with_server(() => {
    expect ask("INFO", "extra") == "ERR t1 bad_request"
    for list in ["", "abcd", "z".repeat(64)] {
      expect send("client", "INFO t1 {list}".pad_end(100)) == "ERR\tt1\tbad_request\n"
    }
  })
}

test "a datagram that isn't a request gets no reply" {
  with_server(() => {
    for text in ["INFO", "INFO not-a-tag", "OK\tt1\n", "ERR\tt1\tbad_request\n", "GET / HTTP/1.1"] {
      expect send("client", text.pad_end(100)) == ""
    }

    expect send("client", [0, 1, 0xff, 0xfe]) == ""
    expect send("client", "INFO t1 {fingerprint(batches)}".pad_end(1401)) == ""
    expect send("client", "INFO t1") == ""  // Even a refusal would be larger than this.
    expect ask("INFO").starts_with("OK")
  })
}

test "the server doesn't start with a bad batch list, and says which line is wrong" {
  with_server(() => {
    send_sigterm()
    write_file("batches.csv", "{batches}\nNorth,2,50")
    since = checkpoint()
    start([])
    expect since.exit_codes() == [2]
    expect since.was_logged("line 6: an earlier line has the same box and batch")
  })
}

test "SIGTERM stops the server at once" {
  with_server(() => {
    since = checkpoint()
    send_sigterm()
    expect since.exit_codes() == [0] and checkpoint().at - since.at < 1000
  })
}
