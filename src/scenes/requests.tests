// What's true of every request: its form, its padding and its list.
import server/scenarios { write_file }
import ../fixtures { dice, example }
import ../main { arguments, ask, fingerprint, restart, send, told, with_server }

with scenarios

test "INFO describes the audit" {
  with_server(() => {
    expect ask("INFO") == """
      OK t1
      boxes 3
      batches 4
      ballots 876
      seed {dice}
      sample 12
      rounds 1
      teams 2
      """
  })
}

test "a request may have leading zeros, a hash in capitals, and tabs or a line feed for spaces" {
  with_server(() => {
    list = fingerprint(example)
    answer = send("client", "PICK t1 {list} 6".pad_end(1400))
    expect answer.starts_with("OK\tt1\npick\t6\n")
    for request in ["PICK t1 {list.upper_ascii()} 006", "PICK\tt1\t{list}\t6\n"] {
      expect send("client", request.pad_end(1400)) == answer
    }

    expect told("REPORT S 02 06 missing 01") == "outcome missing 1"
  })
}

test "a malformed request is refused" {
  with_server(() => {
    expect ask("INFO", "extra") == "ERR t1 bad_request"
    expect ask("NEXT", "1") == "ERR t1 bad_request"
    for rest in ["", "-1", "one", "1 2", "9".repeat(30)] {
      expect ask("PICK", rest) == "ERR t1 bad_request"
    }

    for list in ["", "abcd", "z".repeat(64)] {
      expect send("client", "INFO t1 {list}".pad_end(100)) == "ERR\tt1\tbad_request\n"
    }
  })
}

test "a datagram that isn't a request gets no reply" {
  with_server(() => {
    for text in ["INFO", "INFO not-a-tag", "OK\tt1\n", "ERR\tt1\tbad_request\n", "GET / HTTP/1.1"] {
      expect send("client", text.pad_end(100)) == ""
    }

    for opening in ["pick t1", "PICK {"t".repeat(17)}"] {
      expect send("client", "{opening} {fingerprint(example)} 6".pad_end(1400)) == ""
    }

    expect send("client", [0, 1, 0xff, 0xfe]) == ""
    expect send("client", "INFO t1 {fingerprint(example)}".pad_end(1401)) == ""
    expect send("client", "INFO t1") == ""  // Even a refusal would be larger than this.
    expect ask("INFO").starts_with("OK")
  })
}

test "a request that's smaller than its answer is told to add padding" {
  with_server(() => {
    request = "PICK t1 {fingerprint(example)} 1"
    answer = send("client", request.pad_end(1400))
    expect send("client", request.pad_end(answer.size)) == answer
    expect send("client", request.pad_end(answer.size - 1)) == "ERR\tt1\tneeds_padding\n"
  })
}

test "a request needs just as many bytes as its answer, so STATUS needs no padding" {
  with_server(() => {
    list = fingerprint(example)
    for (request, size) in [("NEXT t1 {list} 2 start", 251), ("TODO t1 {list} 2", 247)] {
      answer = send("client", request.pad_end(1400))
      expect answer.starts_with("OK") and send("client", request.pad_end(size)) == answer
      expect send("client", request.pad_end(size - 1)) == "ERR\tt1\tneeds_padding\n"
    }

    expect send("client", "STATUS t1 {list}")
      == "OK\tt1\npulled\t0\nmissing\t0\nopen\t12\nfinished\t0\n"
  })
}

test "a request based on a different batch list is refused" {
  with_server(() => {
    other = example.replace("176", "177")
    expect ask("INFO", list: other) == "ERR t1 wrong_list"
    expect ask("PICK", "1", list: other) == "ERR t1 wrong_list"
    expect ask("NEXT", "1 start", list: other) == "ERR t1 wrong_list"
  })
}

test "a list is known by its file's exact bytes" {
  with_server(() => {
    exported = "\u{feff}{example.replace("\n", "\r\n")}"
    expect ask("INFO", list: exported) == "ERR t1 wrong_list"

    write_file("batches.csv", exported)
    restart(arguments(12, folder: "other"))
    expect ask("INFO", list: exported).starts_with("OK")
    expect ask("INFO") == "ERR t1 wrong_list"
  })
}

test "a handheld can tell a second reply to its last request from the answer to its next" {
  with_server(() => {
    page = simulate(replay: "error(Disk.read_at, 1, failed(other)), repeated(datagram, 1)", () => {
      restart(arguments(20))
      ask("NEXT", "1 start")
    })

    expect ask("NEXT", "1 start") == page
    expect ask("INFO").contains("sample 20\nrounds 2")
  })
}
