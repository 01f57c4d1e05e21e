import codec

fn with_header(rows: Str) -> Text { "box,batch,ballots\n{rows}" }

test "a box's batches needn't be next to each other" {
  list = parse(with_header("North,1,5\nSouth,1,0\nNorth,2,7\n"))
  expect list.boxes == ["North", "South"]
  expect list.batches.map(batch => (batch.box, batch.size)) == [(0, 5), (1, 0), (0, 7)]
  expect list.ballot_count == 12
}

test "a spreadsheet's export is read, whatever other columns it has" {
  list = parse("\u{feff}ballots,note,batch,box\r\n 25 ,sealed, Tray 1 ,\"Hall, east\"\r\n\r\n")
  expect list.boxes == ["Hall, east"]
  expect list.batches == [Batch { box: 0, name: "Tray 1", size: 25 }]
}

test "the fingerprint is what sha256sum prints for the file" {
  expect codec.hex(parse(with_header("A,1,5\n")).fingerprint)
    == "fe7385d14ad3c8e1b2a59c08bd2f011202d7715fcec836a66cfde4155c20b68e"
}

test "a size that isn't a count of ballots is refused" {
  size = each("", "-1", "2.5", "ten", "1000001", "99999999999999999999")
  expect parse(with_header("A,1,1000000\nA,2,{size}\n")) fails BadLine {
    line: 3,
    mistake: :bad_size,
  }
}

test "a name that wouldn't fit in a reply is refused" {
  name = each("", " ", "a\tb", "\"a\nb\"", "x".repeat(41))
  expect parse(with_header(each("{name},1,5", "A,{name},5"))) fails BadLine {
    line: 2,
    mistake: :bad_name,
  }
}

expect parse(with_header("A,x,5\nB,x,5\nA,X,6\n")) fails BadLine {
  line: 4,
  mistake: :repeated_batch,
}

expect parse(with_header("A,1,5\na,2,5\n")) fails BadLine { line: 3, mistake: :respelled_box }
expect parse("box,batch\nA,1\n") fails csv.RecordError { column: "ballots", .. }
expect parse(with_header("A,1\n")) fails csv.ParseError { line: 2, .. }

test "two names that read the same on a label aren't two boxes, or two batches" {
  other = each("Box\u{a0}A-1", "Box  A-1", "\u{feff}Box A-1", "Box A\u{2013}1", "Box A-\u{ff11}")
  expect parse(with_header("Box A-1,1,200\n{other},2,200\n")) fails BadLine {
    line: 3,
    mistake: :respelled_box,
  }

  expect parse(with_header("North,Box A-1,200\nNorth,{other},200\n")) fails BadLine {
    line: 3,
    mistake: :repeated_batch,
  }
}

expect parse(with_header("\u{200b},1,5\n")) fails BadLine { line: 2, mistake: :bad_name }

test "ballots are numbered through the batches, past any that are empty" (sizes: List<u8>) {
  var rows = ""
  for at, size in sizes { rows.add("box {at % 3},{at},{size % 5}\n") }
  list = parse(with_header(rows))

  var ballot = 0
  for at, size in sizes {
    for position in 1..=Int(size % 5) {
      ballot += 1
      location = list.locate(ballot)
      expect (location.box, location.batch, location.position) == (at % 3, at, position)
    }
  }

  expect ballot == list.ballot_count
}
