import codec
import ./fixtures { line_refused, with_header }

// A list's cells, line by line. It begins as a header and three batches, of 150 ballots in all.
type Sheet {
  lines: List<List<Text>> = [
    ["box", "batch", "ballots"],
    ["A", "1", "50"],
    ["B", "2", "70"],
    ["C", "1", "30"],
  ],
}

fn Sheet.add_column(edit self, column: Size, heading: Str, cell: Str) {
  for at, edit line in @lines {
    line.insert(column, if at == 0 { heading } else { cell })
  }
}

fn Sheet.with_notes(column: Size) -> Sheet {
  var sheet = Sheet {}
  sheet.add_column(column, "note", "note")
  sheet
}

fn Sheet.file(self) -> Text { @lines.map(line => line.join(",") + "\n").join("") }

// The file as a whole.

test "the fingerprint is what sha256sum prints for the file" {
  expect codec.hex(parse(with_header("A,1,5\n")).fingerprint)
    == "fe7385d14ad3c8e1b2a59c08bd2f011202d7715fcec836a66cfde4155c20b68e"
}

test "a spreadsheet's export is read, whatever other columns it has" {
  list = parse("\u{feff}ballots,note,batch,box\r\n 25 ,sealed, Tray 1 ,\"Hall, east\"\r\n\r\n")
  expect list.boxes == ["Hall, east"]
  expect list.batches == [Batch { box: 0, name: "Tray 1", size: 25 }]
}

test "a row may be longer than the CSV reader's usual limit of 1 MiB" {
  expect parse("box,batch,ballots,note\nA,1,50,{"x".repeat(2 << 20)}").ballot_count == 50
}

// Columns and sizes.

expect parse("box,batch\nA,1\n") fails csv.RecordError { column: "ballots", .. }
expect parse(with_header("A,1\n")) fails csv.ParseError { line: 2, .. }

expect parse("box,batch,ballots,ballots\nNorth,1,200,200\n") fails BadLine {
  line: 1,
  mistake: :repeated_column,
}

const headings: List<Text> = ["initials", "", "Box", " ballots", "box", "batch", "ballots"]

type Heading = Size where it < 7
type ExtraColumns = List<(Heading, u8)> where it.size <= 4

test "other columns change nothing, wherever they are, unless they repeat a heading that's read" (
  extras: ExtraColumns,
) {
  var sheet = Sheet {}
  plain = parse(sheet.file())
  for (heading, place) in extras {
    sheet.add_column(Int(place) % (sheet.lines[0].size + 1), headings[heading], "9")
  }

  if extras.any(((heading, _)) => headings[heading] is "box" | "batch" | "ballots") {
    expect line_refused(sheet.file()) == 1 and line_refused("\n{sheet.lines[0].join(",")}\n") == 2
  } else {
    list = parse(sheet.file())
    expect list.boxes == plain.boxes and list.batches == plain.batches
  }
}

test "a size that isn't a count of ballots is refused" {
  size = each("", "-1", "2.5", "ten", "1000001", "99999999999999999999")
  expect parse(with_header("A,1,1000000\nA,2,{size}\n")) fails BadLine {
    line: 3,
    mistake: :bad_size,
  }
}

// Quotes and line breaks.

test "a quoted note may have commas or quotes" {
  (note_at, line) = (each(0..4), each(0..4))
  var sheet = Sheet.with_notes(note_at)
  sheet.lines[line][note_at] = each("\"a, b, c, d, e\"", "\"\"\"\"")
  expect parse(sheet.file()).ballot_count == 150
}

test "quoted cells within one line are read, with either line ending" {
  lines = [
    "box,batch,ballots,note",
    `"Hall, east",1,50,"a, b, c, d"`,
    `B,1,50,""""`,
    `"12"" tray",1,50,`,
  ]
  line_ending = each("\n", "\r\n")
  list = parse(lines.join(line_ending) + line_ending)
  expect list.boxes == ["Hall, east", "B", `12" tray`]
  expect list.batches.size == 3 and list.ballot_count == 150
}

test "a row that goes on to another line is refused, at the line where it begins" {
  ditto_marks_after_the_sizes = """
    box,batch,ballots,date,clerk,seal
    North,1,200,Jan 5,Ann,red
    South,1,300,Jan 6,",blue
    West,1,200,",","
    """
  ditto_marks_before_the_sizes = """
    box,date,clerk,seal,batch,ballots
    North,Jan 5,Ann,red,1,200
    South,Jan 6,",blue,1,300
    West,",",",2,150
    """
  for (lines, line) in [
    (ditto_marks_after_the_sizes, 3),
    (ditto_marks_before_the_sizes, 3),
    ("box,batch,ballots,note\nA,1,50,\"\nB,1,50\"", 2),
    ("box,batch,ballots,note\nA,1,50,\"sealed\nby Ann\"\nB,1,50,", 2),
  ] {
    expect parse("{lines}\n") fails BadLine { line, mistake: :line_break }
  }
}

test "a name with a line break is refused as a row of two lines" {
  row = each("\"a\nb\",1,5", "A,\"a\nb\",5")
  expect parse(with_header(row)) fails BadLine { line: 2, mistake: :line_break }
}

test "no cell has a line feed or a carriage return, in any column or in the header" {
  for note_at in 0..4 {
    for at in 0..16 {
      for line_break in ["\n", "\r", "\r\n"] {
        var sheet = Sheet.with_notes(note_at)
        edit cell = sheet.lines[at / 4][at % 4]
        cell = "\"{cell}{line_break}\""
        expect line_refused(sheet.file()) == at / 4 + 1
      }
    }
  }
}

expect parse("\nbox,batch,ballots,\"\nA,1,50,\"\n") fails BadLine { line: 2, mistake: :line_break }

test "a row isn't lost between two ditto marks" {
  in_names = "box,batch,ballots\nA,1,50\n\",2,50\n\",3,50\n"
  in_notes = "box,batch,ballots,note\nA,1,50,sealed\nB,1,50,\"\nC,1,50,\nD,1,50,\"\n"
  expect parse(each(in_names, in_notes)) fails BadLine { line: 3, .. }
}

test "a list is refused wherever two stray quotes are" {
  note_at = each(0..4)
  for first in 0..16 {
    for second in first..16 {
      for (opening, closing) in [("\"", "\""), ("\"torn", "12\"")] {
        var sheet = Sheet.with_notes(note_at)
        sheet.lines[first / 4][first % 4] = opening
        sheet.lines[second / 4][second % 4] = closing
        expect parse(sheet.file()) fails _
      }
    }
  }
}

// What someone may type in a column of notes. `is_whole` says if that's a cell within one line.
table Note      | typed: Str     | is_whole: Bool {
  empty         | ""             | true
  plain         | "red"          | true
  with_commas   | `"a, b, c, d"` | true
  saved_ditto   | `""""`         | true
  typed_ditto   | `"`            | false
  left_open     | `"torn`        | false
  inches        | `12"`          | false
  line_feed     | "\"a\nb\""     | false
  line_ending   | "\"a\r\nb\""   | false
  quoted_return | "\"a\rb\""     | false
  bare_return   | "a\rb"         | false
}

type NotedRow { notes: [Note; 3], follows_blank_line: Bool, ends_in_return: Bool }
type NotedRows = List<NotedRow> where it.size <= 5

test "each line is one batch, or else the list is refused at the first that isn't" (
  rows: NotedRows,
  notes_at: u8,
) {
  column = Int(notes_at % 4)
  header: List<Text> = ["box", "batch", "ballots"]
  var text = (header[..column] + ["date", "clerk", "seal"] + header[column..]).join(",") + "\n"
  var batches = List<Batch>(), first_broken: Int? = none
  for at, row in rows {
    line_ending = if row.ends_in_return { "\r\n" } else { "\n" }
    if row.follows_blank_line { text.add(line_ending) }
    if row.notes.any(note => not note.is_whole) {
      first_broken = first_broken else (text.count("\n") + 1)
    }

    var cells: List<Text> = ["box {at}", "batch {at}", "{at}"]
    for note in row.notes { cells.insert(column, note.typed) }
    text.add(cells.join(",") + line_ending)
    batches.push(Batch { box: at, name: "batch {at}", size: at })
  }

  expect line_refused(text) == first_broken
  if first_broken is none { expect parse(text).batches == batches }
}
