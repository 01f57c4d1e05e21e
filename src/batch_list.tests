import codec

fn with_header(rows: Str) -> Text { "box,batch,ballots\n{rows}" }

test "a box's batches needn't be next to each other" {
  list = parse(with_header("North,1,5\nSouth,1,0\nNorth,2,7\n"))
  expect list.boxes == ["North", "South"]
  expect list.batches.map(batch => (batch.box, batch.size)) == [(0, 5), (1, 0), (0, 7)]
  expect list.ballot_count == 12
}

test "a spreadsheet's export is read, whatever other columns it has" {
  list = parse("\u{feff}ballots,note,batch,box\r\n 25 ,sealed, Tray 1 ,\"Hall, east\"\r\n\r\n")
  expect list.boxes == ["Hall, east"]
  expect list.batches == [Batch { box: 0, name: "Tray 1", size: 25 }]
}

test "the fingerprint is what sha256sum prints for the file" {
  expect codec.hex(parse(with_header("A,1,5\n")).fingerprint)
    == "fe7385d14ad3c8e1b2a59c08bd2f011202d7715fcec836a66cfde4155c20b68e"
}

test "a size that isn't a count of ballots is refused" {
  size = each("", "-1", "2.5", "ten", "1000001", "99999999999999999999")
  expect parse(with_header("A,1,1000000\nA,2,{size}\n")) fails BadLine {
    line: 3,
    mistake: :bad_size,
  }
}

test "a name that wouldn't fit in a reply is refused" {
  name = each("", " ", "a\tb", "\"a\nb\"", "x".repeat(41))
  mistake: Mistake = if name.has('\n') { :line_break } else { :bad_name }
  expect parse(with_header(each("{name},1,5", "A,{name},5"))) fails BadLine { line: 2, mistake }
}

expect parse(with_header("A,x,5\nB,x,5\nA,X,6\n")) fails BadLine {
  line: 4,
  mistake: :repeated_batch,
}

expect parse(with_header("A,1,5\na,2,5\n")) fails BadLine { line: 3, mistake: :respelled_box }
expect parse("box,batch\nA,1\n") fails csv.RecordError { column: "ballots", .. }
expect parse(with_header("A,1\n")) fails csv.ParseError { line: 2, .. }

test "two names that read the same on a label aren't two boxes, or two batches" {
  other = each("Box\u{a0}A-1", "Box  A-1", "\u{feff}Box A-1", "Box A\u{2013}1", "Box A-\u{ff11}")
  expect parse(with_header("Box A-1,1,200\n{other},2,200\n")) fails BadLine {
    line: 3,
    mistake: :respelled_box,
  }

  expect parse(with_header("North,Box A-1,200\nNorth,{other},200\n")) fails BadLine {
    line: 3,
    mistake: :repeated_batch,
  }
}

expect parse(with_header("\u{200b},1,5\n")) fails BadLine { line: 2, mistake: :bad_name }

test "ballots are numbered through the batches, past any that are empty" (sizes: List<u8>) {
  var rows = ""
  for at, size in sizes { rows.add("box {at % 3},{at},{size % 5}\n") }
  list = parse(with_header(rows))

  var ballot = 0
  for at, size in sizes {
    for position in 1..=Int(size % 5) {
      ballot += 1
      location = list.locate(ballot)
      expect (location.box, location.batch, location.position) == (at % 3, at, position)
    }
  }

  expect ballot == list.ballot_count
}

// What's written on a box or a batch. A person would tell each of these from the others.
const labels: List<Text> = [
  "A 1", "A1", "A-1", "A 1 1", "A 11", "É 1", "E 1", "Ann's 1", "Anns 1", "Iris 1", "Íris 1",
  "Lris 1",
]

// The characters in each of these count as one.
const apostrophes = "'`\u{b4}\u{2bb}\u{2bc}\u{2018}\u{2019}\u{201b}\u{2032}"
const dashes = "-\u{2010}\u{2011}\u{2012}\u{2013}\u{2014}\u{2015}\u{2043}\u{2212}"
const kinds_of_i = "Iiİı"

fn one_of(styles: Str, style: u8) -> Text {
  "{styles.char_list()[Int(style) % styles.char_count()]}"
}

// How a label may come out when it's typed, pasted or exported.
type Typing =
  | exact
  | lower_case
  | separate_accents
  | full_width
  | no_break_spaces
  | double_spaces
  | typeset
  | other_apostrophe(style: u8)
  | other_dash(style: u8)
  | turkish_upper_case
  | turkish_lower_case
  | invisible(at: u8)

fn typed(label: Str, typing: Typing) -> Text {
  match typing {
    :exact => label
    :lower_case => unicode.lower(label)
    :separate_accents => unicode.nfd(label)
    :full_width => label.replace("1", "\u{ff11}").replace(" ", "\u{3000}")
    :no_break_spaces => label.replace(" ", "\u{a0}").replace("-", "\u{2011}")
    :double_spaces => label.replace(" ", "  ")
    :typeset => label.replace("-", "\u{2013}").replace("'", "\u{2019}")
    :other_apostrophe(style) => label.replace("'", one_of(apostrophes, style))
    :other_dash(style) => label.replace("-", one_of(dashes, style))
    :turkish_upper_case => unicode.upper(label.replace("i", "İ"))
    :turkish_lower_case => unicode.lower(label.replace("I", "ı"))
    :invisible(at) => {
      start = label.first_bytes(Int(at) % (label.size + 1))
      "{start}\u{200b}{label[start.size..]}"
    }
  }
}

type Label = Size where it < 12
type TypedRow { box: Label, box_typing: Typing, batch: Label, batch_typing: Typing }
type TypedRows = List<TypedRow> where it.size <= 5

test "a list has one box and one batch for each label, or else it's refused" (rows: TypedRows) {
  var text = with_header(""), spellings = Map<Label, Text>(), stacks_seen = Set<(Label, Label)>()
  for at, row in rows {
    box = typed(labels[row.box], row.box_typing)
    text.add("{box},{typed(labels[row.batch], row.batch_typing)},5\n")
    is_respelled = spellings.get_or_insert(row.box, box) != box
    if is_respelled or not stacks_seen.add((row.box, row.batch)) {
      mistake: Mistake = if is_respelled { :respelled_box } else { :repeated_batch }
      expect parse(text) fails BadLine { line: at + 2, mistake }
      return
    }
  }

  list = parse(text)
  expect list.boxes == spellings.values() and list.batches.size == rows.size
}

test "no space or invisible character makes a new box, or a name by itself" {
  for code in 0..=0x10ffff {
    c = Char.of(u32(code)) else continue
    if not c.is_space() and not unicode.is_default_ignorable(c) { continue }
    expect parse(with_header("A 1,1,5\n\"A {c}1\",2,5\n")) fails BadLine { line: 3, .. }
    mistake: Mistake = if c is '\n' | '\r' { :line_break } else { :bad_name }
    expect parse(with_header("\"{c}\",1,5\n")) fails BadLine { line: 2, mistake }
  }
}

test "a row isn't lost between two ditto marks" {
  in_names = "box,batch,ballots\nA,1,50\n\",2,50\n\",3,50\n"
  in_notes = "box,batch,ballots,note\nA,1,50,sealed\nB,1,50,\"\nC,1,50,\nD,1,50,\"\n"
  expect parse(each(in_names, in_notes)) fails BadLine { line: 3, .. }
}

// Returns a header and three batches of 50, with a column of notes at `note_at`.
fn cells_with_notes(note_at: Size) -> List<List<Text>> {
  var lines: List<List<Text>> = [
    ["box", "batch", "ballots"],
    ["A", "1", "50"],
    ["B", "1", "50"],
    ["C", "1", "50"],
  ]
  for edit line in lines { line.insert(note_at, "note") }
  lines
}

fn file_of(lines: [List<Text>]) -> Text { lines.map(line => line.join(",") + "\n").join("") }

test "a list is refused wherever two stray quotes are" {
  note_at = each(0..4)
  for first in 0..16 {
    for second in first..16 {
      for (opening, closing) in [("\"", "\""), ("\"torn", "12\"")] {
        var lines = cells_with_notes(note_at)
        lines[first / 4][first % 4] = opening
        lines[second / 4][second % 4] = closing
        expect parse(file_of(lines)) fails _
      }
    }
  }
}

expect parse("\nbox,batch,ballots,\"\nA,1,50,\"\n") fails BadLine { line: 2, mistake: :line_break }

test "a quoted note may have commas or quotes" {
  (note_at, line) = (each(0..4), each(0..4))
  var lines = cells_with_notes(note_at)
  lines[line][note_at] = each("\"a, b, c, d, e\"", "\"\"\"\"")
  expect parse(file_of(lines)).ballot_count == 150
}

// Returns the file whose lines are written here with slashes between them.
fn file_with(lines: Str, line_ending: Str = "\n") -> Text {
  lines.replace(" / ", line_ending) + line_ending
}

test "a row that goes on to another line is refused, at the line where it begins" {
  for (lines, line) in [
    (
      `box,batch,ballots,date,clerk,seal / North,1,200,Jan 5,Ann,red / South,1,300,Jan 6,",blue`
        + ` / West,1,200,",","`,
      3,
    ),
    (
      `box,date,clerk,seal,batch,ballots / North,Jan 5,Ann,red,1,200 / South,Jan 6,",blue,1,300`
        + ` / West,",",",2,150`,
      3,
    ),
    (`box,batch,ballots,note / A,1,50," / B,1,50"`, 2),
    (`box,batch,ballots,note / A,1,50,"sealed / by Ann" / B,1,50,`, 2),
  ] {
    expect parse(file_with(lines)) fails BadLine { line, mistake: :line_break }
  }
}

test "quoted cells within one line are read, with either line ending" {
  lines =
    `box,batch,ballots,note / "Hall, east",1,50,"a, b, c, d" / B,1,50,"""" / "12"" tray",1,50,`
  list = parse(file_with(lines, each("\n", "\r\n")))
  expect list.boxes == ["Hall, east", "B", `12" tray`]
  expect list.batches.size == 3 and list.ballot_count == 150
}

// Returns the line that a list is refused at, or none if it's accepted.
fn line_refused(text: Str) -> Int? {
  _ = parse(text) catch e {
    return match e {
      BadLine(bad) => bad.line
      csv.ParseError(bad) => bad.line
      csv.RecordError(bad) => bad.line
    }
  }

  none
}

// What someone may type in a column of notes. `is_whole` says if that's a cell within one line.
table Note      | typed: Str     | is_whole: Bool {
  empty         | ""             | true
  plain         | "red"          | true
  with_commas   | `"a, b, c, d"` | true
  saved_ditto   | `""""`         | true
  typed_ditto   | `"`            | false
  left_open     | `"torn`        | false
  inches        | `12"`          | false
  line_feed     | "\"a\nb\""     | false
  line_ending   | "\"a\r\nb\""   | false
  quoted_return | "\"a\rb\""     | false
  bare_return   | "a\rb"         | false
}

type NotedRow { notes: [Note; 3], follows_blank_line: Bool, ends_in_return: Bool }
type NotedRows = List<NotedRow> where it.size <= 5

test "each line is one batch, or else the list is refused at the first that isn't" (
  rows: NotedRows,
  notes_at: u8,
) {
  column = Int(notes_at % 4)
  header: List<Text> = ["box", "batch", "ballots"]
  var text = file_of([header[..column] + ["date", "clerk", "seal"] + header[column..]])
  var batches = List<Batch>(), first_broken: Int? = none
  for at, row in rows {
    line_ending = if row.ends_in_return { "\r\n" } else { "\n" }
    if row.follows_blank_line { text.add(line_ending) }
    if row.notes.any(note => not note.is_whole) {
      first_broken = first_broken else (text.count("\n") + 1)
    }

    var cells: List<Text> = ["box {at}", "batch {at}", "{at}"]
    for note in row.notes { cells.insert(column, note.typed) }
    text.add(cells.join(",") + line_ending)
    batches.push(Batch { box: at, name: "batch {at}", size: at })
  }

  expect line_refused(text) == first_broken
  if first_broken is none { expect parse(text).batches == batches }
}

test "no cell has a line feed or a carriage return, in any column or in the header" {
  for note_at in 0..4 {
    for at in 0..16 {
      for line_break in ["\n", "\r", "\r\n"] {
        var lines = cells_with_notes(note_at)
        lines[at / 4][at % 4] = "\"{lines[at / 4][at % 4]}{line_break}\""
        expect line_refused(file_of(lines)) == at / 4 + 1
      }
    }
  }
}

test "a row may be longer than the CSV reader's usual limit of 1 MiB" {
  expect parse("box,batch,ballots,note\nA,1,50,{"x".repeat(2 << 20)}").ballot_count == 50
}

test "one name, typed with other apostrophes, dashes or kinds of i, isn't two" {
  var pairs: List<(Text, Text)> = [("A-1", "A\u{2043}1"), ("IŞIK", "Işık"), ("İzmir", "izmir")]
  for first in apostrophes.chars {
    for second in apostrophes.chars {
      if first != second { pairs.push(("O{first}Hare", "O{second}Hare")) }
    }
  }

  for (first, second) in pairs {
    expect parse(with_header("{first},1,200\n{second},2,200\n")) fails BadLine {
      line: 3,
      mistake: :respelled_box,
    }

    expect parse(with_header("North,{first},200\nNorth,{second},200\n")) fails BadLine {
      line: 3,
      mistake: :repeated_batch,
    }
  }
}

// Calls `f` with each character that Unicode has assigned.
fn for_each_character(f: fn(Char)) {
  for code in 0..=0x10ffff {
    c = Char.of(u32(code)) else continue
    if unicode.category(c) is not :unassigned | :private_use { f(c) }
  }
}

test "a character is an apostrophe, a dash or an i only if it's a listed one, in some style" {
  styles = each(apostrophes, dashes, kinds_of_i)
  plain_forms = styles.char_list().map(c => unicode.nfkd("{c}"))
  key = label_key("A{one_of(styles, 0)}B")
  for_each_character(c => {
    expect (c, label_key("A{c}B") == key) == (c, plain_forms.has(unicode.nfkd("{c}")))
  })
}

test "a name is the same however its characters are composed" {
  for_each_character(c => {
    expect label_key("A{c}B") == label_key(unicode.nfkd("A{c}B"))
  })
}

test "the kinds of i are one letter under any accent, and other letters keep their dots" {
  for accent in 0x300..=0x36f {
    mark = Char.of(u32(accent)) else panic("it's a combining mark")
    for c in kinds_of_i.chars { expect label_key("{c}{mark}") == label_key("i{mark}") }
  }

  expect label_key("Iż") != label_key("Iz")
}

test "a ditto mark isn't the name of a box or a batch" {
  row = each(
    `"""",2,176`,
    "”,2,176",
    "\u{3003},2,176",
    "\u{2bc}\u{2bc},2,176",
    `South,"""",176`,
    "South,-,176",
  )
  expect parse(with_header("North,1,200\n{row}\n")) fails BadLine { line: 3, mistake: :bad_name }
}

test "a name may be in any script, or a word such as ditto" {
  list = parse(with_header("北,一,200\n#7,٣,100\nditto,2,76\n"))
  expect list.boxes == ["北", "#7", "ditto"] and list.ballot_count == 376
}

test "a letter or digit of any script makes a name, and no punctuation, symbol or apostrophe does" {
  for_each_character(c => {
    // A character such as Ⓐ or ½ counts as the plain ones that it's a style of.
    is_name = unicode.nfkd("{c}").chars.any(plain => {
      is_seen = not unicode.is_default_ignorable(plain) and not apostrophes.contains("{plain}")
      is_seen and unicode.category(plain).label[0] is 'L' | 'N'
    })

    cell = "\"{"{c}".replace("\"", "\"\"").repeat(2)}\""
    for row in ["{cell},1,5", "A,{cell},5"] {
      expect (c, line_refused(with_header(row)) is none) == (c, is_name)
    }
  })
}

type Marks = List<u8> where it.size <= 6

test "marks make a name only if there's a letter or digit among them" (marks: Marks, at: u8) {
  var parts =
    marks.map(style => one_of("{apostrophes}{dashes}”\u{3003}\u{2033}.#* \u{3164}", style))
  expect parse(with_header("{parts.join("")},1,5")) fails BadLine { line: 2, mistake: :bad_name }

  parts.insert(Int(at) % (parts.size + 1), one_of("a7北٣", at))
  expect parse(with_header("{parts.join("")},1,5")).boxes == [parts.join("").trim()]
}

expect parse("box,batch,ballots,ballots\nNorth,1,200,200\n") fails BadLine {
  line: 1,
  mistake: :repeated_column,
}

const headings: List<Text> = ["initials", "", "Box", " ballots", "box", "batch", "ballots"]

type Heading = Size where it < 7
type ExtraColumns = List<(Heading, u8)> where it.size <= 4

test "other columns change nothing, wherever they are, unless they repeat a heading that's read" (
  extras: ExtraColumns,
) {
  var lines: List<List<Text>> = [["box", "batch", "ballots"], ["A", "1", "50"], ["B", "2", "70"]]
  plain = parse(file_of(lines))
  for (heading, place) in extras {
    column = Int(place) % (lines[0].size + 1)
    for at, edit line in lines {
      line.insert(column, if at == 0 { headings[heading] } else { "9" })
    }
  }

  if extras.any(((heading, _)) => headings[heading] is "box" | "batch" | "ballots") {
    expect line_refused(file_of(lines)) == 1 and line_refused("\n{file_of(lines[..1])}") == 2
  } else {
    list = parse(file_of(lines))
    expect list.boxes == plain.boxes and list.batches == plain.batches
  }
}
