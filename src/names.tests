import ./fixtures { line_refused, with_header }
import ./list_file { BadLine, Mistake }

// The characters in each of these count as one.
const apostrophes = "'`\u{b4}\u{2bb}\u{2bc}\u{2018}\u{2019}\u{201b}\u{2032}"
const dashes = "-\u{2010}\u{2011}\u{2012}\u{2013}\u{2014}\u{2015}\u{2043}\u{2212}"
const kinds_of_i = "Iiİı"

fn one_of(styles: Str, style: u8) -> Text {
  "{styles.char_list()[Int(style) % styles.char_count()]}"
}

// Calls `f` with each character that Unicode has assigned, or has set aside to be invisible.
fn for_each_character(f: fn(Char)) {
  for code in 0..=0x10ffff {
    c = Char.of(u32(code)) else continue
    is_assigned = unicode.category(c) is not :unassigned | :private_use
    if is_assigned or unicode.is_default_ignorable(c) { f(c) }
  }
}

// What can be a name.

test "a name that's blank, too long or has a control character is refused" {
  name = each("", " ", "\u{200b}", "x".repeat(41), "a\tb")
  row = each("{name},1,5", "A,{name},5")
  expect list_file.parse(with_header(row)) fails BadLine { line: 2, mistake: :bad_name }
}

test "a ditto mark isn't the name of a box or a batch" {
  row = each(
    `"""",2,176`,
    "”,2,176",
    "\u{3003},2,176",
    "\u{2bc}\u{2bc},2,176",
    `South,"""",176`,
    "South,-,176",
  )
  expect list_file.parse(with_header("North,1,200\n{row}\n")) fails BadLine {
    line: 3,
    mistake: :bad_name,
  }
}

test "a name may be in any script, or a word such as ditto" {
  list = list_file.parse(with_header("北,一,200\n#7,٣,100\nditto,2,76\n"))
  expect list.boxes == ["北", "#7", "ditto"] and list.ballot_count == 376
}

test "a letter or digit of any script makes a name, and no punctuation, symbol or apostrophe does" {
  for_each_character(c => {
    // A character such as Ⓐ or ½ counts as the plain ones that it's a style of.
    is_name = unicode.nfkd("{c}").chars.any(plain => {
      is_seen = not unicode.is_default_ignorable(plain) and not apostrophes.contains("{plain}")
      is_seen and unicode.category(plain).label[0] is 'L' | 'N'
    })

    cell = "\"{"{c}".replace("\"", "\"\"").repeat(2)}\""
    for row in ["{cell},1,5", "A,{cell},5"] {
      expect (c, line_refused(with_header(row)) is none) == (c, is_name)
    }
  })
}

type Marks = List<u8> where it.size <= 6

test "marks make a name only if there's a letter or digit among them" (marks: Marks, at: u8) {
  var parts =
    marks.map(style => one_of("{apostrophes}{dashes}”\u{3003}\u{2033}.#* \u{3164}", style))
  expect list_file.parse(with_header("{parts.join("")},1,5")) fails BadLine {
    line: 2,
    mistake: :bad_name,
  }

  parts.insert(Int(at) % (parts.size + 1), one_of("a7北٣", at))
  expect list_file.parse(with_header("{parts.join("")},1,5")).boxes == [parts.join("").trim()]
}

// Which names are the same.

test "names that differ only in case aren't two boxes, or two batches in a box" {
  expect list_file.parse(with_header("A,1,5\na,2,5\n")) fails BadLine {
    line: 3,
    mistake: :respelled_box,
  }

  expect list_file.parse(with_header("A,x,5\nB,x,5\nA,X,6\n")) fails BadLine {
    line: 4,
    mistake: :repeated_batch,
  }
}

test "two names that read the same on a label aren't two boxes, or two batches" {
  other = each("Box\u{a0}A-1", "Box  A-1", "\u{feff}Box A-1", "Box A\u{2013}1", "Box A-\u{ff11}")
  expect list_file.parse(with_header("Box A-1,1,200\n{other},2,200\n")) fails BadLine {
    line: 3,
    mistake: :respelled_box,
  }

  expect list_file.parse(with_header("North,Box A-1,200\nNorth,{other},200\n")) fails BadLine {
    line: 3,
    mistake: :repeated_batch,
  }
}

test "one name, typed with other apostrophes, dashes or kinds of i, isn't two" {
  var pairs: List<(Text, Text)> = [("A-1", "A\u{2043}1"), ("IŞIK", "Işık"), ("İzmir", "izmir")]
  for first in apostrophes.chars {
    for second in apostrophes.chars {
      if first != second { pairs.push(("O{first}Hare", "O{second}Hare")) }
    }
  }

  for (first, second) in pairs {
    expect list_file.parse(with_header("{first},1,200\n{second},2,200\n")) fails BadLine {
      line: 3,
      mistake: :respelled_box,
    }

    expect list_file.parse(with_header("North,{first},200\nNorth,{second},200\n")) fails BadLine {
      line: 3,
      mistake: :repeated_batch,
    }
  }
}

test "no space or invisible character makes a new box, or a name by itself" {
  for_each_character(c => {
    if not c.is_space() and not unicode.is_default_ignorable(c) { return }
    expect list_file.parse(with_header("A 1,1,5\n\"A {c}1\",2,5\n")) fails BadLine { line: 3, .. }
    mistake: Mistake = if c is '\n' | '\r' { :line_break } else { :bad_name }
    expect list_file.parse(with_header("\"{c}\",1,5\n")) fails BadLine { line: 2, mistake }
  })
}

test "a character is an apostrophe, a dash or an i only if it's a listed one, in some style" {
  styles = each(apostrophes, dashes, kinds_of_i)
  plain_forms = styles.char_list().map(c => unicode.nfkd("{c}"))
  key = label_key("A{one_of(styles, 0)}B")
  for_each_character(c => {
    expect (c, label_key("A{c}B") == key) == (c, plain_forms.has(unicode.nfkd("{c}")))
  })
}

test "a name is the same however its characters are composed" {
  for_each_character(c => {
    expect label_key("A{c}B") == label_key(unicode.nfkd("A{c}B"))
  })
}

test "the kinds of i are one letter under any accent, and other letters keep their dots" {
  for accent in 0x300..=0x36f {
    mark = Char.of(u32(accent)) else panic("it's a combining mark")
    for c in kinds_of_i.chars { expect label_key("{c}{mark}") == label_key("i{mark}") }
  }

  expect label_key("Iż") != label_key("Iz")
}

// What's written on a box or a batch. A person would tell each of these from the others.
const labels: List<Text> = [
  "A 1", "A1", "A-1", "A 1 1", "A 11", "É 1", "E 1", "Ann's 1", "Anns 1", "Iris 1", "Íris 1",
  "Lris 1",
]

// How a label may come out when it's typed, pasted or exported.
type Typing =
  | exact
  | lower_case
  | separate_accents
  | full_width
  | no_break_spaces
  | double_spaces
  | typeset
  | other_apostrophe(style: u8)
  | other_dash(style: u8)
  | turkish_upper_case
  | turkish_lower_case
  | invisible(at: u8)

fn typed(label: Str, typing: Typing) -> Text {
  match typing {
    :exact => label
    :lower_case => unicode.lower(label)
    :separate_accents => unicode.nfd(label)
    :full_width => label.replace("1", "\u{ff11}").replace(" ", "\u{3000}")
    :no_break_spaces => label.replace(" ", "\u{a0}").replace("-", "\u{2011}")
    :double_spaces => label.replace(" ", "  ")
    :typeset => label.replace("-", "\u{2013}").replace("'", "\u{2019}")
    :other_apostrophe(style) => label.replace("'", one_of(apostrophes, style))
    :other_dash(style) => label.replace("-", one_of(dashes, style))
    :turkish_upper_case => unicode.upper(label.replace("i", "İ"))
    :turkish_lower_case => unicode.lower(label.replace("I", "ı"))
    :invisible(at) => {
      start = label.first_bytes(Int(at) % (label.size + 1))
      "{start}\u{200b}{label[start.size..]}"
    }
  }
}

type Label = Size where it < 12
type TypedRow { box: Label, box_typing: Typing, batch: Label, batch_typing: Typing }
type TypedRows = List<TypedRow> where it.size <= 5

test "a list has one box and one batch for each label, or else it's refused" (rows: TypedRows) {
  var text = with_header(""), spellings = Map<Label, Text>(), stacks_seen = Set<(Label, Label)>()
  for at, row in rows {
    box = typed(labels[row.box], row.box_typing)
    text.add("{box},{typed(labels[row.batch], row.batch_typing)},5\n")
    is_respelled = spellings.get_or_insert(row.box, box) != box
    if is_respelled or not stacks_seen.add((row.box, row.batch)) {
      mistake: Mistake = if is_respelled { :respelled_box } else { :repeated_batch }
      expect list_file.parse(text) fails BadLine { line: at + 2, mistake }
      return
    }
  }

  list = list_file.parse(text)
  expect list.boxes == spellings.values() and list.batches.size == rows.size
}
