// What can be the name of a box or a batch, and which names are the same.
import unicode

// This limit keeps a page of picks inside one datagram.
pub const max_name_size = 40

pub type Name = Text
  where 1 <= it.size <= max_name_size and not it.chars.any(c => c.is_unsafe_to_print())

// A cell with no letter or digit, such as a ditto mark, doesn't say which box or batch it means.
pub fn parse(cell: Str) -> Name? {
  name = try Name.of(unicode.trim(cell))

  // Unicode calls two of the apostrophes letters, and some invisible characters too.
  if plain_form(name).chars.any(is_letter_or_numeral) { name } else { none }
}

fn is_letter_or_numeral(c: Char) -> Bool {
  unicode.is_letter(c) or unicode.category(c) is :decimal_number | :letter_number | :other_number
}

// Two names are the same if they have the same key. It leaves out what a team wouldn't notice on a
// label: case, the kind and number of spaces, and all that `plain_form` leaves out.
pub fn label_key(name: Str) -> Text {
  // The claims that compare names assume that this returns.
  claim never panics
  claim terminates

  unicode.name_key(unicode.words(plain_form(name)).join(" "))
}

// Returns a name with nothing invisible in it, and with each character in its plainest style.
fn plain_form(name: Str) -> Text {
  var plain = ""

  // NFKD makes styled letters plain, and splits each accent from the character that it's on.
  for c in unicode.nfkd(name).chars {
    if unicode.is_default_ignorable(c) { continue }
    if c == acute_accent or c == dot_above {
      add_accent(edit plain, c)
    } else {
      plain.push_char(plain_style(c))
    }
  }

  plain
}

// There's one dash, one apostrophe and one letter i.
fn plain_style(c: Char) -> Char {
  match c {
    '\u{2010}'..='\u{2015}' | '\u{2043}' | '\u{2212}' => '-'
    '`' | '\u{2bb}' | '\u{2bc}' | '\u{2018}' | '\u{2019}' | '\u{201b}' | '\u{2032}' => '\''
    'I' | 'ı' => 'i'
    else => c
  }
}

const acute_accent: Char = '\u{301}'
const dot_above: Char = '\u{307}'

// The apostrophe ´ and the letter İ can't be in `plain_style`, because NFKD splits each of them in
// two. So they're recognized here, by the accent that's their second half.
fn add_accent(edit plain: Text, accent: Char) {
  if accent == acute_accent and plain.ends_with(" ") {
    // ´ arrives as a space and an accent, and one apostrophe takes the place of both.
    _ = plain.pop()
    plain.push('\'')
    return
  }

  // İ arrives as an i and a dot, perhaps with other accents between them. The dot is left out.
  is_dot_on_i = accent == dot_above and unicode.trim_where(plain, is_accent).ends_with("i")
  if not is_dot_on_i { plain.push_char(accent) }
}

fn is_accent(c: Char) -> Bool { unicode.category(c) is :nonspacing_mark }
