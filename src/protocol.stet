// What requests and replies look like on the wire. README.md describes them for a client's author.
part proofs/protocol

import codec
import ./batch_list { Fingerprint }
import ./names { Name }
import ./reports { Outcome, Report }

// This fits in one Ethernet or Wi-Fi frame.
pub const max_datagram_size = 1400

// The digits in the largest Int.
pub const max_number_size = "9223372036854775807".size

const max_tag_size = 16

// A client's label for a request. The reply repeats it, so that a late reply can't be mistaken for
// the answer to a newer request.
pub type Tag = Text
  where 1 <= it.size <= max_tag_size and it.bytes.all(b => b.is_letter() or b.is_digit())

// The picks in a PULLED: one to ten numbers, none of them twice.
pub type NamedPicks = List<Int>
  where 1 <= it.size <= 10 and every at, pick in it { pick >= 0 and not it[..at].has(pick) }

pub type Question =
  | info
  | pick(number: Int)
  | next(team: Int, bookmark: Text)
  | todo(team: Int)
  | status
  | team_status(team: Int)
  | missing(after: Int)
  | submit(Submission)

// A REPORT or a PULLED, with the audit and the team that it claims to be from.
pub data Submission { seed: Text, team: Int, update: Update }

pub type Update = report(pick: Int, report: Report) | pulled(picks: NamedPicks)

pub fn Update.picks(self) -> List<Int> {
  claim if self is :report(pick, _) { result == [pick] }
  claim if self is :pulled(picks) { result == picks }

  match self {
    :report(pick, _) => [pick]
    :pulled(picks) => copy picks
  }
}

// `list` is the batch list that the client is working from.
pub data Request { list: Fingerprint, question: Question }

// `request` is none if what follows the tag is malformed.
pub data Envelope { tag: Tag, request: Request? }

pub type Refusal =
  | bad_request
  | wrong_list
  | wrong_seed
  | no_such_pick
  | no_such_team
  | not_your_pick
  | out_of_step
  | bad_bookmark
  | needs_padding

// Each line of an answer is a list of fields, and the first says what the others are.
pub type Line = List<Text>

pub type Reply = answer(List<Line>) | refusal(Refusal)

spec fn is_verb(word: [u8]) -> Bool {
  word == "INFO"
    or word == "PICK"
    or word == "NEXT"
    or word == "STATUS"
    or word == "REPORT"
    or word == "TODO"
    or word == "MISSING"
    or word == "PULLED"
}

// Whether these words are a verb and a tag, and then anything.
pub spec fn has_verb_and_tag(words: [[u8]]) -> Bool {
  words.size >= 2
    and is_verb(words[0])
    and 1 <= words[1].size <= 16
    and every b in words[1] { b is 'a'..='z' | 'A'..='Z' | '0'..='9' }
}

// Whether these words spell this request, as README.md's table has it.
pub spec fn spells(words: [[u8]], request: Request) -> Bool {
  words.size >= 3
    and codec.hex_decoded(words[2]) is some(list)
    and list == request.list[..]
    and match request.question {
      :info => words.size == 3 and words[0] == "INFO"
      :pick(number) =>
        words.size == 4 and words[0] == "PICK" and words[3].parse_digits(10) == number
      :next(team, bookmark) => {
        words.size == 5
          and words[0] == "NEXT"
          and words[3].parse_digits(10) == team
          and words[4] == bookmark
      }
      :todo(team) => words.size == 4 and words[0] == "TODO" and words[3].parse_digits(10) == team
      :status => words.size == 3 and words[0] == "STATUS"
      :team_status(team) =>
        words.size == 4 and words[0] == "STATUS" and words[3].parse_digits(10) == team
      :missing(after) =>
        words.size == 4 and words[0] == "MISSING" and words[3].parse_digits(10) == after
      :submit(Submission { seed, team, update }) => {
        words.size >= 5
          and words[3] == seed
          and words[4].parse_digits(10) == team
          and spells_update(words[0], words[5..], update)
      }
    }
}

// `words` are those after the team.
spec fn spells_update(verb: [u8], words: [[u8]], update: Update) -> Bool {
  match update {
    :report(pick, report) => {
      verb == "REPORT"
        and words.size == 3
        and words[0].parse_digits(10) == pick
        and words[1] == report.outcome.name
        and words[2].parse_digits(10) == report.number
    }
    :pulled(picks) => verb == "PULLED" and spells_picks(words, picks)
  }
}

spec fn spells_picks(words: [[u8]], picks: [Int]) -> Bool {
  words.size == picks.size and every at, pick in picks { words[at].parse_digits(10) == pick }
}

// Whether a datagram is a well-formed request.
pub spec fn carries(datagram: [u8], tag: Tag, request: Request) -> Bool {
  words = datagram.word_list()
  is_utf8(datagram) and has_verb_and_tag(words) and words[1] == tag and spells(words, request)
}

// Returns none unless the datagram begins with a verb and a tag. No reply does, so two servers
// can't be tricked into answering each other forever.
pub fn parse(datagram: [u8]) -> Envelope? {
  spec given = datagram.word_list()
  claim (result is not none) == (is_utf8(datagram) and has_verb_and_tag(given))
  claim if result is some(envelope) {
    envelope.tag == given[1]
      and every request: Request { (envelope.request == request) == spells(given, request) }
  }

  words = (try datagram.utf8()).words().list()
  ["INFO" | "PICK" | "NEXT" | "STATUS" | "REPORT" | "TODO" | "MISSING" | "PULLED", tag, ..] =
    words[..] else return none
  Envelope { tag: try Tag.of(tag), request: parse_request(words) }
}

fn parse_request(words: [Str]) -> Request? {
  question: Question = match words {
    ["INFO", _, _] => :info
    ["PICK", _, _, number] => :pick(try number.parse_digits(10))
    ["NEXT", _, _, team, bookmark] => :next(try team.parse_digits(10), bookmark)
    ["TODO", _, _, team] => :todo(try team.parse_digits(10))
    ["STATUS", _, _] => :status
    ["STATUS", _, _, team] => :team_status(try team.parse_digits(10))
    ["MISSING", _, _, after] => :missing(try after.parse_digits(10))
    ["REPORT" | "PULLED", _, _, seed, team, ..] => :submit(Submission {
      seed,
      team: try team.parse_digits(10),
      update: try parse_update(words[0], words[5..]),
    })
    else => return none
  }

  Request { list: try parse_fingerprint(words[2]), question }
}

fn parse_update(verb: Str, words: [Str]) -> Update? {
  claim every update: Update { (result == update) == spells_update(verb, words, update) }

  match (verb, words) {
    ("REPORT", [pick, outcome, number]) => :report(try pick.parse_digits(10), Report {
      outcome: try Outcome.from_name(outcome),
      number: try number.parse_digits(10),
    })
    ("PULLED", _) => :pulled(try parse_picks(words))
    else => none
  }
}

fn parse_picks(words: [Str]) -> NamedPicks? {
  claim every picks: NamedPicks { (result == picks) == spells_picks(words, picks) }

  var picks = List<Int>()
  for word in words { picks.push(try word.parse_digits(10)) }

  NamedPicks.of(picks)
}

fn parse_fingerprint(word: Str) -> Fingerprint? {
  claim match result {
    some(fingerprint) => codec.hex_decoded(word) is some(bytes) and bytes == fingerprint[..]
    none => not (codec.hex_decoded(word) is some(bytes) and bytes.size == 32)
  }

  bytes = try codec.from_hex(word)
  if bytes.size != 32 { return none }
  var fingerprint = [u8(0); 32]
  for at, byte in bytes { fingerprint[at] = byte }
  fingerprint
}

// What a client gets by splitting a reply into lines, and each line into fields.
pub spec fn lines_in(text: [u8]) -> [[[u8]]] {
  pieces = text.parts('\n')
  pieces[..pieces.size - 1].map(piece => piece.parts('\t'))
}

pub spec fn is_one_field(text: [u8]) -> Bool { not text.has('\t') and not text.has('\n') }

pub spec fn is_one_line(line: [[u8]]) -> Bool {
  line.size >= 1 and every field in line { is_one_field(field) }
}

// Each field is followed by a tab or a newline.
pub spec fn line_size(line: [[u8]]) -> Int { line.sum(field => field.size + 1) }

// Whether a client reads these lines back as they are, and they fit beside the longest tag.
pub spec fn is_sendable(lines: [Line]) -> Bool {
  (every line in lines { is_one_line(line) })
    and "OK\t\n".size + max_tag_size + lines.sum(line => line_size(line)) <= max_datagram_size
}

pub fn encode(tag: Tag, reply: Reply) -> Text {
  claim if reply is :answer(lines) and is_sendable(lines) {
    lines_in(result) == [["OK", tag]] + lines and result.size <= max_datagram_size
  } by {
    if reply is :answer(lines) and is_sendable(lines) { answer_reads_back(tag, lines) }
  }

  claim if reply is :refusal(reason) { lines_in(result) == [["ERR", tag, reason.name]] } by {
    if reply is :refusal(reason) { refusal_reads_back(tag, reason) }
  }

  match reply {
    :answer(lines) => "OK\t{tag}\n" + lines.map(line => line.join("\t") + "\n").join("")
    :refusal(reason) => "ERR\t{tag}\t{reason.name}\n"
  }
}
