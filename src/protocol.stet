// What requests and replies look like on the wire. README.md describes them for a client's author.
import codec
import ./batch_list { Fingerprint }

// This fits in one Ethernet or Wi-Fi frame.
pub const max_datagram_size = 1400

// A client's label for a request. The reply repeats it, so that a late reply can't be mistaken for
// the answer to a newer request.
pub type Tag = Text where 1 <= it.size <= 16 and it.bytes.all(b => b.is_letter() or b.is_digit())

pub type Question = info | pick(number: Int) | next(team: Int, bookmark: Text)

// `list` is the batch list that the client is working from.
pub data Request { list: Fingerprint, question: Question }

// `request` is none if what follows the tag is malformed.
pub data Envelope { tag: Tag, request: Request? }

pub type Refusal =
  | bad_request
  | wrong_list
  | no_such_pick
  | no_such_team
  | bad_bookmark
  | needs_padding

// Each line of an answer is a list of fields, and the first says what the others are.
pub type Line = List<Text>

pub type Reply = answer(List<Line>) | refusal(Refusal)

// Returns none unless the datagram begins with a verb and a tag. No reply does, so two servers
// can't be tricked into answering each other forever.
pub fn parse(datagram: [u8]) -> Envelope? {
  words = (try datagram.utf8()).words().list()
  ["INFO" | "PICK" | "NEXT", tag, ..] = words[..] else return none
  Envelope { tag: try Tag.of(tag), request: parse_request(words) }
}

fn parse_request(words: [Str]) -> Request? {
  question: Question = match words {
    ["INFO", _, _] => :info
    ["PICK", _, _, number] => :pick(try number.parse_digits(10))
    ["NEXT", _, _, team, bookmark] => :next(try team.parse_digits(10), bookmark)
    else => return none
  }

  Request { list: try parse_fingerprint(words[2]), question }
}

fn parse_fingerprint(word: Str) -> Fingerprint? {
  bytes = try codec.from_hex(word)
  if bytes.size != 32 { return none }
  var fingerprint = [u8(0); 32]
  for at, byte in bytes { fingerprint[at] = byte }
  fingerprint
}

pub fn encode(tag: Tag, reply: Reply) -> Text {
  match reply {
    :answer(lines) => "OK\t{tag}\n" + lines.map(line => line.join("\t") + "\n").join("")
    :refusal(reason) => "ERR\t{tag}\t{reason.name}\n"
  }
}
