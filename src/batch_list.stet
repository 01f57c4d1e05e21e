// The list of boxes and batches that the sample is drawn from. Ballots are numbered from 1, through
// the batches in the order that they're listed, and from the top of each stack to its bottom.
import csv
import sha256
import ./names { Name, label_key }
import ./stacks { Directions }

// This limit, and the one on a name, keep a page of picks inside one datagram.
const max_batch_size = 1_000_000

pub type BatchSize = Int where 0 <= it <= max_batch_size

// The SHA-256 of a batch list's file.
pub type Fingerprint = [u8; 32]

// One stack of ballots. `box` is an index into the list's `boxes`.
pub data Batch { box: Size, name: Name, size: BatchSize }

pub type BatchList {
  pub readonly fingerprint: Fingerprint,
  pub readonly boxes: List<Name> = [],  // in the order that the file first names them
  pub readonly batches: List<Batch> = [],
  pub readonly ballot_count: Size = 0,
  starts: List<Size> = [],  // the number of ballots before each batch
}
  claim @ballot_count == @batches.sum(batch => batch.size)
  claim every batch in @batches { batch.box < @boxes.size }
  // Teams go by names, so no two boxes' names read the same, and nor do two batches' in a box.
  claim every later, name in @boxes {
    every earlier in 0..later { label_key(@boxes[earlier]) != label_key(name) }
  }
  claim every later, batch in @batches {
    every earlier in 0..later {
      @batches[earlier].box != batch.box
        or label_key(@batches[earlier].name) != label_key(batch.name)
    }
  }
  claim @starts.size == @batches.size
  claim every at, start in @starts { start == @batches[..at].sum(batch => batch.size) }

// Where a ballot is. `box` and `batch` are indexes into the list, and `position` is from the top.
pub data Location { box: Size, batch: Size, position: Int, directions: Directions }

pub table Mistake | message: Str {
  bad_name        | "a name needs a letter or digit, at most 40 bytes, and no control characters"
  bad_size        | "a batch holds a whole number of ballots, from 0 to 1000000"
  respelled_box   | "an earlier line spells this box's name differently, perhaps invisibly"
  repeated_batch  | "an earlier line has the same box and batch"
  repeated_column | "two columns have the same name, and it's box, batch or ballots"
  line_break      | "a row must be one line, but a cell here has a line break or an unclosed quote"
}

pub data BadLine { line: Size, mistake: Mistake }

pub BadLine is Shown {
  fn text(self) -> Text { "line {@line}: {@mistake.message}" }
}

data Row { box: Text, batch: Text, ballots: Text }
Row is csv.Csv

// Reads CSV that has the columns box, batch and ballots.
pub fn parse(text: Str) -> BatchList {
  claim if succeeds { result.fingerprint[..] == sha256.sha256_of(text) }

  // No row is lost: there's a batch for each line that isn't blank, apart from the header.
  claim if succeeds {
    result.batches.size == max(text.lines().count(line => not line.is_empty()) - 1, 0)
  }

  var list = BatchList { fingerprint: sha256.sha256(text) }
  var box_indexes = Map<Text, Size>(), listed = Set<(Size, Text)>()
  var has_header = false
  var reader = csv.named_line_reader_with(csv.Options {
    header_rules: csv.HeaderRules { duplicate_names: :first },  // Only ignored columns may repeat.
    max_row_bytes: text.size + 1,  // The reader counts a line ending, even if there isn't one.
  })

  lines = text.lines()
  for index, line_text in lines {
    invariant has_header or list.batches.is_empty()
    invariant lines[..index].count(earlier => not earlier.is_empty())
      == if has_header { list.batches.size + 1 } else { 0 }
    invariant every at, known in list.boxes { box_indexes.get(label_key(known)) == at }
    invariant every batch in list.batches { listed.has((batch.box, label_key(batch.name))) }

    line = index + 1
    read_line(edit reader, line_text, line)
    if line_text.is_empty() { continue }
    if not has_header {
      if repeats_a_column(reader.names) { fail BadLine { line, mistake: :repeated_column } }
      has_header = true
      continue
    }

    row = reader.decode<Row>()
    box_name = names.parse(row.box) else fail BadLine { line, mistake: :bad_name }
    name = names.parse(row.batch) else fail BadLine { line, mistake: :bad_name }
    size = parse_size(row.ballots) else fail BadLine { line, mistake: :bad_size }

    // If "a1" and "A1" counted as two boxes, two teams could be sent to the same one.
    box = box_indexes.get_or_insert(label_key(box_name), list.boxes.size)
    if box == list.boxes.size { list.boxes.push(box_name) }
    if list.boxes[box] != box_name { fail BadLine { line, mistake: :respelled_box } }
    if not listed.add((box, label_key(name))) { fail BadLine { line, mistake: :repeated_batch } }

    list.add(Batch { box, name, size })
  }

  list
}

// CSV takes all that's between two stray quotes, such as ditto marks, for one cell. The file can't
// show whether a quote is stray, so no row may go on past its line.
fn read_line(edit reader: csv.LineReader, text: Str, line: Size) {
  if reader.add_line(text) is :invalid(kind) { fail csv.ParseError { line, kind } }
  if reader.is_mid_row() or text.has('\r') { fail BadLine { line, mistake: :line_break } }
}

fn repeats_a_column(headings: [Text]) -> Bool {
  csv.column_names<Row>().any(column => headings.count(heading => heading == column) > 1)
}

fn parse_size(cell: Str) -> BatchSize? { BatchSize.of(try cell.trim().parse_digits(10)) }

fn BatchList.add(edit self, take batch: Batch) {
  require batch.box < @boxes.size
  proved require every other in @batches {
    other.box != batch.box or label_key(other.name) != label_key(batch.name)
  }

  @starts.push(@ballot_count)
  @ballot_count += batch.size
  @batches.push(batch)
}

// Whether someone who goes to a location and follows its directions finds this ballot.
pub spec fn BatchList.leads_to(self, location: Location, ballot: Int) -> Bool {
  batch = @batches.get(location.batch) else return false
  location.box == batch.box
    and 1 <= location.position <= batch.size
    and @batches[..location.batch].sum(earlier => earlier.size) + location.position == ballot
    and location.directions == stacks.directions_to(location.position, batch.size)
}

pub fn BatchList.locate(self, ballot: Int) -> Location {
  require 1 <= ballot <= @ballot_count
  claim @leads_to(result, ballot)

  // No other location leads to it.
  claim every other: Location {
    if @leads_to(other, ballot) { other == result }
  }

  index = @starts.partition_point(start => start < ballot) - 1
  batch = @batches[index]
  position = ballot - @starts[index]
  directions = stacks.directions_to(position, batch.size)
  Location { box: batch.box, batch: index, position, directions }
}
