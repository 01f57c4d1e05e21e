// Reads a batch list from its CSV file, or says which line of that is wrong.
import csv
import sha256
import ./batch_list { Batch, BatchList, BatchSize }
import ./names { label_key }

pub table Mistake | message: Str {
  bad_name        | "a name needs a letter or digit, at most 40 bytes, and no control characters"
  bad_size        | "a batch holds a whole number of ballots, from 0 to 1000000"
  respelled_box   | "an earlier line spells this box's name differently, perhaps invisibly"
  repeated_batch  | "an earlier line has the same box and batch"
  repeated_column | "two columns have the same name, and it's box, batch or ballots"
  line_break      | "a row must be one line, but a cell here has a line break or an unclosed quote"
}

pub data BadLine { line: Size, mistake: Mistake }

pub BadLine is Shown {
  fn text(self) -> Text { "line {@line}: {@mistake.message}" }
}

data Row { box: Text, batch: Text, ballots: Text }
Row is csv.Csv

// Reads CSV that has the columns box, batch and ballots.
pub fn parse(text: Str) -> BatchList {
  claim if succeeds { result.fingerprint[..] == sha256.sha256_of(text) }

  // No row is lost: there's a batch for each line that isn't blank, apart from the header.
  claim if succeeds {
    result.batches.size == max(text.lines().count(line => not line.is_empty()) - 1, 0)
  }

  var list = BatchList(sha256.sha256(text))
  var box_indexes = Map<Text, Size>(), listed = Set<(Size, Text)>()
  var has_header = false
  var reader = csv.named_line_reader_with(csv.Options {
    header_rules: csv.HeaderRules { duplicate_names: :first },  // Only ignored columns may repeat.
    max_row_bytes: text.size + 1,  // The reader counts a line ending, even if there isn't one.
  })

  lines = text.lines()
  for index, line_text in lines {
    invariant has_header or list.batches.is_empty()
    invariant lines[..index].count(earlier => not earlier.is_empty())
      == if has_header { list.batches.size + 1 } else { 0 }
    invariant every at, known in list.boxes { box_indexes.get(label_key(known)) == at }
    invariant every batch in list.batches { listed.has((batch.box, label_key(batch.name))) }

    line = index + 1
    read_line(edit reader, line_text, line)
    if line_text.is_empty() { continue }
    if not has_header {
      if repeats_a_column(reader.names) { fail BadLine { line, mistake: :repeated_column } }
      has_header = true
      continue
    }

    row = reader.decode<Row>()
    box_name = names.parse(row.box) else fail BadLine { line, mistake: :bad_name }
    name = names.parse(row.batch) else fail BadLine { line, mistake: :bad_name }
    size = parse_size(row.ballots) else fail BadLine { line, mistake: :bad_size }

    // If "a1" and "A1" counted as two boxes, two teams could be sent to the same one.
    box = box_indexes.get_or_insert(label_key(box_name), list.boxes.size)
    if box == list.boxes.size { list.add_box(box_name) }
    if list.boxes[box] != box_name { fail BadLine { line, mistake: :respelled_box } }
    if not listed.add((box, label_key(name))) { fail BadLine { line, mistake: :repeated_batch } }

    list.add_batch(Batch { box, name, size })
  }

  list
}

// CSV takes all that's between two stray quotes, such as ditto marks, for one cell. The file can't
// show whether a quote is stray, so no row may go on past its line.
fn read_line(edit reader: csv.LineReader, text: Str, line: Size) {
  if reader.add_line(text) is :invalid(kind) { fail csv.ParseError { line, kind } }
  if reader.is_mid_row() or text.has('\r') { fail BadLine { line, mistake: :line_break } }
}

fn repeats_a_column(headings: [Text]) -> Bool {
  csv.column_names<Row>().any(column => headings.count(heading => heading == column) > 1)
}

fn parse_size(cell: Str) -> BatchSize? { BatchSize.of(try cell.trim().parse_digits(10)) }
