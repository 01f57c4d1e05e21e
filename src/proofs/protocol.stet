// No name or number holds a tab or a newline, so splitting a reply at those gives back what was
// joined.
part of protocol

pub proof fn name_is_one_field(name: Name) {
  claim is_one_field(name)

  if name.bytes.find_where(b => b == '\t' or b == '\n') is some(at) {
    utf8_chars_cut(name, at)
    prove name.char_list()[utf8_chars(name[..at]).size].is_unsafe_to_print()
  }
}

pub proof fn number_is_one_field(n: Int) {
  require 0 <= n <= Int.max_value()
  claim is_one_field(signed_decimal(n)) and signed_decimal(n).size <= max_number_size
  claim if n < 1_000_000 { signed_decimal(n).size <= 6 }
  claim if n < 10_000_000 { signed_decimal(n).size <= 7 }

  number_reads_back(n, 0)
}

spec fn written(lines: [Line]) -> [u8] { lines.map(line => line.join("\t") + "\n").join("") }

proof fn answer_reads_back(tag: Tag, lines: [Line]) {
  require every line in lines { is_one_line(line) }

  text = "OK\t" + tag + "\n" + written(lines)
  claim lines_in(text) == [["OK", tag]] + lines
  claim text.size == 4 + tag.size + lines.sum(line => line_size(line))

  lines_read_back(lines)
  parts_join("OK", '\t', tag)
  parts_join("OK\t" + tag, '\n', written(lines))
  fields_read_back_in_each(lines)
}

proof fn fields_read_back_in_each(lines: [Line]) {
  require every line in lines { is_one_line(line) }
  claim every line in lines { line.join("\t").parts('\t') == line }
}

proof fn lines_read_back(lines: [Line]) {
  require every line in lines { is_one_line(line) }
  claim written(lines).parts('\n') == lines.map(line => line.join("\t")) + [""]
  claim written(lines).size == lines.sum(line => line_size(line))

  if lines.size > 0 {
    lines_read_back(lines[1..])
    fields_read_back(lines[0])
    first_line_comes_first(lines)
  }
}

proof fn first_line_comes_first(lines: [Line]) {
  require lines.size >= 1
  claim written(lines) == lines[0].join("\t") + "\n" + written(lines[1..])

  if lines.size > 1 { first_line_comes_first(lines[..lines.size - 1]) }
}

pub proof fn fields_read_back(line: [[u8]]) {
  require is_one_line(line)
  claim line.join("\t").parts('\t') == line and not line.join("\t").has('\n')
  claim line.join("\t").size + 1 == line_size(line)

  if line.size > 1 { fields_read_back(line[..line.size - 1]) }
}

proof fn refusal_reads_back(tag: Tag, reason: Refusal) {
  claim lines_in("ERR\t" + tag + "\t" + reason.name + "\n") == [["ERR", tag, reason.name]]

  prove is_one_field(reason.name) by { cases reason }

  parts_join("ERR", '\t', tag)
  parts_join("ERR\t" + tag, '\t', reason.name)
  parts_join("ERR\t" + tag + "\t" + reason.name, '\n', "")
}
