// Reads the lines of a trace, each of which is `op,offset,length`.
import ./recording { Recording }
import ./refusal { Flaw, Refusal }
import ./span { ByteCount, PageSize, Span }

pub fn parse(contents: [u8], page_size: PageSize) -> Recording {
  Recording.of(writes_in(contents, page_size)) else fail Refusal.no_writes
}

const byte_order_mark = "\u{feff}"

// Returns the pages that each write touches, in the order of the lines.
fn writes_in(contents: [u8], page_size: PageSize) -> List<Span> {
  var writes = List<Span>()
  for at, line in (contents.strip_prefix(byte_order_mark) else contents).lines() {
    touched = parse_line(line, page_size) catch flaw {
      fail Refusal.malformed_line(number: at + 1, flaw: flaw)
    }

    if touched is some(pages) { writes.push(pages) }
  }

  writes
}

// Returns none if the line writes nothing.
fn parse_line(line: [u8], page_size: PageSize) -> Span? {
  if line.trim().is_empty() { return none }
  if line.trim_chars(" ").starts_with("#") {
    // A CR may have been meant to end the line, and then writes could follow it.
    if line.has('\r') { fail Flaw.comment }
    return none
  }

  fields = line.split(',').map(field => field.trim_chars(" "))
  [op, offset_digits, length_digits] = fields else fail Flaw.fields
  is_write = op.equals_no_case_ascii("w") or op.equals_no_case_ascii("write")
  is_read = op.equals_no_case_ascii("r") or op.equals_no_case_ascii("read")
  if not is_write and not is_read { fail Flaw.op }

  offset = parse_byte_count(offset_digits) else fail Flaw.offset
  length = parse_byte_count(length_digits) else fail Flaw.length
  if is_write { span.touched_by(offset, length, page_size) } else { none }
}

fn parse_byte_count(digits: [u8]) -> ByteCount? { ByteCount.of(try digits.parse_digits(10)) }
