fn pages_in(contents: [u8], page_size: PageSize = 10) -> Text {
  writes_in(contents, page_size).map(pages => "{pages.first}..{pages.end}").join(" ")
}

test "each write gives its pages, in the order of the lines" {
  expect pages_in("W,50,10\nW,9,2\nW,50,10\nW,0,31\n") == "5..6 0..2 5..6 0..4"
  expect pages_in("W,50,10\nW,9,2\n", page_size: 4) == "12..15 2..3"
}

test "an op can be short or long, in any letter case" {
  expect pages_in("{each("W", "w", "Write", "WRITE", "wRiTe")},20,5") == "2..3"
  expect pages_in("{each("R", "r", "Read", "READ", "rEaD")},20,5") == ""
}

test "spaces, CRLF, a last line with no ending and a byte-order mark are allowed" {
  expect pages_in("\u{feff}  W , 20  ,  5 \r\nW,0,1\nW,30,1") == "2..3 0..1 3..4"
}

test "blank lines, comments and writes of no bytes do nothing" {
  expect pages_in("\n  \r\n \t\n# W,0,1\n   #,,,,\nW,15,0\nW,70,1\n\n") == "7..8"
  expect pages_in(concat(["# caf", [u8(0xe9)], "\nW,70,1"])) == "7..8"
  expect pages_in("") == ""
}

test "a comment may hold any byte but a CR, which needs an LF after it" {
  others = List.filled_by(256, byte => u8(byte)).filter(byte => byte is not '\r' | '\n')
  expect pages_in(concat(["#", others, "\r\nW,70,1"])) == "7..8"
  expect pages_in("W,70,1\n# the end\r") fails :malformed_line(2, :comment)
}

test "a blank line may hold a CR" { expect pages_in("\r \r\r\nW,70,1\n\r") == "7..8" }

test "a number can be 10^15, and can have leading zeros" {
  expect pages_in("W,1000000000000000,1000000000000000", page_size: 1)
    == "1000000000000000..2000000000000000"
  expect pages_in("W,000000000000000000000000020,010") == "2..3"
}

table Mistake  | line: Str                  | flaw: Flaw {
  two_fields   | "W,8192"                   | :fields
  four_fields  | "W,0,1,2"                  | :fields
  last_comma   | "W,0,1,"                   | :fields
  no_commas    | "W 0 1"                    | :fields
  bare_return  | "W,0,1\rW,0,1"             | :fields
  heading      | "op,offset,length"         | :op
  no_op        | ",0,1"                     | :op
  half_op      | "Wr,0,1"                   | :op
  long_op      | "Reads,0,1"                | :op
  later_mark   | "\u{feff}W,0,1"            | :op
  no_offset    | "W, ,1"                    | :offset
  plus         | "W,+1,1"                   | :offset
  hexadecimal  | "W,0x10,1"                 | :offset
  inner_space  | "W,1 0,1"                  | :offset
  tab          | "W,\t1,1"                  | :offset
  far_offset   | "W,1000000000000001,1"     | :offset
  bad_empty    | "W,x,0"                    | :offset
  bad_read     | "R,4096,-1"                | :length
  no_length    | "W,0,"                     | :length
  minus_zero   | "W,0,-0"                   | :length
  exponent     | "W,0,1e3"                  | :length
  underscore   | "W,0,1_000"                | :length
  long_read    | "R,0,1000000000000001"     | :length
  past_64_bits | "W,0,18446744073709551617" | :length
  late_comment | "W,0,1 # one byte"         | :length
  hidden_write | "# h\rW,0,1"               | :comment
  two_returns  | "  # h\r\r"                | :comment
}

test "the first malformed line is named, counting every line" {
  mistake = each(Mistake.all)
  expected = Refusal.malformed_line(5, mistake.flaw)
  found = pages_in("# a trace\r\n\nR,0,1\nW,0,1\n{mistake.line}\nnonsense\n") catch malformed {
    expect malformed == expected
    return
  }

  panic("it was accepted, as {found}")
}

test "any bytes are either read or refused at one of their lines" (contents: List<u8>) {
  _ = writes_in(contents, 1) catch malformed {
    :malformed_line(number, _) = malformed else panic("only a line can be at fault")
    expect 1 <= number <= contents.count(byte => byte == '\n') + 1
  }
}

table Line | text: Str {
  write    | "W,20,5"
  read     | "R,0,1"
  comment  | "# a, b, c"
  indented | "  #"
  blank    | ""
}

table Ending | text: Str {
  lf         | "\n"
  crlf       | "\r\n"
  cr         | "\r"
  cr_crlf    | "\r\r\n"
}

type Lines = List<(Line, Ending)> where it.size <= 6

test "however its lines end, a trace is refused or every write in it is used" (lines: Lines) {
  contents = lines.map(((line, ending)) => "{line.text}{ending.text}").join("")
  found = writes_in(contents, 10) catch _ {
    expect lines.any(((_, ending)) => ending is :cr | :cr_crlf)
    return
  }

  expect found.size == lines.count(((line, _)) => line == :write)
}
