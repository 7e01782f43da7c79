// Why the program won't run a study, and what it says then.
//
// To add a refusal, give it a case here and an arm in `message`, and write `fail Refusal.its_name`
// where it's found. `main` prints it and exits with 2. A rule that needs only the command line is a
// `where` in options.stet instead, since std/cli checks those as it reads the options.
import io

pub type Refusal =
  | no_dies
  | too_large
  | too_few_spares
  | no_data
  | too_worn
  | no_hot_pages
  | no_cold_pages
  | unreadable_trace(io.Error)
  | malformed_line(number: Int, flaw: Flaw)
  | no_writes
  | too_many_pages(written: Size, logical: Size)

pub fn Refusal.message(self) -> Text {
  match self {
    :no_dies => "no whole die fits on the wafer"
    :too_large => "the wafer has more than 4,294,967,295 pages, which is too many to simulate"
    :too_few_spares => "a drive needs at least 3 spare blocks, so raise --spare or add blocks"
    :no_data => "no block is left for data, so lower --spare or add blocks"
    :too_worn =>
      "too few blocks survive to hold the data, so lower --initial-erases or raise --spare"
    :no_hot_pages => "there are hot writes but no hot page, so raise --hot-pages"
    :no_cold_pages => "there are cold writes but no cold page, so lower --hot-pages"
    :unreadable_trace(reason) => "the trace can't be read: {reason}"
    :malformed_line(number, flaw) => "line {number} of the trace: {flaw.message()}"
    :no_writes => "the trace writes no page"
    :too_many_pages(written, logical) =>
      "the trace writes {written.with_commas()} distinct pages, but the drive has only "
        + logical.with_noun("logical page")
  }
}

// What's wrong with a line of a trace.
pub type Flaw = fields | op | offset | length | comment

fn Flaw.message(self) -> Text {
  match self {
    :fields => "expected op,offset,length"
    :op => "the op has to be W, Write, R or Read"
    :offset => "the offset has to be plain digits, from 0 to 10^15"
    :length => "the length has to be plain digits, from 0 to 10^15"
    :comment => "a comment can't hold a CR, so end each line with LF or CRLF"
  }
}
