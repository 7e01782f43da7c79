// wearmap --out FOLDER [OPTIONS]
//
// Exits with 2 if the options or the trace are wrong, and with 3 if the results can't be written.
import cli
import io
import system
import ./figures
import ./options { Options }
import ./report
import ./study { Problem, Study, TooManyPages }
import ./trace_file { MalformedLine, NoWrites }

// The table comes first, so that a long run isn't wasted if the maps can't be saved.
fn publish(results: Study, folder: Path) {
  io.write_stdout(report.text(results))
  io.make_folders(folder)
  for figure in figures.all(results) { io.save("{folder}/{figure.file_name}", figure.svg.xml()) }
}

fn run_study(given: Options) -> Study {
  file = given.trace else return given.request(none).run()
  recorded = trace_file.parse(io.read(file.path()), given.trace_page_size())
  given.request(recorded).run()
}

fn main() -> u8 {
  given = cli.read<Options>("wearmap") catch e { return cli.report(e) }
  results = run_study(given) catch e {
    message: LogLine = match e {
      Problem(problem) => problem.message
      io.Error(reason) => "the trace can't be read: {reason}"
      MalformedLine(line) => "line {line.number} of the trace: {line.flaw.message}"
      NoWrites(_) => "the trace writes no page"
      TooManyPages(pages) => system.unquoted_line(pages.message())
    }

    return cli.report(cli.invalid("wearmap", message))
  }

  publish(results, given.out.path()) catch e { return io.report(3, "wearmap: {e}") }
  0
}
