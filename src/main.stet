// wearmap --out FOLDER [OPTIONS]
//
// Exits with 2 if the options or the trace are wrong, and with 3 if the results can't be written.
import cli
import io
import system
import ./figures
import ./options { Options }
import ./refusal { Refusal }
import ./report
import ./study { Study }
import ./trace_file

// The table comes first, so that a long run isn't wasted if the maps can't be saved.
fn publish(results: Study, folder: Path) {
  io.write_stdout(report.text(results))
  io.make_folders(folder)
  for figure in figures.all(results) { io.save("{folder}/{figure.file_name}", figure.svg.xml()) }
}

fn read_trace(path: Path) -> List<u8> {
  io.read(path) catch e { fail Refusal.unreadable_trace(e) }
}

fn run_study(given: Options) -> Study fails Refusal {
  file = given.trace else return given.request(none).run()
  recorded = trace_file.parse(read_trace(file.path()), given.trace_page_size())
  given.request(recorded).run()
}

fn main() -> u8 {
  given = cli.read<Options>("wearmap") catch e { return cli.report(e) }
  results = run_study(given) catch refusal {
    return cli.report(cli.invalid("wearmap", system.unquoted_line(refusal.message())))
  }

  publish(results, given.out.path()) catch e { return io.report(3, "wearmap: {e}") }
  0
}
