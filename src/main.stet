// wearmap [OPTIONS]
//
// Exits with 2 if the options are wrong, and with 3 if the results can't be written.
import cli
import io
import ./options { Options }
import ./report

fn main() -> u8 {
  given = cli.read<Options>("wearmap") catch e { return cli.report(e) }
  results = given.request().run() catch problem {
    return cli.report(cli.invalid("wearmap", problem.message))
  }

  io.write_stdout(report.text(results)) catch e { return io.report(3, "wearmap: {e}") }
  0
}
