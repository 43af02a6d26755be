import cli
import io
import system
import ./parser
import ./report
import ./simulation

// Simulates an Antarctic base and the mainland as they decide where each analysis step should run.
data Options {
  scenario: cli.File,
  seed: Int = 1,  // picks the frames that the link's noise affects
}

Options is cli.Cli { scenario as "SCENARIO" }

fn main() -> u8 {
  options = cli.read<Options>("ship-north") catch e { return cli.report(e) }
  text = io.read_text(options.scenario.path()) catch e { return io.report(2, "ship-north: {e}") }
  given = parser.parse(text) catch e {
    return io.report(1, "ship-north: line {e.number}: {system.unquoted_line(e.message)}")
  }

  io.write_stdout(report.render(simulation.run(given, options.seed))) catch e {
    return io.report(3, "ship-north: the output is incomplete: {e}")
  }

  0
}
