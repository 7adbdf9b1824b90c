// shots run|status|results|recount LAB
// shots keep LAB NUMBER
import cli
import io
import ./keep { ShotNumber }
import ./lab { Lab }
import ./recount
import ./report
import ./worker

// Keeps the shots of a repeating atom experiment.
data Options { command: Command }

Options is cli.Cli { command as "COMMAND" }

type Command =
  | run(lab: cli.File)  // work until every setting has reached its target
  | status(lab: cli.File)  // show the running averages, and which settings still need data
  | results(lab: cli.File)  // print every shot as CSV
  | recount(lab: cli.File)  // count the accepted shots again, with the plan's present imaging
  | keep(lab: cli.File, number: ShotNumber)  // accept a shot that only a wild reading spoiled

fn run(command: Command) {
  match command {
    :run(top) => worker.run(Lab(top.path()))
    :status(top) => io.write_stdout(report.status(Lab(top.path()).read_logbook()))
    :results(top) => io.write_stdout(report.results(Lab(top.path()).read_logbook()))
    :recount(top) => recount.run(Lab(top.path()))
    :keep(top, number) => keep.run(Lab(top.path()), number)
  }
}

fn main() -> u8 {
  options = cli.read<Options>("shots") catch e { return cli.report(e) }
  run(options.command) catch e {
    return io.report(if e is lab.BadPlan(_) { 2 } else { 1 }, "shots: {e}")
  }

  0
}
