// shots status LAB
import cli
import io
import ./lab { Lab }

// Keeps the shots of a repeating atom experiment.
data Options { command: Command }

Options is cli.Cli { command as "COMMAND" }

type Command =
  | status(lab: cli.File)  // show which settings still need data

fn print_status(folder: Lab) {
  for setting in folder.read_plan().settings {
    Console.print("{setting.name} needs {setting.target}")
  }
}

fn run(command: Command) {
  match command {
    :status(top) => print_status(Lab(top.path()))
  }
}

fn main() -> u8 {
  options = cli.read<Options>("shots") catch e { return cli.report(e) }
  run(options.command) catch e {
    return io.report(if e is lab.BadPlan(_) { 2 } else { 1 }, "shots: {e}")
  }

  0
}
