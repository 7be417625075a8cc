import cli
import io
import system
import ./description { Mistake }
import ./shipment { Shipment }

// Expands one description of a shipment into papers that agree.
type Command =
  | check(file: cli.File)  // check a description

Command is cli.Cli

fn run(command: Command) {
  match command {
    :check(file) => {
      checked = Shipment(description.read(io.read_text(file.path())))
      Console.print("Shipment {checked.voyage.reference}")
    }
  }
}

fn report(exit_code: u8, message: Str) -> u8 {
  io.report(exit_code, "papers: {system.unquoted_line(message)}")
}

fn main() -> u8 {
  command = cli.read<Command>("papers") catch e { return cli.report(e) }
  run(command) catch failure {
    return match failure {
      Mistake(mistake) => report(1, mistake.text())
      io.Error(e) => report(2, "{e}")
    }
  }

  0
}
