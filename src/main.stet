import cli
import io
import system
import ./description { Mistake }
import ./folder
import ./shipment { Shipment }

// Expands one description of a shipment into papers that agree.
type Command =
  | check(file: cli.File)                    // check a description
  | write(file: cli.File, folder: cli.File)  // write all of its papers in a new folder

Command is cli.Cli

data NotSaved { message: Text }

fn read_shipment(file: cli.File) -> Shipment {
  Shipment(description.read(io.read_text(file.path())))
}

fn run(command: Command) {
  match command {
    :check(file) => Console.print("Shipment {read_shipment(file).voyage.reference}")
    :write(file, target) => {
      checked = read_shipment(file)
      folder.save(checked, target.path()) catch e {
        advice = if e.code == "exists" { ", so name a new or empty folder" } else { "" }
        fail NotSaved { message: "can't write {target.path()}: {e}{advice}" }
      }
    }
  }
}

fn report(exit_code: u8, message: Str) -> u8 {
  io.report(exit_code, "papers: {system.unquoted_line(message)}")
}

fn main() -> u8 {
  command = cli.read<Command>("papers") catch e { return cli.report(e) }
  run(command) catch failure {
    return match failure {
      Mistake(mistake) => report(1, mistake.text())
      io.Error(e) => report(2, "{e}")
      NotSaved(e) => report(3, e.message)
    }
  }

  0
}
