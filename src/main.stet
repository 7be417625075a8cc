import cli
import io
import sockets
import system
import tasks
import ./consignment
import ./description
import ./folder
import ./mistakes { Mistake }
import ./papers/manifest
import ./papers/summary
import ./shipment { Shipment }

// Expands one description of a shipment into papers that agree.
type Command =
  | check(file: cli.File)                    // check a description, and print its totals
  | write(file: cli.File, folder: cli.File)  // write all of its papers in a new folder

Command is cli.Cli

data NotWritten { message: Text }

fn read_shipment(file: cli.File) -> Shipment {
  Shipment(description.read(io.read_text(file.path())))
}

fn run(command: Command) {
  match command {
    :check(file) => {
      checked = read_shipment(file)
      text = summary.render(checked, manifest.gather(consignment.separate(checked)))
      io.with_stdout(add => add(text)) catch e {
        fail NotWritten { message: "output was lost: {e}" }
      }
    }
    :write(file, target) => {
      checked = read_shipment(file)

      // A signal cancels the save, which then removes what it has written.
      (_, received) =
        sockets.until_signal([:int, :term, :hup], 5s, () => save(checked, target.path()))
      if received is some(signal) { Signals.exit_with_signal(signal) }
    }
  }
}

fn save(checked: Shipment, target: Path) {
  taken = NotWritten {
    message: "can't write {target}: it already exists, so give the folder a new name",
  }

  // The save would call a name such as `.` invalid. If we can't even look, it will say why.
  if (io.exists(target) catch _ { false }) { fail taken }

  folder.save(checked, target) catch e {
    if tasks.is_canceled() { return }  // The signal ends the program.
    if e.code == "exists" { fail taken }
    fail NotWritten { message: "can't write {target}: {e}" }
  }
}

fn report(exit_code: u8, message: Str) -> u8 {
  io.report(exit_code, "papers: {system.unquoted_line(message)}")
}

fn main() -> u8 {
  command = cli.read<Command>("papers") catch e { return cli.report(e) }
  run(command) catch failure {
    return match failure {
      Mistake(mistake) => report(1, mistake.text())
      io.Error(e) => report(2, "{e}")
      NotWritten(e) => report(3, e.message)
    }
  }

  0
}
