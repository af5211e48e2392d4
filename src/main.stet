// The command line. This is the only module that touches files.
import cli
import io
import system
import ./mill { Loop, Mill }
import ./records { BadRecord }
import ./report

// Follows yarn complaints back through a spinning mill's lots.
type Command =
  | suspects(Options)  // list the sources that are common to the complaints

Command is cli.Cli

data Options {
  lots: cli.File,       // a CSV file with the columns lot, stage and result
  transfers: cli.File,  // a CSV file with the columns from and to
}

Options is cli.Cli { lots as "LOTS", transfers as "TRANSFERS" }

// A run that can't go on, with the message for the user.
data Stop { exit_code: u8, message: Text }

const bad_records: u8 = 1
const cannot_start: u8 = 2
const output_lost: u8 = 3

fn read_file(file: cli.File) -> Text {
  io.read_text(file.path()) catch e {
    fail Stop { exit_code: cannot_start, message: "{e.unquoted()}" }
  }
}

fn load(options: Options) -> Mill {
  lots_csv = read_file(options.lots)
  transfers_csv = read_file(options.transfers)
  records.read(lots_csv, transfers_csv) catch e {
    message = match e {
      BadRecord(bad) => {
        file = match bad.file {
          :lots => options.lots
          :transfers => options.transfers
        }

        "{file}: line {bad.line}: {bad.problem.message()}"
      }
      Loop(found) => {
        route = found.names.join(" > ")
        "{options.transfers}: a lot can't go into itself: {route} > {found.names[0]}"
      }
    }

    fail Stop { exit_code: bad_records, message }
  }
}

fn run(command: Command) {
  :suspects(options) = command
  output = report.text(load(options))
  io.with_stdout(add => add(output)) catch e {
    fail Stop { exit_code: output_lost, message: "{e.unquoted()}" }
  }
}

fn main() -> u8 {
  command = cli.read<Command>("staircase") catch e { return cli.report(e) }
  run(command) catch stop {
    return io.report(stop.exit_code, "staircase: {system.unquoted_line(stop.message)}")
  }

  0
}
