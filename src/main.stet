// The command line. This is the only module that touches files.
import cli
import io
import system
import unicode
import ./mill { Loop, Mill }
import ./picture
import ./problems { BadRecord, UnknownComplaint }
import ./records
import ./report

// Nothing is saved until the system has said that it's none of the files that were read.
claim before io.save_or_print(out, _) {
  if out is some(path) {
    every io.read(input, _) returned _ { io.is_same_file(path, input) returned false }
  }
}

// Nothing is saved or printed for records that were refused.
claim before io.save_or_print(_, _) { records.read returned _ and records.read never failed }

// There's no other way to read or to change a file.
claim never uses files except [io.read, io.is_same_file, io.save_or_print]

// Follows yarn complaints back through a spinning mill's lots.
type Command =
  | draw(Options)      // draw the staircase as SVG
  | suspects(Options)  // list the sources that are common to the complaints
  | hold(Options)      // list the lots that mustn't ship

Command is cli.Cli

data Options {
  lots: cli.File,  // a CSV file with the columns lot, stage and result
  transfers: cli.File,  // a CSV file with the columns from and to
  out: cli.File?,  // save to this file, and print nothing
  stages: StageList?,  // the stages in order, as in bale,blend,yarn (default: as first listed)
  complaint: ComplaintName?,  // follow just the lots with this name in the column complaint
  tags: Bool,  // let a transfer give a lot's tag, from the column tag, in place of its name
}

Options is cli.Cli {
  lots as "LOTS",
  transfers as "TRANSFERS",
  out as "-o --out FILE",
  stages as "--stages NAMES",
  complaint as "--complaint NAME"
}

type ComplaintName = Text where not unicode.trim(it).is_empty(), "can't be blank"

type StageList = Text
  where has_distinct_stages(it), "should name each stage once, with commas between"

fn stage_names(list: Str) -> List<Text> { list.split(',').map(name => "{unicode.trim(name)}") }

fn has_distinct_stages(list: Str) -> Bool {
  names = stage_names(list)
  Set.of(names).size == names.size and not names.any(name => name.is_empty())
}

fn Options.for_reading(self) -> records.Options {
  records.Options {
    stage_order: @stages.map(list => stage_names(list)) else [],
    complaint: @complaint.map(name => "{unicode.trim(name)}"),
    has_tags: @tags,
  }
}

// A run that can't go on, with the message for the user.
data Stop { exit_code: u8, message: Text }

const bad_records: u8 = 1
const cannot_start: u8 = 2
const output_lost: u8 = 3

fn read_input(file: cli.File) -> Text {
  bytes = io.read(file.path()) catch e {
    fail Stop { exit_code: cannot_start, message: "{e.unquoted()}" }
  }

  if bytes.find_invalid_utf8() is some(at) {
    line = bytes[..at].count(byte => byte == '\n') + 1
    message = "{file}: line {line}: this isn't UTF-8, so save the file as CSV in UTF-8"
    fail Stop { exit_code: cannot_start, message }
  }

  bytes.into_text() else panic("the bytes are UTF-8")
}

fn load(options: Options) -> Mill {
  lots_csv = read_input(options.lots)
  transfers_csv = read_input(options.transfers)
  records.read(lots_csv, transfers_csv, options.for_reading()) catch e {
    message = match e {
      BadRecord(bad) => {
        file = match bad.file {
          :lots => options.lots
          :transfers => options.transfers
        }

        "{file}: line {bad.line}: {bad.problem.message()}"
      }
      Loop(found) => {
        route = found.names.join(" > ")
        "{options.transfers}: a lot can't go into itself: {route} > {found.names[0]}"
      }
      UnknownComplaint(unknown) => fail Stop {
        exit_code: cannot_start,
        message: "{options.lots}: no lot has the complaint \"{unknown.name}\"",
      }
    }

    fail Stop { exit_code: bad_records, message }
  }
}

fn replaces_records(out: cli.File, options: Options) -> Bool {
  io.is_same_file(out.path(), options.lots.path())
    or io.is_same_file(out.path(), options.transfers.path())
}

fn deliver(output: Str, options: Options) {
  {
    if options.out is some(out) and replaces_records(out, options) {
      fail Stop { exit_code: cannot_start, message: "{out}: the output would replace the records" }
    }

    io.save_or_print(options.out?.path(), add => add(output))
  } catch io.Error(e) {
    fail Stop { exit_code: output_lost, message: "{e.unquoted()}" }
  }
}

fn run(command: Command) {
  match command {
    :draw(options) => deliver(picture.draw(load(options)), options)
    :suspects(options) => deliver(report.suspect_list(load(options)), options)
    :hold(options) => deliver(report.hold_list(load(options)), options)
  }
}

// The library keeps just the last use of an option. It could refuse repeats, but only of every
// option, and for a list its help would say that the option can be repeated.
fn read_command() -> Command {
  command = cli.read<Command>("staircase")
  words = Env.args()
  options_end = words.find_where(word => word == "--") else words.size
  if words[..options_end].count(word => word.cut('=').0 == "--complaint") > 1 {
    fail cli.invalid("staircase", "--complaint can only be given once")
  }

  command
}

fn main() -> u8 {
  command = read_command() catch e { return cli.report(e) }
  run(command) catch stop {
    return io.report(stop.exit_code, "staircase: {system.unquoted_line(stop.message)}")
  }

  0
}
