// seedlabel read --table TABLE [FILE]
// seedlabel write --table TABLE [FILE]
import cli
import io
import printf
import ./batch { Entry, Form, Splitter }
import ./isolation { Table }
import ./messages

// Turns seed packet labels into readable records, and back. A label looks like this:
//   squash|Delicata|2026|+Known,?Possible,??|distance|800m|-
// Its fields are crop, variety, year, pollen, isolation, distance, and "pure" or "-".
type Command =
  | read(file: cli.File?, Options)   // turn labels into records, from FILE or standard input
  | write(file: cli.File?, Options)  // turn records into labels, from FILE or standard input

data Options {
  rules: cli.File,  // what supports purity, as CSV with the columns crop,method,min_distance
}

Command is cli.Cli
Options is cli.Cli { rules as "-t --table TABLE" }

const some_were_refused: u8 = 1
const could_not_run: u8 = 2

fn main() -> u8 {
  command = cli.read<Command>("seedlabel") catch e { return cli.report(e) }
  match command {
    :read(file, options) => run(:labels, file, options.rules)
    :write(file, options) => run(:records, file, options.rules)
  } catch e {
    io.print_error("seedlabel: {e.unquoted()}")
    could_not_run
  }
}

fn run(form: Form, file: cli.File?, table_file: cli.File) -> u8 {
  rules = Table.read(io.read_text(table_file.path())) catch isolation.BadTable(bad) {
    complain(table_file.text(), bad.line, messages.bad_table(bad.problem))
    return could_not_run
  }

  var has_printed = false, exit_code: u8 = 0
  io.with_stdout(print => each_entry(form, file, entry => {
    text = entry.converted(form, rules) catch complaint {
      complain(file?.text() else "stdin", complaint.line, complaint.message)
      exit_code = some_were_refused
      return
    }

    if has_printed and form == :labels { print("\n") }  // A blank line separates records.
    print("{text}\n")
    has_printed = true
  }))

  exit_code
}

fn each_entry(form: Form, file: cli.File?, handle: fn(Entry) fails io.Error) {
  var splitter = Splitter.new(form)
  io.reader_or_stdin(file?.path()).each_line(line => {
    if splitter.add(line) is some(entry) { handle(entry) }
  })

  if splitter.finish() is some(entry) { handle(entry) }
}

fn complain(file_name: Str, line: Int, message: Str) {
  io.print_error("{printf.replace_control_chars(file_name)}:{line}: {message}")
}
