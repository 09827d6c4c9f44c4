// seedlabel read --table TABLE [--register FILE] [FILE]
// seedlabel write --table TABLE [--register FILE] [--short] [FILE]
// seedlabel trace --table TABLE --register FILE NUMBER
import cli
import io
import printf
import system { Stdout }
import ./ancestry
import ./batch { Complaint, Direction }
import ./descent { Judge }
import ./isolation { Table }
import ./label { Style }
import ./lineage { Number }
import ./messages
import ./printout { Complaints }
import ./register { Register }

// Turns seed packet labels into readable records, and back. A label looks like this:
//   squash|Delicata|2026|+Known,?Possible,??|distance|800m|-
// Its fields are crop, variety, year, pollen, isolation, distance, and "pure" or "-".
// A source may have = for its name, as in += or ?=, which means the lot's own variety.
// "write --short" uses that ditto mark.
// After the year it may have the lot's number, and its parents' or "-", as in 2027|27-1|26-1,26-2.
type Command =
  | read(file: cli.File?, ReadOptions)  // turn labels into records, from FILE or standard input
  | write(file: cli.File?, WriteOptions)  // turn records into labels, from FILE or standard input
  | trace(number: TypedNumber, TraceOptions)  // list a lot of the register, and its ancestors

data ReadOptions {
  rules: cli.File,      // what supports purity, as CSV with the columns crop,method,min_distance
  register: cli.File?,  // the library's labels, one to a line, where parents are looked up
}

data WriteOptions {
  rules: cli.File,      // what supports purity, as CSV with the columns crop,method,min_distance
  register: cli.File?,  // the library's labels, one to a line, where parents are looked up
  short: Bool,          // write = for each source that's spelled just like the lot's own variety
}

data TraceOptions {
  rules: cli.File,     // what supports purity, as CSV with the columns crop,method,min_distance
  register: cli.File,  // the library's labels, one to a line
}

type TypedNumber = Text
  where Number.of(it.trim()) is not none, "should be a lot's number, such as 27-1"

Command is cli.Cli
ReadOptions is cli.Cli { rules as "-t --table TABLE", register as "--register FILE" }
WriteOptions is cli.Cli { rules as "-t --table TABLE", register as "--register FILE" }
TraceOptions is cli.Cli { rules as "-t --table TABLE", register as "--register FILE" }

const some_were_refused: u8 = 1
const some_are_missing: u8 = 1
const could_not_run: u8 = 2

fn main() -> u8 {
  // Once a run has begun, the program succeeds exactly when that run does.
  claim run never called or (result == 0) == run returned 0
  claim run_trace never called or (result == 0) == run_trace returned 0

  command = cli.read<Command>("seedlabel", reject_repeats: true) catch e { return cli.report(e) }
  match command {
    :read(file, options) => run(:to_records, file, options.rules, options.register)
    :write(file, options) => {
      style: Style = if options.short { :short } else { :full }
      run(:to_labels(style), file, options.rules, options.register)
    }
    :trace(number, options) => run_trace(number, options.rules, options.register)
  } catch e {
    io.print_error("seedlabel: {e.unquoted()}")
    could_not_run
  }
}

fn run(
  direction: Direction,
  file: cli.File?,
  table_file: cli.File,
  register_file: cli.File?,
) -> u8 {
  // Lots are judged by the table and the register that were read from the user's files.
  claim before printout.convert_all(_, judge, _) {
    last read_judge returned some(read) and identical(read, judge)
  }

  // The lots are converted, in the direction that was asked for, unless a file can't be used.
  claim before printout.convert_all(given, _, _) { given == direction }
  claim printout.convert_all called
    or read_judge failed
    or read_judge returned none
    or io.reader_or_stdin failed

  // Nothing goes wrong after the conversion has finished.
  claim if printout.convert_all returned _ { succeeds }

  // Success means that every lot was converted, and that no output was lost.
  claim if succeeds {
    (result == 0) == (printout.convert_all returned true and last Stdout.flush returned :done)
  }

  // Nothing else is printed.
  claim printout.convert_all.calls.size <= 1
  claim never uses Stdout except [printout.convert_all]
  claim never uses Console except [printout.convert_all]

  judge = read_judge(table_file, register_file) else return could_not_run
  input = io.reader_or_stdin(file?.path())
  var were_all_converted = false
  with Complaints = ByFileAndLine { file_name: file?.text() else "stdin" } {
    were_all_converted = printout.convert_all(direction, judge, input)
  }

  if were_all_converted { 0 } else { some_were_refused }
}

fn run_trace(typed: TypedNumber, table_file: cli.File, register_file: cli.File) -> u8 {
  // It's the lot that was asked for that's traced, by the user's table and register.
  claim before ancestry.print_trace(judge, start) {
    start == typed.trim() and last read_judge returned some(read) and identical(read, judge)
  }

  claim if succeeds { (result == 0) == ancestry.print_trace returned true }

  // Nothing else is printed.
  claim ancestry.print_trace.calls.size <= 1
  claim never uses Stdout except [ancestry.print_trace]
  claim never uses Console except [ancestry.print_trace]

  number = Number.of(typed.trim()) else panic("the command line was checked")
  judge = read_judge(table_file, register_file) else return could_not_run
  if ancestry.print_trace(judge, number) { 0 } else { some_are_missing }
}

// Returns none once it has complained of a bad table or register.
fn read_judge(table_file: cli.File, register_file: cli.File?) -> Judge? {
  claim before Table.read(text) { last io.read_text returned contents and contents == text }
  claim before Register.read(lines) { last read_lines returned contents and contents == lines }
  claim if succeeds and result is some(judge) {
    (last Table.read returned rules and identical(rules, judge.rules))
      and if register_file is none {
        judge.register.lots.is_empty()
      } else {
        last Register.read returned register and identical(register, judge.register)
      }
  }

  claim if succeeds {
    (result is none) == (Table.read failed or Register.read failed)
  }

  claim if fails { io.read_text failed or read_lines failed }

  rules = Table.read(io.read_text(table_file.path())) catch isolation.BadTable(bad) {
    complain(table_file.text(), bad.line, messages.bad_table(bad.problem))
    return none
  }

  file = register_file else return Judge.new(rules, Register.empty())
  register = Register.read(read_lines(file)) catch Complaint(complaint) {
    complain(file.text(), complaint.line, complaint.message)
    return none
  }

  Judge.new(rules, register)
}

fn read_lines(file: cli.File) -> List<List<u8>> {
  var lines = List<List<u8>>()
  io.reader(file.path()).each_line(line => lines.push(line))
  lines
}

type ByFileAndLine { file_name: Text }

ByFileAndLine is Complaints {
  fn add(self, complaint: Complaint) { complain(@file_name, complaint.line, complaint.message) }
}

fn complain(file_name: Str, line: Int, message: Str) {
  io.print_error("{printf.replace_control_chars(file_name)}:{line}: {message}")
}
