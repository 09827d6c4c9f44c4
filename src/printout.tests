import system { FakeStdin, FakeStdout }
import tasks
import ./isolation { Table }
import ./register { Register }

data Ignored {}

Ignored is Complaints {
  fn add(self, _complaint: Complaint) {}
}

type Lots = List<Lot> where 1 <= it.size <= 3

test "lost output stops the run before it waits for more input" (
  lots: Lots,
  direction: Direction,
  bytes_of_next_line: u8,
) with Complaints = Ignored {}, Stdin = FakeStdin.new(""), Stdout = FakeStdout { lost: true } {
  for generated in lots {
    unclaimed = Lot { ..generated, is_claimed_pure: false }
    Stdin.input.extend(match direction {
      :to_records => "{label.write(unclaimed)}\n"
      :to_labels(_) => "{record.write(unclaimed).join("\n")}\n\n"
    })
  }

  // The next line has been begun, and the input only ends in an hour.
  Stdin.input.grow_by(bytes_of_next_line % 3, 'x')
  Stdin.after(1h, "\n")
  judge = Judge.new(Table { crops: Map() }, Register.empty())
  start = Clock.monotonic()
  expect convert_all(direction, judge, io.stdin()) fails io.Error { path: "standard output", .. }

  expect Clock.monotonic() - start < 1m
}
