// Files that change while they're read.
import sim
import server/scenarios { CommandResult, run_command, write_file }
import ../main { refusal, with_files, with_tool }

const has_changed = refusal(2, "\"in\": it has changed since it was read")

test "a file that's rewritten while it's read is refused" with scenarios {
  before = "Cook,Chef,1\n".repeat(30_000)
  with_files([("in", before)], () => {
    (outcome, _) = sim.pause_at_file_operation(
      6,
      1m,
      () => run_command("in --csv families"),
      _ => write_file("in", before.replace("Cook,Chef", "Vet,Nurse")),
    )

    expect outcome == has_changed
  })
}

test "whenever and however a file changes, no answer comes from a part of it" with scenarios {
  set_time_limit(120s)

  // It's large enough for spans, and its writer has stopped in the middle of a count.
  before = "Cook,Chef,1\n".repeat(30_000) + "Chef,Baker,4"
  after: Text = each(
    before.replace("Cook,Chef", "Vet,Nurse"),
    "Vet,Cat,1\n".repeat(36_000) + "Vet,Nurse,42",  // The same size, but its rows start elsewhere.
    before + "20\n",
    "Vet,Nurse,12\n".repeat(40_000),
    "Vet,Nurse,1\n".repeat(25_000),
  )

  with_files([("after", after)], () => {
    var outcomes = List<CommandResult>()
    for operation in 1..99 {
      write_file("in", before)
      (outcome, change) = sim.pause_at_file_operation(
        operation,
        1m,
        () => run_command("in"),
        _ => write_file("in", after),
      )

      if change is none { break }
      outcomes.push(outcome)
    }

    // Only a change that comes before the first read is harmless.
    outcomes.dedup()
    expect outcomes == [run_command("after"), has_changed]
  })
}

test "an earlier table that changes while it's read is refused" with scenarios {
  with_tool(() => {
    var outcomes = List<CommandResult>()
    for operation in 1..99 {
      write_file("in", "title,level_1\nServer,")
      (outcome, change) = sim.pause_at_file_operation(
        operation,
        1m,
        () => run_command("demo --since in"),
        _ => write_file("in", "title,level_1\nServer,12\n"),
      )

      if change is none { break }
      outcomes.push(outcome)
    }

    write_file("in", "title,level_1\nServer,12\n")
    outcomes.dedup()
    expect outcomes == [run_command("demo --since in"), has_changed]
  })
}
