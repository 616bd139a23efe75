// Logs whose folder or file is linked, nested or moved, even during a command.
import file_details
import sim
import server/scenarios { CommandResult, read_file_bytes, run_command, write_file }
import ../helpers { file }
import ../main { with_machine }
import ./expectations { expect_counts, expect_output }
import ./logs { Action, aeration, crashed, fungicide, iron, mowing, saved_bytes, seeding, with_log }

// This is more than any command makes, even if it has to recover first.
const max_file_operations = 70

type FileOperation = Int where 1 <= it <= 40

// Changes names on the machine's disk, as `mv` and `ln` do.
fn move(from: Path, to: Path) { expect try_to_move(from, to) }

fn try_to_move(from: Path, to: Path) -> Bool {
  scenarios.main_host().edit_disk((edit disk) => {
    with Fs, Disk, FileInfo, FileControl = edit disk { Fs.rename(:path(from), :path(to)) is :done }
  })
}

fn make_symlink(target: Path, at: Path) {
  scenarios.main_host().edit_disk((edit disk) => {
    with Fs, Disk, FileInfo, FileControl = edit disk { file_details.make_symlink(target, at) }
  })
}

fn make_hard_link(from: Path, at: Path) {
  scenarios.main_host().edit_disk((edit disk) => {
    with Fs, Disk, FileInfo, FileControl = edit disk { file_details.make_hard_link(from, at) }
  })
}

// Returns the file that an import of these lines makes.
fn log_of(lines: Str) -> List<u8> {
  expect run_command("new import -", lines).exit_code == 0
  bytes = read_file_bytes("new/records.skip") else panic("there's no file")
  scenarios.remove_file("new/records.skip")
  bytes
}

fn lines_in(folder: Str) -> Text { run_command("{folder} salvage").stdout }

// Returns what these commands give and leave, run in turn on a log with this file.
fn run_in_turn(bytes: [u8], commands: [(Action, CommandResult)]) -> Text? {
  write_file("alone/records.skip", bytes)
  for (tried, outcome) in commands {
    if outcome.exit_code != 3 and tried.run("alone") != outcome { return none }
  }

  lines_in("alone")
}

test "a linked folder works, and a linked file is refused" with scenarios {
  with_log(() => {
    (before, tried) = (saved_bytes(), each(Action.all))
    make_symlink("log/records.skip", "records.skip")
    refused = tried.run(".")
    expect refused.exit_code == 3 and refused.stdout == "" and refused.stderr.contains("link")
    expect saved_bytes() == before

    make_symlink("log", "course")
    expect tried.run("course").exit_code == 0
  })
}

test "a hard-linked log can be read, and changed again once it has one name" with scenarios {
  with_log(() => {
    make_hard_link(file, "copy.skip")
    (before, tried) = (saved_bytes(), each(Action.all))
    outcome = tried.run()
    if tried is :scan | :salvage {
      expect outcome.exit_code == 0 and outcome.stdout.starts_with(iron + fungicide)
    } else {
      expect outcome.exit_code == 3
        and outcome.stdout == ""
        and outcome.stderr.contains("hard link")
    }

    expect saved_bytes() == before
    write_file("empty", "")
    move("empty", "copy.skip")
    expect tried.run().exit_code == 0
  })
}

test "a log that's inside another's folder is a log of its own" with scenarios {
  with_log(() => {
    expect_output("log/2027 add tee-1 2027-01-05 seed", "added\n")
    expect_output("log rename tee-1 tee-2", "renamed 1 treatment\n")
    expect_output("log/ recover", "recovered 3 treatments\n")
    expect_output("log scan", iron + fungicide + aeration.replace("tee-1", "tee-2"))
    expect_output("log/2027 scan", seeding)
  })
}

test "adds through two folders that share a file aren't lost" with scenarios {
  with_machine(() => {
    expect_counts("course/2027 import -", mowing, "added 1, skipped 0")
    if each(false, true) {
      make_symlink("2027/records.skip", "course/records.skip")
    } else {
      make_hard_link("course/2027/records.skip", "course/records.skip")
    }

    (first, second) = sim.pause_at_file_operation(
      each(1..=max_file_operations),
      1m,
      () => run_command("course add tee-1 2027-01-05 seed"),
      _ => run_command("course/2027 add tee-1 2027-03-10 aerate"),
    )

    var logged: Text = mowing
    if first.exit_code == 0 { logged += seeding }
    if second?.exit_code == 0 { logged += aeration }
    expect_output("course/2027 scan", logged)
  })
}

test "commands through two names of one file take turns, or are refused and change nothing" (
  first: Action,
  second: Action,
  operation: FileOperation,
) with scenarios {
  with_machine(() => {
    whole = log_of(iron + fungicide)
    bytes = each(copy whole, crashed(whole))
    write_file("course/2027/records.skip", bytes)
    is_hard = each(false, true)
    if is_hard {
      make_hard_link("course/2027/records.skip", "course/records.skip")
    } else {
      make_symlink("2027/records.skip", "course/records.skip")
    }

    (outcome, meanwhile) = sim.pause_at_file_operation(
      operation,
      1m,
      () => first.run("course/2027"),
      _ => second.run("course"),
    )

    commands = [(first, outcome), (second, meanwhile else second.run("course"))]
    left = run_command("course/2027 scan").stdout
    expect run_in_turn(bytes, commands) == left or run_in_turn(bytes, commands.reversed()) == left
    if is_hard { expect_output("course scan", left) }
  })
}

test "a log isn't overwritten if a link is pointed at it during a rename" with scenarios {
  with_machine(() => {
    expect_counts("2026 import -", mowing, "added 1, skipped 0")
    expect_counts("2027 import -", seeding, "added 1, skipped 0")
    make_symlink("2026", "course")
    make_symlink("2027", "next")
    operation = each(1..=max_file_operations)
    (renamed, moved) = sim.pause_at_file_operation(
      operation,
      1m,
      () => run_command("course rename green-7 green-19"),
      _ => move("next", "course"),
    )

    expect moved is none or operation < max_file_operations
    expect_output("2027 scan", seeding)
    plot = if renamed.exit_code == 0 { "green-19" } else { "green-7" }
    expect_output("2026 scan", mowing.replace("green-7", plot))
  })
}

test "whenever a folder's name moves to another log, a command keeps to one" with scenarios {
  set_time_limit(120s)
  with_machine(() => {
    (tried, is_link) = (each(Action.all), each(false, true))
    whole = log_of(mowing + fungicide)
    first = each(copy whole, crashed(whole), [0] + whole[1..])
    second = log_of(iron + fungicide + seeding)

    // An outcome is the exit code, the output, and then what each log has.
    write_file("a/records.skip", first)
    write_file("b/records.skip", second)
    (in_first, in_second) = (lines_in("a"), lines_in("b"))
    (on_first, on_second) = (tried.run("a"), tried.run("b"))
    allowed = [
      (on_first.exit_code, on_first.stdout, lines_in("a"), in_second),
      (on_second.exit_code, on_second.stdout, in_first, lines_in("b")),
      (3, "", in_first, in_second),
    ]

    for operation in 1..=max_file_operations {
      top = "{operation}"
      write_file("{top}/{if is_link { "old" } else { "course" }}/records.skip", first)
      write_file("{top}/{if is_link { "new" } else { "next" }}/records.skip", second)
      if is_link {
        make_symlink("old", "./{top}/course")
        make_symlink("new", "./{top}/next")
      }

      (outcome, moved) = sim.pause_at_file_operation(
        operation,
        1m,
        () => tried.run("{top}/course"),
        _ => {
          if not is_link { move("./{top}/course", "./{top}/old") }
          move("./{top}/next", "./{top}/course")
        },
      )

      if moved is none { return }
      (left, right) = (lines_in("{top}/old"), lines_in("{top}/course"))
      expect allowed.has((outcome.exit_code, outcome.stdout, left, right))
    }

    panic("the command has more file operations than were tried")
  })
}

test "a file that's moved into the log's place during a command isn't overwritten" with scenarios {
  with_machine(() => {
    tried = each(Action.add_beside, Action.import, Action.rename, Action.recover)
    (first, backup) = (crashed(log_of(mowing)), log_of(seeding))
    var overwritten_at = List<Int>()
    for operation in 1..=max_file_operations {
      write_file(file, first)
      write_file("backup", backup)
      (outcome, moved) =
        sim.pause_at_file_operation(operation, 1m, () => tried.run(), _ => move("backup", file))

      if moved is none { break }
      if outcome.exit_code != 0 { expect saved_bytes() == backup }

      // An add that's already writing in place finds that it can't sync the file that has gone.
      if outcome.exit_code == 4 {
        expect tried is :add_beside and outcome.stderr.contains("no such file")
      }

      if not lines_in("log").contains(seeding) { overwritten_at.push(operation) }
    }

    // No check can cover the library's commit, which takes five quick operations up to its rename.
    expect overwritten_at.size <= 5
  })
}

test "a file that's moved to another folder during a change is still locked" with scenarios {
  with_machine(() => {
    write_file(file, log_of(iron + fungicide))
    write_file("other/notes.txt", "")
    (removed, added) = sim.pause_at_file_operation(
      each(1..=max_file_operations),
      1m,
      () => Action.remove.run(),
      _ => {
        move(file, "other/records.skip")
        run_command("other add tee-1 2027-03-10 aerate")
      },
    )

    if added is none { return }
    expect added?.exit_code == 0 and removed.exit_code is 0 | 3
    expect_output(
      "other scan",
      iron + (if removed.exit_code == 0 { "" } else { fungicide }) + aeration,
    )
  })
}

test "a rename whose folder is removed before it can save exits with 3" with scenarios {
  with_machine(() => {
    write_file(file, log_of(mowing))
    write_file("other/notes.txt", "")
    (outcome, was_removed) = sim.pause_at_file_operation(
      each(1..=max_file_operations),
      1m,
      () => Action.rename.run(),
      _ => {
        move(file, "records.skip")
        try_to_move("other", "log")  // This only works until the new file is begun.
      },
    )

    if was_removed == true and lines_in(".") == mowing { expect outcome.exit_code == 3 }
  })
}
