// Commands that meet a kill, a power cut, or a disk that fails or is full.
import server/scenarios { check_all_or_nothing, power_loss, run_command }
import ../main { with_machine }
import ./expectations { expect_output }
import ./logs {
  Action, Conversion, aeration, each_sheet, fungicide, iron, lines_of_greens, mowing, old_greens,
  perhaps_crash, saved_bytes, with_either_format, with_log,
}

test "whatever fails, a command does all of its work or none" with scenarios {
  set_time_limit(120s)
  with_log(() => {
    perhaps_crash()
    action = each(Action.add, Action.remove_first, Action.rename, Action.recover)
    check_all_or_nothing(action.command(), reads: [
      "log scan",
      "log scan green-7 --from 2027-03-02",
    ])
  })
}

test "whatever fails, a sheet takes effect wholly or not at all" with scenarios {
  set_time_limit(120s)
  with_log(() => {
    perhaps_crash()
    tried = each_sheet()
    check_all_or_nothing(tried.command(), tried.input, reads: ["log scan"])
  })
}

test "whatever fails as the log is made, the first treatment can be added for good" with scenarios {
  with_machine(() => {
    command = "log add tee-1 2027-03-10 aerate"
    first = simulate(() => run_command(command))
    if first.exit_code != 0 {
      second = run_command(command)
      expect second.stdout == "added\n" or second.stderr.contains("already logged")
    }

    power_loss()
    expect_output("log scan", aeration)
  })
}

test "whatever fails, an import leaves a whole new log or none" with scenarios {
  set_time_limit(120s)
  with_machine(() => {
    first = simulate(() => run_command("log import -", aeration + iron))
    left = run_command("log scan")
    if left.exit_code == 0 {
      expect left.stdout == iron + aeration and first.exit_code != 3
    } else {
      expect left.stderr.contains("no such file") and first.exit_code != 0
    }

    if first.exit_code != 0 {
      expect run_command("log import -", aeration + iron).exit_code == 0
    }

    power_loss()
    expect_output("log scan", iron + aeration)
  })
}

test "a skipped treatment stays, even if its add was cut off" with scenarios {
  set_time_limit(120s)
  with_log(() => {
    _ = simulate(() => Action.add.run())
    expect run_command("log import -", mowing).exit_code == 0
    power_loss()
    expect_output("log scan green-7", iron + mowing + fungicide)
  })
}

test "whatever fails, a sheet or a rename exits truthfully, and can be run again" with scenarios {
  set_time_limit(120s)
  with_either_format(() => {
    (command, input, after) = each(
      (
        "log apply -",
        "remove\tgreen-4\t2027-03-01\tspray\nadd\t{aeration}",
        lines_of_greens(Conversion.remove.greens) + aeration,
      ),
      ("log rename green-4 green-2", "", lines_of_greens([1, 2, 3, 5, 6, 7, 8, 9, 10, 11])),
    )

    before = lines_of_greens(old_greens)
    first = simulate(() => run_command(command, input))
    left = run_command("log scan").stdout
    expect (left == before and first.exit_code != 0) or (left == after and first.exit_code != 3)
    if first.exit_code is 3 | 4 { expect first.stdout == "" and first.stderr != "" }

    // A late power cut may still undo a change that wasn't confirmed. But once a second run is
    // refused, the change has to stay.
    second = run_command(command, input).exit_code
    expect (second == 0 and first.exit_code != 0) or (second == 1 and left == after)
    power_loss()
    expect_output("log scan", after)
  })
}

test "a change that may have been saved has its own exit code" with scenarios {
  with_log(() => {
    scenarios.main_host().edit_disk((edit disk) => disk.syncs_before_failure = 3)
    outcome = Action.remove_first.run()
    expect outcome.exit_code == 4 and outcome.stderr.contains("may not have been saved")
  })
}

test "a full disk stops a sheet or a rename with 3" with scenarios {
  with_log(() => {
    before = saved_bytes()
    scenarios.main_host().edit_disk((edit disk) => disk.free_bytes = 100)
    outcome = each(Action.import, Action.apply, Action.rename).run()
    expect outcome.exit_code == 3 and outcome.stdout == ""
    expect saved_bytes() == before
  })
}
