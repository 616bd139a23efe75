// Commands that run at the same time.
import tasks
import server/scenarios { check_concurrent, run_command, start_command }
import ../main { with_machine }
import ./expectations { expect_output }
import ./logs { Action, aeration, iron, mowing, with_log }

test "two commands at once act as if one ran after the other" with scenarios {
  set_time_limit(120s)
  with_log(() => {
    (first, second) = (each(Action.all), each(Action.all))
    check_concurrent(
      first.command(),
      second.command(),
      reads: ["log scan"],
      first_input: first.input,
      second_input: second.input,
    )
  })
}

test "of several commands that race to make the log, none is lost" with scenarios {
  with_machine(() => {
    results = simulate(only: [], () => {
      tasks.map(["a", "b", "c", "a"], plot => run_command("log add {plot} 2027-03-01 mow"))
    })

    expect results.map(outcome => outcome.exit_code).sorted() == [0, 0, 0, 1]
    expect_output("log scan", ["a", "b", "c"].map(plot => "{plot}\t2027-03-01\tmow\t\n").join(""))
  })
}

test "an import that races to make the log loses nothing" with scenarios {
  set_time_limit(120s)
  with_machine(() => {
    check_concurrent(
      "log import -",
      each("log import -", "log add tee-1 2027-03-10 aerate deeply", Action.add.command()),
      reads: ["log scan"],
      first_input: aeration + iron,
      second_input: iron + mowing,
    )
  })
}

test "waiting for a sheet holds nobody up" with scenarios {
  with_log(() => {
    process = start_command("log import -")
    process.type_text(mowing)
    expect process.wait_for_exit(1s) is none
    expect_output(Action.add.command(), "added\n")
    process.close_input()
    expect process.wait_for_exit(1m) == 0 and process.stdout() == "added 0, skipped 1\n"
  })
}
