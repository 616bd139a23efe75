// Logs that older builds wrote.
import server/scenarios { check_all_or_nothing, run_command, write_file }
import ../helpers { file, first_format_log, twice_crashed_log }
import ./expectations {
  expect_counts, expect_damage_report, expect_error, expect_lines_named, expect_output,
  expect_salvaged,
}
import ./logs {
  Conversion, lines_of_greens, link_of_green, node_of_green, old_greens, overwrite, perhaps_crash,
  saved_bytes, with_either_format, with_saved_log,
}

test "lookups read a log in either format, and leave it as it is" with scenarios {
  with_either_format(() => {
    perhaps_crash()
    before = saved_bytes()
    expect_output("log scan", lines_of_greens(old_greens))
    expect_output("log salvage", lines_of_greens(old_greens))
    for number in 1..=12 {
      is_logged = old_greens.has(number)
      line = if is_logged { lines_of_greens([number]) } else { "" }
      expect_output("log scan green-{number}", line)
      outcome = run_command("log find green-{number} 2027-03-01 spray")
      expect outcome.stdout == line and outcome.exit_code == if is_logged { 0 } else { 1 }
    }

    expect saved_bytes() == before
  })
}

test "a change converts an old log, and its links are then checked" with scenarios {
  with_saved_log(first_format_log, () => {
    conversion = each(Conversion.all)
    expect run_command(conversion.arguments).exit_code == 0
    expect_output("log scan", lines_of_greens(conversion.greens))

    overwrite(node_of_green(1), link_of_green(8))
    expect_damage_report("log scan")
  })
}

test "whatever fails as an old log is converted, a command does all or nothing" with scenarios {
  set_time_limit(120s)
  with_saved_log(first_format_log, () => {
    check_all_or_nothing(each(Conversion.all).arguments, reads: ["log scan", "log scan green-4"])
  })
}

test "a sheet works in either format and after a crash, and removes for good" with scenarios {
  with_either_format(() => {
    perhaps_crash()
    expect_lines_named("log apply -", "remove\tgreen-2\t2027-03-01\tspray\n", 1, [1])
    if each(false, true) {
      expect_counts("log import -", lines_of_greens([3]), "added 0, skipped 1")
    }

    expect_counts("log apply -", "remove\tgreen-4\t2027-03-01\tspray\n", "added 0, removed 1")
    expect_output("log scan", lines_of_greens(Conversion.remove.greens))

    overwrite(0, "damage")
    expect_salvaged(lines_of_greens(Conversion.remove.greens))
  })
}

test "a rename works in either format and after a crash, and leaves no old name" with scenarios {
  with_either_format(() => {
    perhaps_crash()
    expect_error("log rename green-2 green-1", 1, "that plot has no treatments")
    expect_output("log rename green-4 green-2", "renamed 1 treatment\n")
    expect_output("log rename green-1 green-3", "renamed 1 treatment\n")
    left = lines_of_greens([2, 3, 5, 6, 7, 8, 9, 10, 11])
    expect_output("log scan", left)

    overwrite(0, "damage")
    expect_salvaged(left)
  })
}

test "a log that two crashes left under an older build is whole" with scenarios {
  with_saved_log(twice_crashed_log, () => {
    if each(false, true) { write_file(file, twice_crashed_log[..node_of_green(3) + 20]) }
    expect_output("log scan", lines_of_greens([1, 2]))
    expect_output("log recover", "recovered 2 treatments\n")
    expect_output("log scan", lines_of_greens([1, 2]))
  })
}
