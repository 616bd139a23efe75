// Adding, removing and looking up treatments, and the command line and output of any command.
import server/scenarios { read_file_bytes, run_command, write_file }
import ../helpers { file }
import ../main { with_machine }
import ./expectations { expect_counts, expect_error, expect_output, run_unread }
import ./logs { Action, aeration, fungicide, iron, mowing, with_log }

test "add, find and remove" with scenarios {
  with_log(() => {
    expect_error("log add green-7 2027-03-01 fertilize more", 1, "that treatment is already logged")
    expect_output("log find green-7 2027-03-01 fertilize", iron)
    expect_output("log remove green-7 2027-03-01 fertilize", "removed\n")
    expect_error("log find green-7 2027-03-01 fertilize", 1, "no such treatment is logged")
    expect_error("log remove green-7 2027-03-01 fertilize", 1, "no such treatment is logged")
    expect_output("log recover", "recovered 2 treatments\n")
    expect_output("log scan", fungicide + aeration)
  })
}

test "a scan takes a plot and dates, which are included" with scenarios {
  with_log(() => {
    expect_output("log scan", iron + fungicide + aeration)
    expect_output("log scan green-7", iron + fungicide)
    expect_output("log scan green", "")
    expect_output("log scan green-7 --from 2027-03-01 --to 2027-03-15", iron + fungicide)
    expect_output("log scan green-7 --from 2027-03-02", fungicide)
    expect_output("log scan green-7 --to 2027-03-14", iron)
    expect_output("log scan --from 2027-03-10 --to 2027-03-15", fungicide + aeration)
    expect_output("log scan --from 2027-03-10 --to 2027-03-10", aeration)
  })
}

test "a month of one plot is looked up, and an odd name is logged beside it" with scenarios {
  with_machine(() => {
    (mowed, aerated) = ("green-1\t2024-02-29\tmow", "green-1\t2027-03-31\taerate")
    (sprayed, other) = ("green-1\t2027-03-01\tspray\tfungicide\n", "green-10\t2027-03-01\tspray")
    input = "green-1\t2027-04-01\tmow\n{other}\n{aerated}\n{sprayed}{mowed}\n"
    expect_counts("course import -", input, "added 5, skipped 0")
    expect_output("course scan green-1 --from 2027-03-01 --to 2027-03-31", "{sprayed}{aerated}\t\n")

    expect_error("course add green-1 2027-03-01 spray iron", 1, "that treatment is already logged")
    removal = "remove\tgreen-1\t2027-03-01\tspray\n"
    expect_counts("course apply - --dry-run", removal, "dry run: added 0, removed 1")
    expect_output("course find green-1 2027-03-01 spray", sprayed)

    expect_output("course add -- green-1 2027-03-01 -h --help", "added\n")
    odd = "green-1\t2027-03-01\t-h\t--help\n"
    expect_output("course scan --to 2027-03-01", "{mowed}\t\n{odd}{sprayed}{other}\t\n")

    backward = run_command("course scan green-1 --from 2027-03-02 --to 2027-03-01")
    expect backward.exit_code == 2 and backward.stdout == "" and backward.stderr.contains("--from")
  })
}

test "a wrong command line changes nothing" with scenarios {
  with_log(() => {
    before = read_file_bytes(file)
    for arguments in [
      "log add green-7 2027-02-30 spray",
      "log add '' 2027-03-01 spray",
      "log add 'green\t7' 2027-03-01 spray",
      "log add green-7 2027-03-01 spray 'two\nlines'",
      "log add green-7 2027-03-01",
      "log scan --from 2027-03-02 --to 2027-03-01",
      "log salvage green-7",
    ] {
      expect run_command(arguments).exit_code == 2
    }

    expect read_file_bytes(file) == before
  })
}

test "after --, a word that looks like an option is part of the treatment" with scenarios {
  with_log(() => {
    expect_output("log add -- -x 2027-03-01 --help -h", "added\n")
    expect_output("log scan --to 2027-03-01 -- -x", "-x\t2027-03-01\t--help\t-h\n")
    expect_output("log remove -- -x 2027-03-01 --help", "removed\n")
  })
}

test "a change that's saved exits with 0, even if it can't print that" with scenarios {
  with_log(() => {
    (action, left) = each(
      (Action.add, iron + "green-7\t2027-03-08\tmow\t\n" + fungicide),
      (Action.remove_first, "{fungicide}"),
      (Action.rename, ""),
      (Action.recover, iron + fungicide),
    )

    outcome = run_unread(action.command())
    expect_output("log scan green-7", left)
    expect outcome.exit_code == 0
    expect outcome.stderr.starts_with("turf: it's done, but that couldn't be printed: ")
  })
}

test "a sheet that's saved exits with 0, even if it can't print its counts" with scenarios {
  with_log(() => {
    write_file("sheet.txt", mowing)
    expect run_unread("log import sheet.txt").exit_code == 0
    expect_output("log scan green-7", iron + mowing + fungicide)
  })
}

test "a lookup whose lines are lost doesn't exit with 0" with scenarios {
  with_log(() => {
    expect run_unread(each("log scan", "log salvage", "log find tee-1 2027-03-10 aerate")).exit_code
      == 141
  })
}
