// What `rename` accepts, refuses and leaves.
import server/scenarios { CommandResult, run_command, write_file }
import ../main { with_machine }
import ./expectations { expect_counts, expect_error, expect_output }
import ./logs { iron, mowing, perhaps_crash, saved_bytes, with_log }

test "a mistyped plot is put right, and a nursery becomes a green" with scenarios {
  with_machine(() => {
    (sprayed, fed) = ("2027-03-15\tspray\tfungicide\n", "2027-03-01\tfertilize\tiron, 2 kg\n")
    (other, rye) = ("Green-70\t2027-03-01\tseed\t\n", "2027-02-01\tseed\trye\n")
    input = "Green-7\t{sprayed}Green-7\t{fed}{mowing}{other}nursery\t{rye}"
    expect_counts("log import -", input, "added 5, skipped 0")

    expect_output("log rename Green-7 green-7", "renamed 2 treatments\n")
    expect_output("log rename nursery 'green 19'", "renamed 1 treatment\n")
    expect_error("log rename Green-7 green-8", 1, "that plot has no treatments")
    expect_output("log scan Green-7", "")
    expect_output("log scan green-7", "{iron}{mowing}green-7\t{sprayed}")

    expect_output("log add nursery 2027-04-01 seed fescue", "added\n")
    fescue = "nursery\t2027-04-01\tseed\tfescue\n"
    expect_output("log scan", "{other}green 19\t{rye}{iron}{mowing}green-7\t{sprayed}{fescue}")
  })
}

test "a rename merges a treatment that both plots have, unless its notes differ" with scenarios {
  with_machine(() => {
    (sprayed, other) = ("green-7\t2027-03-01\tspray\tfungicide\n", "green 7\t2027-03-01\tspray\t\n")
    input = (sprayed + mowing).replace("green", "Green") + sprayed + "green 7\t2027-03-01\tspray\n"
    expect_counts("log import -", input, "added 4, skipped 0")
    clash = "both plots have 2027-03-01 spray, with different notes"
    expect_error("log rename 'green 7' green-7", 1, clash)
    expect_error("log rename green-7 green-7", 1, "that plot already has that name")
    expect_output("log rename Green-7 green-7", "renamed 2 treatments\n")
    expect_output("log scan", other + sprayed + mowing)
  })
}

test "a refused rename says why, and changes nothing" with scenarios {
  with_log(() => {
    input = (iron.replace("2 kg", "3 kg") + mowing + "green-7\t2027-03-15\tspray\tlate\n")
    expect_counts("log import -", input.replace("green", "Green"), "added 3, skipped 0")
    perhaps_crash()
    before = saved_bytes()

    stderr = "turf: both plots have 2027-03-01 fertilize, with different notes\n"
      + "turf: both plots have 2027-03-15 spray, with different notes\n"
    expect run_command("log rename Green-7 green-7") == CommandResult { exit_code: 1, stderr }
    expect_error("log rename green-7 green-7", 1, "that plot already has that name")
    expect_error("log rename green tee-1", 1, "that plot has no treatments")
    expect saved_bytes() == before
  })
}

test "a rename needs two good plots, and the help says so" with scenarios {
  with_log(() => {
    before = saved_bytes()
    for plots in ["", "green-7", "green-7 'green-8 '", "green-7 ''", "'a\tb' tee-1", "tee-1 a b"] {
      outcome = run_command("log rename {plots}")
      expect outcome.exit_code == 2 and outcome.stdout == "" and outcome.stderr != ""
    }

    expect saved_bytes() == before
    expect run_command("--help").stdout.contains("rename OLD NEW")
  })
}

test "a rename makes no log" with scenarios {
  with_machine(() => {
    if each(false, true) { write_file("log/other.txt", "") }
    missing = run_command("log scan")
    expect missing.exit_code == 3 and missing.stdout == ""
    expect run_command("log rename green-1 {each("green-1", "green-2")}") == missing
    expect run_command("log scan") == missing
  })
}
