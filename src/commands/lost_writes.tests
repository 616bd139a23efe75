// What commands do once a link or a whole block has gone back to its earlier bytes.
import server/scenarios { run_command }
import ../main { with_machine }
import ./expectations {
  expect_counts, expect_damage_report, expect_error, expect_output, expect_salvaged,
}
import ./logs { add_green, overwrite, saved_bytes, with_lost_link }

// Runs a test's commands on a log in which 18 greens were each sprayed on 19 days.
fn with_sprayings(scene: fn(Text)) {
  with_machine(() => {
    var lines = List<Text>()
    for green in 1..=18 {
      for day in 10..=28 { lines.push("green-{green}\t2027-03-{day}\tspray\t\n") }
    }

    expect_counts("log import -", lines.join(""), "added 342, skipped 0")
    scene(lines.sorted().join(""))
  })
}

// Removes two sprayings, and then puts back the block that has them and an upper link to the first.
// The scene gets the lines that are left.
fn with_stale_upper_link(scene: fn(Text)) {
  with_sprayings(sprayings => {
    expect_output("log add green-2 2027-03-10 water", "added\n")
    earlier = saved_bytes()
    for day in 11..=12 {
      expect_output("log remove green-2 2027-03-{day} spray", "removed\n")
    }

    overwrite(3 * 4096, earlier[3 * 4096..][..4096])

    removed = "green-2\t2027-03-11\tspray\t\ngreen-2\t2027-03-12\tspray\t\n"
    scene(sprayings.replace(removed, "green-2\t2027-03-10\twater\t\n"))
  })
}

test "a scan of all plots and a recovery notice a link that lost a write" with scenarios {
  with_lost_link(() => {
    // Later changes don't cover it up, even if they leave as many treatments as there should be.
    if each(false, true) {
      expect_output("log remove green-1 2027-03-01 spray", "removed\n")
      for number in 10..=12 { add_green(number) }
    }

    expect_damage_report(each("log scan", "log scan --to 2027-03-01", "log recover"))
  })
}

test "adds that a stale first block hides are reported, salvaged and never erased" with scenarios {
  with_sprayings(sprayings => {
    earlier = saved_bytes()
    var mowings = ""
    for day in 1..=5 {
      expect_output("log add green-1 2027-04-0{day} mow", "added\n")
      mowings.add("green-1\t2027-04-0{day}\tmow\t\n")
    }

    overwrite(0, earlier[..4096])
    for command in [
      "scan",
      "recover",
      "import -",
      "apply - --dry-run",
      "rename green-2 green-19",
      "add tee-1 2027-03-01 seed",
      "remove green-9 2027-03-10 spray",
    ] {
      expect_damage_report("log {command}")
    }

    next = "green-10\t2027-03-10"
    expect_salvaged(sprayings.replace(next, mowings + next))
  })
}

test "an upper link to a removed treatment is reported, and recovery mends it" with scenarios {
  with_stale_upper_link(left => {
    for command in ["scan", "import -", "apply - --dry-run", "rename green-3 green-19"] {
      expect_damage_report("log {command}")
    }

    expect_salvaged(left)
    expect_output("log recover", "recovered 341 treatments\n")
    expect_output("log scan", left)
    expect_error("log find green-2 2027-03-12 spray", 1, "no such treatment is logged")
    expect_output(
      "log scan green-2 --from 2027-03-12 --to 2027-03-13",
      "green-2\t2027-03-13\tspray\t\n",
    )
  })
}

test "an upper link to a removed treatment doesn't lead a change off the chain" with scenarios {
  with_stale_upper_link(left => {
    if each(false, true) {
      expect_error("log remove green-2 2027-03-12 spray", 1, "no such treatment is logged")
    }

    expect_output("log add green-2 2027-03-12 mow", "added\n")
    (mowed, next) = ("green-2\t2027-03-12\tmow\t\n", "green-2\t2027-03-13")
    expect_output("log scan green-2 --from 2027-03-12 --to 2027-03-12", mowed)
    expect_output("log scan", left.replace(next, mowed + next))
  })
}

test "an add recovers if a stale upper link leads its search to a dead end" with scenarios {
  with_sprayings(_ => {
    expect_output("log add green-9 2027-03-21 water", "added\n")
    earlier = saved_bytes()
    for day in 22..=23 {
      expect_output("log remove green-9 2027-03-{day} spray", "removed\n")
    }

    // The 22nd is in this block, and leads to the 23rd, whose mark is in the next.
    overwrite(5 * 4096, earlier[5 * 4096..][..4096])
    expect_output("log add green-9 2027-03-23 mow", "added\n")
    expect run_command("log scan").stdout.lines().size == 342
  })
}
