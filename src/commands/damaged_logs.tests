// What commands do with a log that has been damaged from outside.
import server/scenarios { read_file_bytes, run_command, write_file }
import ../helpers { file, record_for }
import ../layout
import ../node { Record }
import ./expectations {
  expect_damage_report, expect_error, expect_lines_named, expect_output, expect_salvaged,
}
import ./logs {
  Action, lines_of_greens, link_of_green, node_of_green, overwrite, saved_bytes, with_greens,
  with_log, with_lost_link,
}

test "a missing, foreign or damaged log is reported and left alone" with scenarios {
  with_log(() => {
    expect_error("lgo scan", 3, "\"lgo/\": no such file or folder")
    expect_error("lgo salvage", 3, "\"lgo/\": no such file or folder")

    var bytes = read_file_bytes(file) else panic("there's no file")
    key_at = bytes.find_bytes("green-7\t2027-03-01") else panic("there's no key")
    bytes[key_at] = 'G'
    message = "the file is damaged in the part that starts at byte {key_at - node.fixed_size}"
    write_file(file, bytes)
    for command in ["scan", "recover", "add green-1 2027-03-01 mow"] {
      expect_error("log {command}", 3, message)
    }

    expect read_file_bytes(file) == bytes

    write_file(file, "some other program's file, which mustn't be overwritten")
    expect_error("log add a 2027-03-01 b", 3, "the file isn't a skip list in this program's format")
  })
}

test "a record that isn't a treatment is reported, and not taken for a missing one" with scenarios {
  with_log(() => {
    record = Record { key: copy "tee-1\t2027-03-10\taerate".bytes, value: copy "two\nlines".bytes }
    write_file(file, layout.build([record]))
    for command in ["find tee-1 2027-03-10 aerate", "scan", "scan tee-1"] {
      expect_error("log {command}", 3, "the file has a record that isn't a treatment")
    }

    write_file(file, layout.build([
      Record { key: copy "a\t2027-03-10\tb".bytes, value: [] },
      record,
    ]))
    expect_salvaged("a\t2027-03-10\tb\t\n")
  })
}

test "a link that's copied over another is reported" with scenarios {
  with_greens(5, () => {
    overwrite(node_of_green(1), link_of_green(4))
    expect_damage_report(
      each(
        "log scan",
        "log scan green-2",
        "log find green-2 2027-03-01 spray",
        "log add green-2 2027-03-01 spray",
        "log remove green-2 2027-03-01 spray",
        "log recover",
      )
    )
  })
}

test "zeros and then ones in a link's first copy don't end the chain" with scenarios {
  with_greens(5, () => {
    overwrite(node_of_green(2), List.filled(8, u8(0)) + List.filled(8, u8(0xff)))
    expect_output("log scan", lines_of_greens([1, 2, 3, 4, 5]))
    expect_output("log find green-3 2027-03-01 spray", lines_of_greens([3]))
    expect_output("log recover", "recovered 5 treatments\n")
  })
}

test "a sheet or a rename reports the damage that a scan of all plots does" with scenarios {
  with_lost_link(() => {
    match each(0..4) {
      0 => overwrite(0, "damage")
      1 => overwrite(node_of_green(3) + node.fixed_size, "f")
      2 => write_file(file, layout.build([record_for(1)]))
      else => {}
    }

    (before, scanned) = (saved_bytes(), run_command("log scan"))
    expect scanned.exit_code == 3

    // Damage is reported after malformed lines, and before any refusal.
    for tried in [Action.import, Action.apply] {
      expect_lines_named(tried.command(), "nonsense\n", 2, [1])
      expect tried.run() == scanned and run_command(tried.command(), "") == scanned
    }

    for plot in ["green-1", "green-4"] { expect run_command("log rename {plot} tee-1") == scanned }
    expect saved_bytes() == before
  })
}
