// What `import` and `apply` accept, refuse and leave.
import server/scenarios { read_file_bytes, run_command, write_file }
import ../helpers { file, first_format_log, second_format_log }
import ../main { with_machine }
import ./expectations { expect_counts, expect_error, expect_lines_named, expect_output }
import ./logs { correction, crashed, each_sheet, iron, lines_of_greens, with_log }

test "a day's sheet is imported, and then corrected" with scenarios {
  with_machine(() => {
    (green_1, green_2) = ("green-1\t2027-03-01\tspray", "green-2\t2027-03-01\tspray")
    (green_10, moved) = ("green-10\t2027-03-01\tfertilize", "green-2\t2027-03-02\tspray")
    seed = "2027-03-02\tseed"
    write_file(
      "sheet.txt",
      "\u{feff}{green_2}\r\n{green_10}\tiron, 2 kg\r\n\r\n{green_1}\t\"light\" wind\n{green_2}\t\n",
    )

    expect_output("log import sheet.txt", "added 3, skipped 1\n")
    other_notes = "tee-1\t{seed}\n{green_10}\tiron, 3 kg\ntee-1\t{seed}\trye\n"
    expect_lines_named("log import -", other_notes, 1, [2, 3])
    corrections =
      "remove\t{green_10}\nadd\t{green_10}\tiron, 3 kg\nadd\t{moved}\nremove\t{green_2}\n"
    expect_counts("log apply -", corrections, "added 2, removed 2")
    removed_twice = "add\ttee-2\t{seed}\nremove\t{green_1}\n\nremove\t{green_1}\n"
    expect_lines_named("log apply -", removed_twice, 1, [4])
    tried = "{moved}\t\ntee-3\t{seed}\trye\n"
    expect_counts("log import - --dry-run", tried, "dry run: added 1, skipped 1")
    cut_off = "{green_1}\tcalm\ntee-4\t{seed}\ntee-5\t{seed}\tcut of"
    expect_lines_named("log import -", cut_off, 2, [3])
    expect_output("log scan", "{green_1}\t\"light\" wind\n{green_10}\tiron, 3 kg\n{moved}\t\n")
  })
}

test "each refused line has its reason" with scenarios {
  with_log(() => {
    outcome = run_command("log apply -", "add\t{iron}{correction}{correction}")
    expect outcome.stderr.lines() == [
      "turf: line 1: that treatment is already logged",
      "turf: line 4: no such treatment is logged",
      "turf: line 5: that treatment is already logged",
    ]
  })
}

test "only an accepted import makes a log, even from an empty sheet" with scenarios {
  with_machine(() => {
    expect_lines_named("log import -", "{iron}green-7\t2027-03-01\tfertilize\n{iron}", 1, [2])
    expect_lines_named(each_sheet().command(), "nonsense\n", 2, [1])
    expect run_command("log import no-sheet.txt").exit_code == 2
    expect run_command("log apply -", each("", "add\t{iron}")).exit_code == 3
    expect_error("log scan", 3, "\"log/\": no such file or folder")

    expect_output("log import -", "added 0, skipped 0\n")
    expect_output("log apply -", "added 0, removed 0\n")
    expect_output("log scan", "")
  })
}

test "a dry run gives the real run's answer, and changes nothing" with scenarios {
  with_machine(() => {
    match each(0..6) {
      0 => write_file(file, first_format_log)
      1 => write_file(file, crashed(second_format_log))
      2 => write_file(file, second_format_log[..500])
      3 => write_file("log/other.txt", "")
      4 => write_file("log", "")
      else => {}
    }

    tried = each_sheet()
    clash = "{iron}green-7\t2027-03-01\tfertilize\n"
    input = each("", tried.input, lines_of_greens([1, 2]), "add\t{iron}", clash)
    before = (read_file_bytes(file), run_command("log scan"))
    dry = run_command("{tried.command()} --dry-run", input)
    expect (read_file_bytes(file), run_command("log scan")) == before

    real = run_command(tried.command(), input)
    expect dry.exit_code == real.exit_code and (real.exit_code == 3 or dry.stderr == real.stderr)
    expect dry.stdout == if real.exit_code == 0 { "dry run: {real.stdout}" } else { "" }
  })
}
