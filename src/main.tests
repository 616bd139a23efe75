// These tests run the real main on a simulated machine.
import file_details
import sim
import tasks
import server/scenarios {
  CommandResult, check_all_or_nothing, check_concurrent, power_loss, read_file_bytes, run_command,
  start_command, write_file,
}
import ./helpers { first_format_log, second_format_log, twice_crashed_log }
import ./layout
import ./link

const file = "log/records.skip"
const iron = "green-7\t2027-03-01\tfertilize\tiron, 2 kg\n"
const fungicide = "green-7\t2027-03-15\tspray\t\n"
const aeration = "tee-1\t2027-03-10\taerate\t\n"

// Runs a test's commands on a log that has those three treatments.
fn with_log(scene: fn()) {
  scenarios.run(main, autostart: false, () => {
    expect_output("log add tee-1 2027-03-10 aerate", "added\n")
    expect_output("log add green-7 2027-03-15 spray", "added\n")
    expect_output("log add green-7 2027-03-01 fertilize 'iron, 2 kg'", "added\n")
    scene()
  })
}

fn expect_output(arguments: Str, stdout: Str) {
  expect run_command(arguments) == CommandResult { stdout }
}

fn expect_error(arguments: Str, exit_code: Int, message: Str) {
  expect run_command(arguments) == CommandResult { exit_code, stderr: "turf: {message}\n" }
}

test "add, find and remove" with scenarios {
  with_log(() => {
    expect_error("log add green-7 2027-03-01 fertilize more", 1, "that treatment is already logged")
    expect_output("log find green-7 2027-03-01 fertilize", iron)
    expect_output("log remove green-7 2027-03-01 fertilize", "removed\n")
    expect_error("log find green-7 2027-03-01 fertilize", 1, "no such treatment is logged")
    expect_error("log remove green-7 2027-03-01 fertilize", 1, "no such treatment is logged")
    expect_output("log recover", "recovered 2 treatments\n")
    expect_output("log scan", fungicide + aeration)
  })
}

test "a scan takes a plot and dates, which are included" with scenarios {
  with_log(() => {
    expect_output("log scan", iron + fungicide + aeration)
    expect_output("log scan green-7", iron + fungicide)
    expect_output("log scan green", "")
    expect_output("log scan green-7 --from 2027-03-01 --to 2027-03-15", iron + fungicide)
    expect_output("log scan green-7 --from 2027-03-02", fungicide)
    expect_output("log scan green-7 --to 2027-03-14", iron)
    expect_output("log scan --from 2027-03-10 --to 2027-03-15", fungicide + aeration)
    expect_output("log scan --from 2027-03-10 --to 2027-03-10", aeration)
  })
}

test "a month of one plot is looked up, and an odd name is logged beside it" with scenarios {
  scenarios.run(main, autostart: false, () => {
    (mowed, aerated) = ("green-1\t2024-02-29\tmow", "green-1\t2027-03-31\taerate")
    (sprayed, other) = ("green-1\t2027-03-01\tspray\tfungicide\n", "green-10\t2027-03-01\tspray")
    input = "green-1\t2027-04-01\tmow\n{other}\n{aerated}\n{sprayed}{mowed}\n"
    expect_counts("course import -", input, "added 5, skipped 0")
    expect_output("course scan green-1 --from 2027-03-01 --to 2027-03-31", "{sprayed}{aerated}\t\n")

    expect_error("course add green-1 2027-03-01 spray iron", 1, "that treatment is already logged")
    removal = "remove\tgreen-1\t2027-03-01\tspray\n"
    expect_counts("course apply - --dry-run", removal, "dry run: added 0, removed 1")
    expect_output("course find green-1 2027-03-01 spray", sprayed)

    expect_output("course add -- green-1 2027-03-01 -h --help", "added\n")
    odd = "green-1\t2027-03-01\t-h\t--help\n"
    expect_output("course scan --to 2027-03-01", "{mowed}\t\n{odd}{sprayed}{other}\t\n")

    backward = run_command("course scan green-1 --from 2027-03-02 --to 2027-03-01")
    expect backward.exit_code == 2 and backward.stdout == "" and backward.stderr.contains("--from")
  })
}

test "a wrong command line changes nothing" with scenarios {
  with_log(() => {
    before = read_file_bytes(file)
    for arguments in [
      "log add green-7 2027-02-30 spray",
      "log add '' 2027-03-01 spray",
      "log add 'green\t7' 2027-03-01 spray",
      "log add green-7 2027-03-01 spray 'two\nlines'",
      "log add green-7 2027-03-01",
      "log scan --from 2027-03-02 --to 2027-03-01",
      "log salvage green-7",
    ] {
      expect run_command(arguments).exit_code == 2
    }

    expect read_file_bytes(file) == before
  })
}

test "after --, a word that looks like an option is part of the treatment" with scenarios {
  with_log(() => {
    expect_output("log add -- -x 2027-03-01 --help -h", "added\n")
    expect_output("log scan --to 2027-03-01 -- -x", "-x\t2027-03-01\t--help\t-h\n")
    expect_output("log remove -- -x 2027-03-01 --help", "removed\n")
  })
}

test "a missing, foreign or damaged log is reported and left alone" with scenarios {
  with_log(() => {
    expect_error("lgo scan", 3, "\"lgo/\": no such file or folder")
    expect_error("lgo salvage", 3, "\"lgo/\": no such file or folder")

    var bytes = read_file_bytes(file) else panic("there's no file")
    key_at = bytes.find_bytes("green-7\t2027-03-01") else panic("there's no key")
    bytes[key_at] = 'G'
    message = "the file is damaged in the part that starts at byte {key_at - node.fixed_size}"
    write_file(file, bytes)
    for command in ["scan", "recover", "add green-1 2027-03-01 mow"] {
      expect_error("log {command}", 3, message)
    }

    expect read_file_bytes(file) == bytes

    write_file(file, "some other program's file, which mustn't be overwritten")
    expect_error("log add a 2027-03-01 b", 3, "the file isn't a skip list in this program's format")
  })
}

test "a record that isn't a treatment is reported, and not taken for a missing one" with scenarios {
  with_log(() => {
    record = Record { key: copy "tee-1\t2027-03-10\taerate".bytes, value: copy "two\nlines".bytes }
    write_file(file, layout.build([record]))
    for command in ["find tee-1 2027-03-10 aerate", "scan", "scan tee-1"] {
      expect_error("log {command}", 3, "the file has a record that isn't a treatment")
    }

    write_file(file, layout.build([
      Record { key: copy "a\t2027-03-10\tb".bytes, value: [] },
      record,
    ]))
    expect_salvaged("a\t2027-03-10\tb\t\n")
  })
}

const mowing = "green-7\t2027-03-08\tmow\t\n"
const correction = "remove\tgreen-7\t2027-03-15\tspray\nadd\tgreen-7\t2027-03-16\tspray\n"

// Commands of every kind, less their folder. Each works on the log that `with_log` makes.
table Action   | arguments: Str                        | input: Text {
  add          | "add green-7 2027-03-08 mow"          | ""
  add_beside   | "add green-7 2027-03-09 mow"          | ""
  remove       | "remove green-7 2027-03-15 spray"     | ""
  remove_first | "remove green-7 2027-03-01 fertilize" | ""
  import       | "import -"                            | mowing + iron + "tee-2\t2027-03-08\tmow\n"
  apply        | "apply -"                             | correction
  dry_run      | "import - --dry-run"                  | mowing
  rename       | "rename green-7 tee-1"                | ""
  recover      | "recover"                             | ""
  scan         | "scan green-7"                        | ""
  salvage      | "salvage"                             | ""
}

fn Action.command(self, folder: Str = "log") -> Text { "{folder} {@arguments}" }

fn Action.run(self, folder: Str = "log") -> CommandResult { run_command(@command(folder), @input) }

fn each_sheet() -> Action { each(Action.import, Action.apply) }

// Returns the file with the start of a node at its end, as a kill in the middle of an add leaves
// it.
fn crashed(bytes: [u8]) -> List<u8> { bytes + List.filled(20, u8(7)) }

// Has the test run twice, the second time as if an add had just crashed.
fn perhaps_crash() {
  if each(false, true) { write_file(file, crashed(saved_bytes())) }
}

test "whatever fails, a command does all of its work or none" with scenarios {
  set_time_limit(120s)
  with_log(() => {
    perhaps_crash()
    action = each(Action.add, Action.remove_first, Action.rename, Action.recover)
    check_all_or_nothing(action.command(), reads: [
      "log scan",
      "log scan green-7 --from 2027-03-02",
    ])
  })
}

test "whatever fails as the log is made, the first treatment can be added for good" with scenarios {
  scenarios.run(main, autostart: false, () => {
    command = "log add tee-1 2027-03-10 aerate"
    first = simulate(() => run_command(command))
    if first.exit_code != 0 {
      second = run_command(command)
      expect second.stdout == "added\n" or second.stderr.contains("already logged")
    }

    power_loss()
    expect_output("log scan", aeration)
  })
}

test "two commands at once act as if one ran after the other" with scenarios {
  set_time_limit(120s)
  with_log(() => {
    (first, second) = (each(Action.all), each(Action.all))
    check_concurrent(
      first.command(),
      second.command(),
      reads: ["log scan"],
      first_input: first.input,
      second_input: second.input,
    )
  })
}

test "of several commands that race to make the log, none is lost" with scenarios {
  scenarios.run(main, autostart: false, () => {
    results = simulate(only: [], () => {
      tasks.map(["a", "b", "c", "a"], plot => run_command("log add {plot} 2027-03-01 mow"))
    })

    expect results.map(outcome => outcome.exit_code).sorted() == [0, 0, 0, 1]
    expect_output("log scan", ["a", "b", "c"].map(plot => "{plot}\t2027-03-01\tmow\t\n").join(""))
  })
}

test "a change that may have been saved has its own exit code" with scenarios {
  with_log(() => {
    scenarios.main_host().edit_disk((edit disk) => disk.syncs_before_failure = 3)
    outcome = Action.remove_first.run()
    expect outcome.exit_code == 4 and outcome.stderr.contains("may not have been saved")
  })
}

// Runs a command whose output is a pipe that nobody reads any more.
fn run_unread(arguments: Str) -> CommandResult {
  process = start_command(arguments)
  process.close_output()
  exit_code = process.wait_for_exit(1m) else panic("the command didn't end")
  CommandResult { exit_code, stdout: process.stdout(), stderr: process.stderr() }
}

test "a change that's saved exits with 0, even if it can't print that" with scenarios {
  with_log(() => {
    (action, left) = each(
      (Action.add, iron + "green-7\t2027-03-08\tmow\t\n" + fungicide),
      (Action.remove_first, "{fungicide}"),
      (Action.rename, ""),
      (Action.recover, iron + fungicide),
    )

    outcome = run_unread(action.command())
    expect_output("log scan green-7", left)
    expect outcome.exit_code == 0
    expect outcome.stderr.starts_with("turf: it's done, but that couldn't be printed: ")
  })
}

test "a lookup whose lines are lost doesn't exit with 0" with scenarios {
  with_log(() => {
    expect run_unread(each("log scan", "log salvage", "log find tee-1 2027-03-10 aerate")).exit_code
      == 141
  })
}

fn saved_bytes() -> List<u8> { read_file_bytes(file) else panic("there's no file") }

fn add_green(number: Int) {
  expect_output("log add green-{number} 2027-03-01 spray", "added\n")
}

fn lines_of_greens(numbers: [Int]) -> Text {
  numbers.map(number => "green-{number}\t2027-03-01\tspray\t\n").sorted().join("")
}

// Runs a test's commands on a log to which this many greens were added in turn.
fn with_greens(count: Int, scene: fn()) {
  scenarios.run(main, autostart: false, () => {
    for number in 1..=count { add_green(number) }
    scene()
  })
}

// Returns where a green's node starts, which is where its bottom link is.
fn node_of_green(number: Int) -> Int {
  (saved_bytes().find_bytes("green-{number}\t") else panic("there's no key")) - node.fixed_size
}

fn link_of_green(number: Int) -> List<u8> {
  copy saved_bytes()[node_of_green(number)..][..link.size]
}

fn overwrite(at: Int, bytes: [u8]) {
  var contents = saved_bytes()
  contents[at..][..bytes.size].copy_from(bytes)
  write_file(file, contents)
}

fn expect_damage_report(arguments: Str) {
  before = saved_bytes()
  outcome = run_command(arguments)
  expect outcome.exit_code == 3 and outcome.stdout == "" and outcome.stderr.contains("damaged")
  expect saved_bytes() == before
}

test "a link that's copied over another is reported" with scenarios {
  with_greens(5, () => {
    overwrite(node_of_green(1), link_of_green(4))
    expect_damage_report(
      each(
        "log scan",
        "log scan green-2",
        "log find green-2 2027-03-01 spray",
        "log add green-2 2027-03-01 spray",
        "log remove green-2 2027-03-01 spray",
        "log recover",
      )
    )
  })
}

test "zeros and then ones in a link's first copy don't end the chain" with scenarios {
  with_greens(5, () => {
    overwrite(node_of_green(2), List.filled(8, u8(0)) + List.filled(8, u8(0xff)))
    expect_output("log scan", lines_of_greens([1, 2, 3, 4, 5]))
    expect_output("log find green-3 2027-03-01 spray", lines_of_greens([3]))
    expect_output("log recover", "recovered 5 treatments\n")
  })
}

// These are in both of the saved logs.
const old_greens: List<Int> = [1, 3, 4, 5, 6, 7, 8, 9, 10, 11]

fn with_saved_log(bytes: [u8], scene: fn()) {
  scenarios.run(main, autostart: false, () => {
    write_file(file, bytes)
    scene()
  })
}

fn with_either_format(scene: fn()) {
  with_saved_log(each(first_format_log, second_format_log), scene)
}

test "lookups read a log in either format, and leave it as it is" with scenarios {
  with_either_format(() => {
    perhaps_crash()
    before = saved_bytes()
    expect_output("log scan", lines_of_greens(old_greens))
    expect_output("log salvage", lines_of_greens(old_greens))
    for number in 1..=12 {
      is_logged = old_greens.has(number)
      line = if is_logged { lines_of_greens([number]) } else { "" }
      expect_output("log scan green-{number}", line)
      outcome = run_command("log find green-{number} 2027-03-01 spray")
      expect outcome.stdout == line and outcome.exit_code == if is_logged { 0 } else { 1 }
    }

    expect saved_bytes() == before
  })
}

table Conversion | arguments: Str                        | greens: List<Int> {
  add            | "log add green-2 2027-03-01 spray"    | [1, 2, 3, 4, 5, 6, 7, 8, 9, 10, 11]
  remove         | "log remove green-4 2027-03-01 spray" | [1, 3, 5, 6, 7, 8, 9, 10, 11]
  recover        | "log recover"                         | old_greens
}

test "a change converts an old log, and its links are then checked" with scenarios {
  with_saved_log(first_format_log, () => {
    conversion = each(Conversion.all)
    expect run_command(conversion.arguments).exit_code == 0
    expect_output("log scan", lines_of_greens(conversion.greens))

    overwrite(node_of_green(1), link_of_green(8))
    expect_damage_report("log scan")
  })
}

test "whatever fails as an old log is converted, a command does all or nothing" with scenarios {
  set_time_limit(120s)
  with_saved_log(first_format_log, () => {
    check_all_or_nothing(each(Conversion.all).arguments, reads: ["log scan", "log scan green-4"])
  })
}

// Puts back the bytes that green-3's link had before green-4 was added, in a log of five greens.
fn with_lost_link(scene: fn()) {
  with_greens(3, () => {
    earlier = link_of_green(3)
    for number in 4..=5 { add_green(number) }
    overwrite(node_of_green(3), earlier)
    scene()
  })
}

test "a scan of all plots and a recovery notice a link that lost a write" with scenarios {
  with_lost_link(() => {
    // Later changes don't cover it up, even if they leave as many treatments as there should be.
    if each(false, true) {
      expect_output("log remove green-1 2027-03-01 spray", "removed\n")
      for number in 10..=12 { add_green(number) }
    }

    expect_damage_report(each("log scan", "log scan --to 2027-03-01", "log recover"))
  })
}

fn expect_salvaged(stdout: Str) {
  before = saved_bytes()
  stderr = "turf: the log is damaged, so treatments may be missing\n"
  expect run_command("log salvage") == CommandResult { exit_code: 3, stdout, stderr }
  expect saved_bytes() == before
}

test "a flipped bit costs just the treatment that it's in" with scenarios {
  with_greens(60, () => {
    overwrite(node_of_green(11) + node.fixed_size, "f")
    expect_damage_report("log scan")
    expect_damage_report("log recover")
    expect_output("log add tee-1 2027-03-02 seed", "added\n")
    write_file(file, crashed(saved_bytes()))

    others = List.filled_by(60, index => index + 1).filter(number => number != 11)
    expect_salvaged(lines_of_greens(others) + "tee-1\t2027-03-02\tseed\t\n")
  })
}

type Green = Int where 1 <= it <= 6
type History = List<Green> where it.size <= 12

// Offsets are taken modulo the file's size.
type Harm =
  | flip(at: u16, bits: u8)
  | fill(at: u16, size: u8, byte: u8)
  | misplace(at: u16, size: u8, from: u16)
  | overwrite_start(size: u8, byte: u8)
  | cut_end(size: u8)

fn Harm.apply(self, edit bytes: List<u8>) {
  if bytes.is_empty() { return }
  (was, end) = (copy bytes, bytes.size)
  match self {
    :flip(at, bits) => bytes[Int(at) % end] ^= bits
    :fill(at, size, byte) => for index in 0..size { bytes[(Int(at) + index) % end] = byte }
    :misplace(at, size, from) => for index in 0..size {
      bytes[(Int(at) + index) % end] = was[(Int(from) + index) % end]
    }
    :overwrite_start(size, byte) => bytes[..min(size, end)].fill(byte)
    :cut_end(size) => bytes.truncate(max(end - size, 0))
  }
}

test "whatever the damage, salvage gives just the logged treatments that it didn't touch" (
  history: History,
  harms: List<Harm>,
) with scenarios {
  with_greens(1, () => {
    var logged = Map.of_pairs([(1, node_of_green(1))])
    for number in history {
      if logged.swap_remove(number) is none {
        logged[number] = saved_bytes().size
        add_green(number)
      } else {
        expect_output("log remove green-{number} 2027-03-01 spray", "removed\n")
      }
    }

    whole = saved_bytes()
    var bytes = copy whole
    for harm in harms.first_items(3) { harm.apply(edit bytes) }
    write_file(file, bytes)

    scanned = run_command("log scan")
    if scanned.exit_code == 0 {
      expect scanned.stdout == lines_of_greens(logged.keys())
      expect run_command("log salvage") == scanned
      return
    }

    // A treatment doesn't need its links.
    logged.retain((number, at) => {
      end = at + node.fixed_size + "green-{number}\t2027-03-01\tspray".size
      bytes.slice(at + link.size, end) == whole[at + link.size..end]
    })

    expect_salvaged(lines_of_greens(logged.keys()))
  })
}

test "salvage prints what a scan does, and nothing of a file that's been replaced" with scenarios {
  scenarios.run(main, autostart: false, () => {
    add_green(2)
    expect_output("log add green-10 2027-03-01 fertilize 'iron, 2 kg'", "added\n")
    expect_output("log add green-1 2027-03-15 spray", "added\n")
    expect_output("log remove green-2 2027-03-01 spray", "removed\n")
    expect_output(
      "log salvage",
      "green-1\t2027-03-15\tspray\t\ngreen-10\t2027-03-01\tfertilize\tiron, 2 kg\n",
    )

    write_file(file, "green-1\t2027-03-15\tspray\tthis is plain text, written over the whole log\n")
    expect_salvaged("")
  })
}

test "salvage reads either format without its header, and leaves out removals" with scenarios {
  with_either_format(() => {
    overwrite(0, List.filled(100, u8(0xff)))
    overwrite(node_of_green(2) + 3, [1])  // This one was removed.
    overwrite(node_of_green(7) + node.fixed_size, "f")
    expect_salvaged(lines_of_greens(old_greens.filter(number => number != 7)))
  })
}

test "salvaged lines that are lost aren't passed off as all that's left" with scenarios {
  with_log(() => {
    overwrite(0, "damage")
    outcome = run_unread("log salvage")
    expect outcome.exit_code == 141 and outcome.stderr.contains("couldn't be printed")
  })
}

fn expect_counts(arguments: Str, input: Str, counts: Str) {
  expect run_command(arguments, input) == CommandResult { stdout: "{counts}\n" }
}

// Expects standard error to name just these lines, and the file to be left as it was.
fn expect_lines_named(arguments: Str, input: Str, exit_code: Int, numbers: [Int]) {
  before = read_file_bytes(file)
  outcome = run_command(arguments, input)
  expect outcome.exit_code == exit_code and outcome.stdout == ""
  expect outcome.stderr.lines().size == numbers.size
  for index, line in outcome.stderr.lines() {
    expect line.starts_with("turf: line {numbers[index]}: ")
  }

  expect read_file_bytes(file) == before
}

test "a day's sheet is imported, and then corrected" with scenarios {
  scenarios.run(main, autostart: false, () => {
    (green_1, green_2) = ("green-1\t2027-03-01\tspray", "green-2\t2027-03-01\tspray")
    (green_10, moved) = ("green-10\t2027-03-01\tfertilize", "green-2\t2027-03-02\tspray")
    seed = "2027-03-02\tseed"
    write_file(
      "sheet.txt",
      "\u{feff}{green_2}\r\n{green_10}\tiron, 2 kg\r\n\r\n{green_1}\t\"light\" wind\n{green_2}\t\n",
    )

    expect_output("log import sheet.txt", "added 3, skipped 1\n")
    other_notes = "tee-1\t{seed}\n{green_10}\tiron, 3 kg\ntee-1\t{seed}\trye\n"
    expect_lines_named("log import -", other_notes, 1, [2, 3])
    corrections =
      "remove\t{green_10}\nadd\t{green_10}\tiron, 3 kg\nadd\t{moved}\nremove\t{green_2}\n"
    expect_counts("log apply -", corrections, "added 2, removed 2")
    removed_twice = "add\ttee-2\t{seed}\nremove\t{green_1}\n\nremove\t{green_1}\n"
    expect_lines_named("log apply -", removed_twice, 1, [4])
    tried = "{moved}\t\ntee-3\t{seed}\trye\n"
    expect_counts("log import - --dry-run", tried, "dry run: added 1, skipped 1")
    cut_off = "{green_1}\tcalm\ntee-4\t{seed}\ntee-5\t{seed}\tcut of"
    expect_lines_named("log import -", cut_off, 2, [3])
    expect_output("log scan", "{green_1}\t\"light\" wind\n{green_10}\tiron, 3 kg\n{moved}\t\n")
  })
}

test "each refused line has its reason" with scenarios {
  with_log(() => {
    outcome = run_command("log apply -", "add\t{iron}{correction}{correction}")
    expect outcome.stderr.lines() == [
      "turf: line 1: that treatment is already logged",
      "turf: line 4: no such treatment is logged",
      "turf: line 5: that treatment is already logged",
    ]
  })
}

test "only an accepted import makes a log, even from an empty sheet" with scenarios {
  scenarios.run(main, autostart: false, () => {
    expect_lines_named("log import -", "{iron}green-7\t2027-03-01\tfertilize\n{iron}", 1, [2])
    expect_lines_named(each_sheet().command(), "nonsense\n", 2, [1])
    expect run_command("log import no-sheet.txt").exit_code == 2
    expect run_command("log apply -", each("", "add\t{iron}")).exit_code == 3
    expect_error("log scan", 3, "\"log/\": no such file or folder")

    expect_output("log import -", "added 0, skipped 0\n")
    expect_output("log apply -", "added 0, removed 0\n")
    expect_output("log scan", "")
  })
}

test "a sheet or a rename reports the damage that a scan of all plots does" with scenarios {
  with_lost_link(() => {
    match each(0..4) {
      0 => overwrite(0, "damage")
      1 => overwrite(node_of_green(3) + node.fixed_size, "f")
      2 => write_file(file, layout.build([helpers.record_for(1)]))
      else => {}
    }

    (before, scanned) = (saved_bytes(), run_command("log scan"))
    expect scanned.exit_code == 3

    // Damage is reported after malformed lines, and before any refusal.
    for tried in [Action.import, Action.apply] {
      expect_lines_named(tried.command(), "nonsense\n", 2, [1])
      expect tried.run() == scanned and run_command(tried.command(), "") == scanned
    }

    for plot in ["green-1", "green-4"] { expect run_command("log rename {plot} tee-1") == scanned }
    expect saved_bytes() == before
  })
}

test "a sheet works in either format and after a crash, and removes for good" with scenarios {
  with_either_format(() => {
    perhaps_crash()
    expect_lines_named("log apply -", "remove\tgreen-2\t2027-03-01\tspray\n", 1, [1])
    if each(false, true) {
      expect_counts("log import -", lines_of_greens([3]), "added 0, skipped 1")
    }

    expect_counts("log apply -", "remove\tgreen-4\t2027-03-01\tspray\n", "added 0, removed 1")
    expect_output("log scan", lines_of_greens(Conversion.remove.greens))

    overwrite(0, "damage")
    expect_salvaged(lines_of_greens(Conversion.remove.greens))
  })
}

test "what salvage printed starts a log that scans the same" with scenarios {
  with_lost_link(() => {
    salvaged = run_command("log salvage").stdout
    expect_counts("new import -", salvaged, "added 5, skipped 0")
    expect_output("new scan", salvaged)
  })
}

test "whatever fails, a sheet takes effect wholly or not at all" with scenarios {
  set_time_limit(120s)
  with_log(() => {
    perhaps_crash()
    tried = each_sheet()
    check_all_or_nothing(tried.command(), tried.input, reads: ["log scan"])
  })
}

test "whatever fails, a sheet or a rename exits truthfully, and can be run again" with scenarios {
  set_time_limit(120s)
  with_either_format(() => {
    (command, input, after) = each(
      (
        "log apply -",
        "remove\tgreen-4\t2027-03-01\tspray\nadd\t{aeration}",
        lines_of_greens(Conversion.remove.greens) + aeration,
      ),
      ("log rename green-4 green-2", "", lines_of_greens([1, 2, 3, 5, 6, 7, 8, 9, 10, 11])),
    )

    before = lines_of_greens(old_greens)
    first = simulate(() => run_command(command, input))
    left = run_command("log scan").stdout
    expect (left == before and first.exit_code != 0) or (left == after and first.exit_code != 3)
    if first.exit_code is 3 | 4 { expect first.stdout == "" and first.stderr != "" }

    // A late power cut may still undo a change that wasn't confirmed. But once a second run is
    // refused, the change has to stay.
    second = run_command(command, input).exit_code
    expect (second == 0 and first.exit_code != 0) or (second == 1 and left == after)
    power_loss()
    expect_output("log scan", after)
  })
}

test "whatever fails, an import leaves a whole new log or none" with scenarios {
  set_time_limit(120s)
  scenarios.run(main, autostart: false, () => {
    first = simulate(() => run_command("log import -", aeration + iron))
    left = run_command("log scan")
    if left.exit_code == 0 {
      expect left.stdout == iron + aeration and first.exit_code != 3
    } else {
      expect left.stderr.contains("no such file") and first.exit_code != 0
    }

    if first.exit_code != 0 {
      expect run_command("log import -", aeration + iron).exit_code == 0
    }

    power_loss()
    expect_output("log scan", iron + aeration)
  })
}

test "a skipped treatment stays, even if its add was cut off" with scenarios {
  set_time_limit(120s)
  with_log(() => {
    _ = simulate(() => Action.add.run())
    expect run_command("log import -", mowing).exit_code == 0
    power_loss()
    expect_output("log scan green-7", iron + mowing + fungicide)
  })
}

test "a full disk stops a sheet or a rename with 3" with scenarios {
  with_log(() => {
    before = saved_bytes()
    scenarios.main_host().edit_disk((edit disk) => disk.free_bytes = 100)
    outcome = each(Action.import, Action.apply, Action.rename).run()
    expect outcome.exit_code == 3 and outcome.stdout == ""
    expect saved_bytes() == before
  })
}

test "a sheet that's saved exits with 0, even if it can't print its counts" with scenarios {
  with_log(() => {
    write_file("sheet.txt", mowing)
    expect run_unread("log import sheet.txt").exit_code == 0
    expect_output("log scan green-7", iron + mowing + fungicide)
  })
}

test "an import that races to make the log loses nothing" with scenarios {
  set_time_limit(120s)
  scenarios.run(main, autostart: false, () => {
    check_concurrent(
      "log import -",
      each("log import -", "log add tee-1 2027-03-10 aerate deeply", Action.add.command()),
      reads: ["log scan"],
      first_input: aeration + iron,
      second_input: iron + mowing,
    )
  })
}

test "waiting for a sheet holds nobody up" with scenarios {
  with_log(() => {
    process = start_command("log import -")
    process.type_text(mowing)
    expect process.wait_for_exit(1s) is none
    expect_output(Action.add.command(), "added\n")
    process.close_input()
    expect process.wait_for_exit(1m) == 0 and process.stdout() == "added 0, skipped 1\n"
  })
}

test "a dry run gives the real run's answer, and changes nothing" with scenarios {
  scenarios.run(main, autostart: false, () => {
    match each(0..6) {
      0 => write_file(file, first_format_log)
      1 => write_file(file, crashed(second_format_log))
      2 => write_file(file, second_format_log[..500])
      3 => write_file("log/other.txt", "")
      4 => write_file("log", "")
      else => {}
    }

    tried = each_sheet()
    clash = "{iron}green-7\t2027-03-01\tfertilize\n"
    input = each("", tried.input, lines_of_greens([1, 2]), "add\t{iron}", clash)
    before = (read_file_bytes(file), run_command("log scan"))
    dry = run_command("{tried.command()} --dry-run", input)
    expect (read_file_bytes(file), run_command("log scan")) == before

    real = run_command(tried.command(), input)
    expect dry.exit_code == real.exit_code and (real.exit_code == 3 or dry.stderr == real.stderr)
    expect dry.stdout == if real.exit_code == 0 { "dry run: {real.stdout}" } else { "" }
  })
}

test "a mistyped plot is put right, and a nursery becomes a green" with scenarios {
  scenarios.run(main, autostart: false, () => {
    (sprayed, fed) = ("2027-03-15\tspray\tfungicide\n", "2027-03-01\tfertilize\tiron, 2 kg\n")
    (other, rye) = ("Green-70\t2027-03-01\tseed\t\n", "2027-02-01\tseed\trye\n")
    input = "Green-7\t{sprayed}Green-7\t{fed}{mowing}{other}nursery\t{rye}"
    expect_counts("log import -", input, "added 5, skipped 0")

    expect_output("log rename Green-7 green-7", "renamed 2 treatments\n")
    expect_output("log rename nursery 'green 19'", "renamed 1 treatment\n")
    expect_error("log rename Green-7 green-8", 1, "that plot has no treatments")
    expect_output("log scan Green-7", "")
    expect_output("log scan green-7", "{iron}{mowing}green-7\t{sprayed}")

    expect_output("log add nursery 2027-04-01 seed fescue", "added\n")
    fescue = "nursery\t2027-04-01\tseed\tfescue\n"
    expect_output("log scan", "{other}green 19\t{rye}{iron}{mowing}green-7\t{sprayed}{fescue}")
  })
}

test "a rename needs two good plots, and the help says so" with scenarios {
  with_log(() => {
    before = saved_bytes()
    for plots in ["", "green-7", "green-7 'green-8 '", "green-7 ''", "'a\tb' tee-1", "tee-1 a b"] {
      outcome = run_command("log rename {plots}")
      expect outcome.exit_code == 2 and outcome.stdout == "" and outcome.stderr != ""
    }

    expect saved_bytes() == before
    expect run_command("--help").stdout.contains("rename OLD NEW")
  })
}

test "a refused rename says why, and changes nothing" with scenarios {
  with_log(() => {
    input = (iron.replace("2 kg", "3 kg") + mowing + "green-7\t2027-03-15\tspray\tlate\n")
    expect_counts("log import -", input.replace("green", "Green"), "added 3, skipped 0")
    perhaps_crash()
    before = saved_bytes()

    stderr = "turf: both plots have 2027-03-01 fertilize, with different notes\n"
      + "turf: both plots have 2027-03-15 spray, with different notes\n"
    expect run_command("log rename Green-7 green-7") == CommandResult { exit_code: 1, stderr }
    expect_error("log rename green-7 green-7", 1, "that plot already has that name")
    expect_error("log rename green tee-1", 1, "that plot has no treatments")
    expect saved_bytes() == before
  })
}

test "a rename makes no log" with scenarios {
  scenarios.run(main, autostart: false, () => {
    if each(false, true) { write_file("log/other.txt", "") }
    missing = run_command("log scan")
    expect missing.exit_code == 3 and missing.stdout == ""
    expect run_command("log rename green-1 {each("green-1", "green-2")}") == missing
    expect run_command("log scan") == missing
  })
}

test "a rename works in either format and after a crash, and leaves no old name" with scenarios {
  with_either_format(() => {
    perhaps_crash()
    expect_error("log rename green-2 green-1", 1, "that plot has no treatments")
    expect_output("log rename green-4 green-2", "renamed 1 treatment\n")
    expect_output("log rename green-1 green-3", "renamed 1 treatment\n")
    left = lines_of_greens([2, 3, 5, 6, 7, 8, 9, 10, 11])
    expect_output("log scan", left)

    overwrite(0, "damage")
    expect_salvaged(left)
  })
}

// Changes names on the machine's disk, as `mv` and `ln` do.
fn move(from: Path, to: Path) { expect try_to_move(from, to) }

fn try_to_move(from: Path, to: Path) -> Bool {
  scenarios.main_host().edit_disk((edit disk) => {
    with Fs, Disk, FileInfo, FileControl = edit disk { Fs.rename(:path(from), :path(to)) is :done }
  })
}

fn make_symlink(target: Path, at: Path) {
  scenarios.main_host().edit_disk((edit disk) => {
    with Fs, Disk, FileInfo, FileControl = edit disk { file_details.make_symlink(target, at) }
  })
}

fn make_hard_link(from: Path, at: Path) {
  scenarios.main_host().edit_disk((edit disk) => {
    with Fs, Disk, FileInfo, FileControl = edit disk { file_details.make_hard_link(from, at) }
  })
}

const seeding = "tee-1\t2027-01-05\tseed\t\n"

// This is more than any command makes, even if it has to recover first.
const max_file_operations = 70

test "a log isn't overwritten if a link is pointed at it during a rename" with scenarios {
  scenarios.run(main, autostart: false, () => {
    expect_counts("2026 import -", mowing, "added 1, skipped 0")
    expect_counts("2027 import -", seeding, "added 1, skipped 0")
    make_symlink("2026", "course")
    make_symlink("2027", "next")
    operation = each(1..=max_file_operations)
    (renamed, moved) = sim.pause_at_file_operation(
      operation,
      1m,
      () => run_command("course rename green-7 green-19"),
      _ => move("next", "course"),
    )

    expect moved is none or operation < max_file_operations
    expect_output("2027 scan", seeding)
    plot = if renamed.exit_code == 0 { "green-19" } else { "green-7" }
    expect_output("2026 scan", mowing.replace("green-7", plot))
  })
}

// Returns the file that an import of these lines makes.
fn log_of(lines: Str) -> List<u8> {
  expect run_command("new import -", lines).exit_code == 0
  bytes = read_file_bytes("new/records.skip") else panic("there's no file")
  scenarios.remove_file("new/records.skip")
  bytes
}

fn lines_in(folder: Str) -> Text { run_command("{folder} salvage").stdout }

test "whenever a folder's name moves to another log, a command keeps to one" with scenarios {
  set_time_limit(120s)
  scenarios.run(main, autostart: false, () => {
    (tried, is_link) = (each(Action.all), each(false, true))
    whole = log_of(mowing + fungicide)
    first = each(copy whole, crashed(whole), [0] + whole[1..])
    second = log_of(iron + fungicide + seeding)

    // An outcome is the exit code, the output, and then what each log has.
    write_file("a/records.skip", first)
    write_file("b/records.skip", second)
    (in_first, in_second) = (lines_in("a"), lines_in("b"))
    (on_first, on_second) = (tried.run("a"), tried.run("b"))
    allowed = [
      (on_first.exit_code, on_first.stdout, lines_in("a"), in_second),
      (on_second.exit_code, on_second.stdout, in_first, lines_in("b")),
      (3, "", in_first, in_second),
    ]

    for operation in 1..=max_file_operations {
      top = "{operation}"
      write_file("{top}/{if is_link { "old" } else { "course" }}/records.skip", first)
      write_file("{top}/{if is_link { "new" } else { "next" }}/records.skip", second)
      if is_link {
        make_symlink("old", "./{top}/course")
        make_symlink("new", "./{top}/next")
      }

      (outcome, moved) = sim.pause_at_file_operation(
        operation,
        1m,
        () => tried.run("{top}/course"),
        _ => {
          if not is_link { move("./{top}/course", "./{top}/old") }
          move("./{top}/next", "./{top}/course")
        },
      )

      if moved is none { return }
      (left, right) = (lines_in("{top}/old"), lines_in("{top}/course"))
      expect allowed.has((outcome.exit_code, outcome.stdout, left, right))
    }

    panic("the command has more file operations than were tried")
  })
}

test "a file that's moved into the log's place during a command isn't overwritten" with scenarios {
  scenarios.run(main, autostart: false, () => {
    tried = each(Action.add_beside, Action.import, Action.rename, Action.recover)
    (first, backup) = (crashed(log_of(mowing)), log_of(seeding))
    var overwritten_at = List<Int>()
    for operation in 1..=max_file_operations {
      write_file(file, first)
      write_file("backup", backup)
      (outcome, moved) =
        sim.pause_at_file_operation(operation, 1m, () => tried.run(), _ => move("backup", file))

      if moved is none { break }
      if outcome.exit_code != 0 { expect saved_bytes() == backup }

      // An add that's already writing in place finds that it can't sync the file that has gone.
      if outcome.exit_code == 4 {
        expect tried is :add_beside and outcome.stderr.contains("no such file")
      }

      if not lines_in("log").contains(seeding) { overwritten_at.push(operation) }
    }

    // No check can cover the library's commit, which takes five quick operations up to its rename.
    expect overwritten_at.size <= 5
  })
}

test "adds through two folders that share a file aren't lost" with scenarios {
  scenarios.run(main, autostart: false, () => {
    expect_counts("course/2027 import -", mowing, "added 1, skipped 0")
    if each(false, true) {
      make_symlink("2027/records.skip", "course/records.skip")
    } else {
      make_hard_link("course/2027/records.skip", "course/records.skip")
    }

    (first, second) = sim.pause_at_file_operation(
      each(1..=max_file_operations),
      1m,
      () => run_command("course add tee-1 2027-01-05 seed"),
      _ => run_command("course/2027 add tee-1 2027-03-10 aerate"),
    )

    var logged: Text = mowing
    if first.exit_code == 0 { logged += seeding }
    if second?.exit_code == 0 { logged += aeration }
    expect_output("course/2027 scan", logged)
  })
}

type FileOperation = Int where 1 <= it <= 40

// Returns what these commands give and leave, run in turn on a log with this file.
fn run_in_turn(bytes: [u8], commands: [(Action, CommandResult)]) -> Text? {
  write_file("alone/records.skip", bytes)
  for (tried, outcome) in commands {
    if outcome.exit_code != 3 and tried.run("alone") != outcome { return none }
  }

  lines_in("alone")
}

test "commands through two names of one file take turns, or are refused and change nothing" (
  first: Action,
  second: Action,
  operation: FileOperation,
) with scenarios {
  scenarios.run(main, autostart: false, () => {
    whole = log_of(iron + fungicide)
    bytes = each(copy whole, crashed(whole))
    write_file("course/2027/records.skip", bytes)
    is_hard = each(false, true)
    if is_hard {
      make_hard_link("course/2027/records.skip", "course/records.skip")
    } else {
      make_symlink("2027/records.skip", "course/records.skip")
    }

    (outcome, meanwhile) = sim.pause_at_file_operation(
      operation,
      1m,
      () => first.run("course/2027"),
      _ => second.run("course"),
    )

    commands = [(first, outcome), (second, meanwhile else second.run("course"))]
    left = run_command("course/2027 scan").stdout
    expect run_in_turn(bytes, commands) == left or run_in_turn(bytes, commands.reversed()) == left
    if is_hard { expect_output("course scan", left) }
  })
}

test "a file that's moved to another folder during a change is still locked" with scenarios {
  scenarios.run(main, autostart: false, () => {
    write_file(file, log_of(iron + fungicide))
    write_file("other/notes.txt", "")
    (removed, added) = sim.pause_at_file_operation(
      each(1..=max_file_operations),
      1m,
      () => Action.remove.run(),
      _ => {
        move(file, "other/records.skip")
        run_command("other add tee-1 2027-03-10 aerate")
      },
    )

    if added is none { return }
    expect added?.exit_code == 0 and removed.exit_code is 0 | 3
    expect_output(
      "other scan",
      iron + (if removed.exit_code == 0 { "" } else { fungicide }) + aeration,
    )
  })
}

test "a hard-linked log can be read, and changed again once it has one name" with scenarios {
  with_log(() => {
    make_hard_link(file, "copy.skip")
    (before, tried) = (saved_bytes(), each(Action.all))
    outcome = tried.run()
    if tried is :scan | :salvage {
      expect outcome.exit_code == 0 and outcome.stdout.starts_with(iron + fungicide)
    } else {
      expect outcome.exit_code == 3
        and outcome.stdout == ""
        and outcome.stderr.contains("hard link")
    }

    expect saved_bytes() == before
    write_file("empty", "")
    move("empty", "copy.skip")
    expect tried.run().exit_code == 0
  })
}

test "a linked folder works, and a linked file is refused" with scenarios {
  with_log(() => {
    (before, tried) = (saved_bytes(), each(Action.all))
    make_symlink("log/records.skip", "records.skip")
    refused = tried.run(".")
    expect refused.exit_code == 3 and refused.stdout == "" and refused.stderr.contains("link")
    expect saved_bytes() == before

    make_symlink("log", "course")
    expect tried.run("course").exit_code == 0
  })
}

test "a rename merges a treatment that both plots have, unless its notes differ" with scenarios {
  scenarios.run(main, autostart: false, () => {
    (sprayed, other) = ("green-7\t2027-03-01\tspray\tfungicide\n", "green 7\t2027-03-01\tspray\t\n")
    input = (sprayed + mowing).replace("green", "Green") + sprayed + "green 7\t2027-03-01\tspray\n"
    expect_counts("log import -", input, "added 4, skipped 0")
    clash = "both plots have 2027-03-01 spray, with different notes"
    expect_error("log rename 'green 7' green-7", 1, clash)
    expect_error("log rename green-7 green-7", 1, "that plot already has that name")
    expect_output("log rename Green-7 green-7", "renamed 2 treatments\n")
    expect_output("log scan", other + sprayed + mowing)
  })
}

test "a log that's inside another's folder is a log of its own" with scenarios {
  with_log(() => {
    expect_output("log/2027 add tee-1 2027-01-05 seed", "added\n")
    expect_output("log rename tee-1 tee-2", "renamed 1 treatment\n")
    expect_output("log/ recover", "recovered 3 treatments\n")
    expect_output("log scan", iron + fungicide + aeration.replace("tee-1", "tee-2"))
    expect_output("log/2027 scan", seeding)
  })
}

// Runs a test's commands on a log in which 18 greens were each sprayed on 19 days.
fn with_sprayings(scene: fn(Text)) {
  scenarios.run(main, autostart: false, () => {
    var lines = List<Text>()
    for green in 1..=18 {
      for day in 10..=28 { lines.push("green-{green}\t2027-03-{day}\tspray\t\n") }
    }

    expect_counts("log import -", lines.join(""), "added 342, skipped 0")
    scene(lines.sorted().join(""))
  })
}

test "adds that a stale first block hides are reported, salvaged and never erased" with scenarios {
  with_sprayings(sprayings => {
    earlier = saved_bytes()
    var mowings = ""
    for day in 1..=5 {
      expect_output("log add green-1 2027-04-0{day} mow", "added\n")
      mowings.add("green-1\t2027-04-0{day}\tmow\t\n")
    }

    overwrite(0, earlier[..4096])
    for command in [
      "scan",
      "recover",
      "import -",
      "apply - --dry-run",
      "rename green-2 green-19",
      "add tee-1 2027-03-01 seed",
      "remove green-9 2027-03-10 spray",
    ] {
      expect_damage_report("log {command}")
    }

    next = "green-10\t2027-03-10"
    expect_salvaged(sprayings.replace(next, mowings + next))
  })
}

// Removes two sprayings, and then puts back the block that has them and an upper link to the first.
// The scene gets the lines that are left.
fn with_stale_upper_link(scene: fn(Text)) {
  with_sprayings(sprayings => {
    expect_output("log add green-2 2027-03-10 water", "added\n")
    earlier = saved_bytes()
    for day in 11..=12 {
      expect_output("log remove green-2 2027-03-{day} spray", "removed\n")
    }

    overwrite(3 * 4096, earlier[3 * 4096..][..4096])

    removed = "green-2\t2027-03-11\tspray\t\ngreen-2\t2027-03-12\tspray\t\n"
    scene(sprayings.replace(removed, "green-2\t2027-03-10\twater\t\n"))
  })
}

test "an upper link to a removed treatment is reported, and recovery mends it" with scenarios {
  with_stale_upper_link(left => {
    for command in ["scan", "import -", "apply - --dry-run", "rename green-3 green-19"] {
      expect_damage_report("log {command}")
    }

    expect_salvaged(left)
    expect_output("log recover", "recovered 341 treatments\n")
    expect_output("log scan", left)
    expect_error("log find green-2 2027-03-12 spray", 1, "no such treatment is logged")
    expect_output(
      "log scan green-2 --from 2027-03-12 --to 2027-03-13",
      "green-2\t2027-03-13\tspray\t\n",
    )
  })
}

test "an upper link to a removed treatment doesn't lead a change off the chain" with scenarios {
  with_stale_upper_link(left => {
    if each(false, true) {
      expect_error("log remove green-2 2027-03-12 spray", 1, "no such treatment is logged")
    }

    expect_output("log add green-2 2027-03-12 mow", "added\n")
    (mowed, next) = ("green-2\t2027-03-12\tmow\t\n", "green-2\t2027-03-13")
    expect_output("log scan green-2 --from 2027-03-12 --to 2027-03-12", mowed)
    expect_output("log scan", left.replace(next, mowed + next))
  })
}

test "an add recovers if a stale upper link leads its search to a dead end" with scenarios {
  with_sprayings(_ => {
    expect_output("log add green-9 2027-03-21 water", "added\n")
    earlier = saved_bytes()
    for day in 22..=23 {
      expect_output("log remove green-9 2027-03-{day} spray", "removed\n")
    }

    // The 22nd is in this block, and leads to the 23rd, whose mark is in the next.
    overwrite(5 * 4096, earlier[5 * 4096..][..4096])
    expect_output("log add green-9 2027-03-23 mow", "added\n")
    expect run_command("log scan").stdout.lines().size == 342
  })
}

test "a log that two crashes left under an older build is whole" with scenarios {
  with_saved_log(twice_crashed_log, () => {
    if each(false, true) { write_file(file, twice_crashed_log[..node_of_green(3) + 20]) }
    expect_output("log scan", lines_of_greens([1, 2]))
    expect_output("log recover", "recovered 2 treatments\n")
    expect_output("log scan", lines_of_greens([1, 2]))
  })
}

test "a rename whose folder is removed before it can save exits with 3" with scenarios {
  scenarios.run(main, autostart: false, () => {
    write_file(file, log_of(mowing))
    write_file("other/notes.txt", "")
    (outcome, was_removed) = sim.pause_at_file_operation(
      each(1..=max_file_operations),
      1m,
      () => Action.rename.run(),
      _ => {
        move(file, "records.skip")
        try_to_move("other", "log")  // This only works until the new file is begun.
      },
    )

    if was_removed == true and lines_in(".") == mowing { expect outcome.exit_code == 3 }
  })
}
