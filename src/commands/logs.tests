// The logs and commands that these tests share, and ways to harm a log.
import server/scenarios { CommandResult, read_file_bytes, run_command, write_file }
import ../helpers { file, first_format_log, second_format_log }
import ../link
import ../main { with_machine }
import ../node
import ./expectations { expect_output }

pub const iron = "green-7\t2027-03-01\tfertilize\tiron, 2 kg\n"
pub const fungicide = "green-7\t2027-03-15\tspray\t\n"
pub const aeration = "tee-1\t2027-03-10\taerate\t\n"
pub const mowing = "green-7\t2027-03-08\tmow\t\n"
pub const seeding = "tee-1\t2027-01-05\tseed\t\n"
pub const correction = "remove\tgreen-7\t2027-03-15\tspray\nadd\tgreen-7\t2027-03-16\tspray\n"

// Runs a test's commands on a log that has the iron, the fungicide and the aeration.
pub fn with_log(scene: fn()) {
  with_machine(() => {
    expect_output("log add tee-1 2027-03-10 aerate", "added\n")
    expect_output("log add green-7 2027-03-15 spray", "added\n")
    expect_output("log add green-7 2027-03-01 fertilize 'iron, 2 kg'", "added\n")
    scene()
  })
}

// Commands of every kind, less their folder. Each works on the log that `with_log` makes.
pub table Action | arguments: Str                        | input: Text {
  add            | "add green-7 2027-03-08 mow"          | ""
  add_beside     | "add green-7 2027-03-09 mow"          | ""
  remove         | "remove green-7 2027-03-15 spray"     | ""
  remove_first   | "remove green-7 2027-03-01 fertilize" | ""
  import         | "import -"                            | mowing + iron + "tee-2\t2027-03-08\tmow\n"
  apply          | "apply -"                             | correction
  dry_run        | "import - --dry-run"                  | mowing
  rename         | "rename green-7 tee-1"                | ""
  recover        | "recover"                             | ""
  scan           | "scan green-7"                        | ""
  salvage        | "salvage"                             | ""
}

pub fn Action.command(self, folder: Str = "log") -> Text { "{folder} {@arguments}" }

pub fn Action.run(self, folder: Str = "log") -> CommandResult {
  run_command(@command(folder), @input)
}

pub fn each_sheet() -> Action { each(Action.import, Action.apply) }

pub fn add_green(number: Int) {
  expect_output("log add green-{number} 2027-03-01 spray", "added\n")
}

pub fn lines_of_greens(numbers: [Int]) -> Text {
  numbers.map(number => "green-{number}\t2027-03-01\tspray\t\n").sorted().join("")
}

// Runs a test's commands on a log to which this many greens were added in turn.
pub fn with_greens(count: Int, scene: fn()) {
  with_machine(() => {
    for number in 1..=count { add_green(number) }
    scene()
  })
}

// Puts back the bytes that green-3's link had before green-4 was added, in a log of five greens.
pub fn with_lost_link(scene: fn()) {
  with_greens(3, () => {
    earlier = link_of_green(3)
    for number in 4..=5 { add_green(number) }
    overwrite(node_of_green(3), earlier)
    scene()
  })
}

// These are in both of the saved logs.
pub const old_greens: List<Int> = [1, 3, 4, 5, 6, 7, 8, 9, 10, 11]

pub fn with_saved_log(bytes: [u8], scene: fn()) {
  with_machine(() => {
    write_file(file, bytes)
    scene()
  })
}

pub fn with_either_format(scene: fn()) {
  with_saved_log(each(first_format_log, second_format_log), scene)
}

pub table Conversion | arguments: Str                        | greens: List<Int> {
  add                | "log add green-2 2027-03-01 spray"    | [1, 2, 3, 4, 5, 6, 7, 8, 9, 10, 11]
  remove             | "log remove green-4 2027-03-01 spray" | [1, 3, 5, 6, 7, 8, 9, 10, 11]
  recover            | "log recover"                         | old_greens
}

pub fn saved_bytes() -> List<u8> { read_file_bytes(file) else panic("there's no file") }

// Returns where a green's node starts, which is where its bottom link is.
pub fn node_of_green(number: Int) -> Int {
  (saved_bytes().find_bytes("green-{number}\t") else panic("there's no key")) - node.fixed_size
}

pub fn link_of_green(number: Int) -> List<u8> {
  copy saved_bytes()[node_of_green(number)..][..link.size]
}

pub fn overwrite(at: Int, bytes: [u8]) {
  var contents = saved_bytes()
  contents[at..][..bytes.size].copy_from(bytes)
  write_file(file, contents)
}

// Returns the file with the start of a node at its end, as a kill in the middle of an add leaves
// it.
pub fn crashed(bytes: [u8]) -> List<u8> { bytes + List.filled(20, u8(7)) }

// Has the test run twice, the second time as if an add had just crashed.
pub fn perhaps_crash() {
  if each(false, true) { write_file(file, crashed(saved_bytes())) }
}
