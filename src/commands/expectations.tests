// Helpers that run a command and check what it gives.
import server/scenarios { CommandResult, read_file_bytes, run_command, start_command }
import ../helpers { file }
import ./logs { saved_bytes }

pub fn expect_output(arguments: Str, stdout: Str) {
  expect run_command(arguments) == CommandResult { stdout }
}

pub fn expect_error(arguments: Str, exit_code: Int, message: Str) {
  expect run_command(arguments) == CommandResult { exit_code, stderr: "turf: {message}\n" }
}

pub fn expect_counts(arguments: Str, input: Str, counts: Str) {
  expect run_command(arguments, input) == CommandResult { stdout: "{counts}\n" }
}

// Expects standard error to name just these lines, and the file to be left as it was.
pub fn expect_lines_named(arguments: Str, input: Str, exit_code: Int, numbers: [Int]) {
  before = read_file_bytes(file)
  outcome = run_command(arguments, input)
  expect outcome.exit_code == exit_code and outcome.stdout == ""
  expect outcome.stderr.lines().size == numbers.size
  for index, line in outcome.stderr.lines() {
    expect line.starts_with("turf: line {numbers[index]}: ")
  }

  expect read_file_bytes(file) == before
}

pub fn expect_damage_report(arguments: Str) {
  before = saved_bytes()
  outcome = run_command(arguments)
  expect outcome.exit_code == 3 and outcome.stdout == "" and outcome.stderr.contains("damaged")
  expect saved_bytes() == before
}

pub fn expect_salvaged(stdout: Str) {
  before = saved_bytes()
  stderr = "turf: the log is damaged, so treatments may be missing\n"
  expect run_command("log salvage") == CommandResult { exit_code: 3, stdout, stderr }
  expect saved_bytes() == before
}

// Runs a command whose output is a pipe that nobody reads any more.
pub fn run_unread(arguments: Str) -> CommandResult {
  process = start_command(arguments)
  process.close_output()
  exit_code = process.wait_for_exit(1m) else panic("the command didn't end")
  CommandResult { exit_code, stdout: process.stdout(), stderr: process.stderr() }
}
