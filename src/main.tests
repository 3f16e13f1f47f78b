// Runs the real main on a simulated machine, for the tests in end_to_end/, which has a file for
// each subject.
import server/scenarios { CommandResult, run_command, write_file }

pub const demo: Str = embed "../demo/applications.csv"

pub fn with_files(files: [(Str, [u8])], scene: fn()) {
  scenarios.run(main, autostart: false, files: files, scene)
}

pub fn with_tool(scene: fn()) { with_files([("demo", demo)], scene) }

pub fn run_since(earlier: Str, links: Str, options: Str) -> CommandResult {
  write_file("last.csv", earlier)
  run_command("--since last.csv {options}", input: links)
}

// A refusal prints its one line, and nothing else.
pub fn refusal(exit_code: u8, message: Str) -> CommandResult {
  CommandResult { exit_code, stderr: "job-families: {message}\n" }
}

pub const too_many_applicants = refusal(1, "the shared applicants add up to more than 2^62 - 1")

pub fn header_notice(line: Int) -> Text {
  "job-families: line {line} was skipped as a header (see --header)\n"
}

pub fn multiline_notice(line: Int, count: Int) -> Text {
  "job-families: line {line} starts a row that spans lines ({count} in all; check the quotes)\n"
}

// In valid CSV, a row goes on for as long as it has an odd number of quotes.
pub fn multiline_notice_for(links: Str) -> Text {
  var starts = List<Int>(), is_open = false
  for index, line in links.lines() {
    if line.count("\"") % 2 == 0 { continue }
    is_open = not is_open
    if is_open { starts.push(index + 1) }
  }

  if starts.first() is some(line) { multiline_notice(line, starts.size) } else { "" }
}
