// The tests in this folder run the real main, and each file has those on one subject. These are
// their helpers. The machine is simulated, and its date is 2027-03-01.
import server/scenarios { CommandResult, run_command }
import ../main

pub const miller: Str = embed "../../examples/miller.txt"
pub const meadow: Str = embed "../../examples/gaps.txt"

// Runs a scene on a machine that has the tool, and the examples as the files miller and meadow.
pub fn with_tool(scene: fn()) {
  files: List<(Str, [u8])> = [("miller", miller), ("meadow", meadow)]
  scenarios.run(main.main, autostart: false, files: files, scene)
}

// Runs the tool once, with the drawing on its standard input.
pub fn run_on(drawing: Str, arguments: Str = "") -> CommandResult {
  var ran = CommandResult {}
  with_tool(() => { ran = run_command(arguments, input: drawing) })
  ran
}

pub fn run_with(arguments: Str) -> CommandResult { run_on("", arguments) }

pub fn without_gaps(report: Str) -> CommandResult { CommandResult { stdout: report } }

pub fn with_gaps(report: Str) -> CommandResult { CommandResult { exit_code: 1, stdout: report } }

pub fn refused(message: Str) -> CommandResult {
  CommandResult { exit_code: 2, stderr: "title-chart: {message}\n" }
}

// Expects no report, and a message that has the words.
pub fn expect_refusal(ran: CommandResult, words: Str) {
  expect ran.exit_code == 2 and ran.stdout == "" and ran.stderr.contains(words)
}
