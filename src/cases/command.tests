// The tests in this folder type a workflow into the real main, on a simulated machine, and look at
// what it prints. Each file has the cases for one subject, and this one has what they share.
import server/scenarios { CommandResult, run_command }
import ../main

// A sound workflow, which the machine has in the file "in".
pub const one_step = "start: order\nend: closed file\nship: order -> closed file\n"

pub fn with_tool(scene: fn()) {
  scenarios.run(main.main, autostart: false, files: [("in", one_step)], scene)
}

// Checks the workflow on standard input, and expects this exit code and this whole report.
pub fn expect_report(input: Str, exit_code: Int, stdout: Str, options: Str = "") {
  with_tool(() => {
    expect run_command(options, input: input) == CommandResult { exit_code, stdout }
  })
}
