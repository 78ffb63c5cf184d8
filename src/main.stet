// paperwork [FILE]
//
// Checks the workflow in the named file, or on standard input if there's none.
import cli
import io
import system
import ./checker
import ./conservation
import ./report
import ./workflow

// Checks that a shipment's paperwork can always be finished, with nothing left behind.
data Options {
  file: cli.FileOrDash?,    // the workflow (default: standard input)
  max_states: StateLimit?,  // stop searching after N states (default: no limit)
}

type StateLimit = Int where it >= 1, "has to be at least 1"

Options is cli.Cli { file as "FILE", max_states as "--max-states N" }

// Prints the message on standard error, and returns the exit code for a run that has no verdict.
fn give_up(message: Str) -> u8 { io.report(2, "paperwork: {system.unquoted_line(message)}") }

pub fn main() -> u8 {
  options = cli.read<Options>("paperwork") catch e { return cli.report(e) }
  bytes = io.reader_or_stdin(options.file?.path()).read_all() catch e { return give_up("{e}") }
  text = bytes.utf8() else return give_up("the workflow has to be saved as UTF-8")
  flow = workflow.parse(text) catch e {
    where_at = if e.line is some(line) { "line {line}: " } else { "" }
    return give_up("{where_at}{e.mistake.message}")
  }

  has_named_ends = not flow.end_names.is_empty()
  findings = checker.examine(flow.net, options.max_states, has_named_ends: has_named_ends) catch _ {
    return give_up("a shipment can hold more copies of a document than can be counted")
  }

  equations = conservation.equations(flow.net, flow.documents.size)
  sections =
    [report.overview(flow), report.conserved(flow, equations)] + report.outcome(flow, findings)
  io.write_stdout(sections.join("\n")) catch e { return give_up("the report was lost: {e}") }
  findings.verdict.exit_code
}
