// These tests run the real main on a simulated machine.
import server/scenarios { CommandResult, run_command, start_command, write_file }

const one_step = "start: order\nend: closed file\nship: order -> closed file\n"

fn with_tool(scene: fn()) {
  scenarios.run(main, autostart: false, files: [("in", one_step)], scene)
}

fn refusal(message: Str) -> CommandResult {
  CommandResult { exit_code: 2, stderr: "paperwork: {message}\n" }
}

test "reads a file or standard input" with scenarios {
  stdout = """
    The workflow has 2 documents and 1 step.

    Every step conserves:
      order + closed file = 1

    """
  expected = CommandResult { stdout }
  with_tool(() => {
    expect run_command("in") == expected
    expect run_command("", input: one_step) == expected
    expect run_command("-", input: one_step) == expected
  })
}

test "input that can't be used ends with 2" with scenarios {
  with_tool(() => {
    expect run_command("x") == refusal("\"x\": no such file or folder")
    expect run_command("", input: "start: a") == refusal("there's no \"end:\" line")
    expect run_command("", input: "start: a\nend: 0 x b")
      == refusal("line 2: a count has to be from 1 to 9,223,372,036,854,775,807")

    shift_jis: List<u8> = [0x8a, 0x4a, 0x8e, 0x6e]
    write_file("old", shift_jis)
    expect run_command("old") == refusal("the workflow has to be saved as UTF-8")
    expect run_command("--help").stdout.contains("usage")
  })
}

test "a report that nobody receives isn't a verdict" with scenarios {
  with_tool(() => {
    process = start_command("in")
    process.close_output()
    expect process.wait_for_exit(1m) == 2
  })
}
