// The command line, the exit codes and the examples. What a report says is tested in cases/.
import server/scenarios { CommandResult, run_command, start_command, write_file }
import ./cases/command { one_step, with_tool }

const export: [u8] = embed "../examples/export.flow"
const import_in_japanese: [u8] = embed "../examples/yunyu.flow"
const three_endings: [u8] = embed "../examples/endings.flow"
const three_endings_report: [u8] = embed "../examples/endings.out"
const faulty: [u8] = embed "../examples/faulty.flow"
const faulty_report: [u8] = embed "../examples/faulty.out"
const readme: [u8] = embed "../README.md"

test "reads a file or standard input" with scenarios {
  stdout = """
    The workflow has 2 documents and 1 step.

    Every step conserves:
      order + closed file = 1

    Simplified it to 1 step, and explored 2 states.

    SOUND: closing always stays possible, and leaves nothing behind.

    """
  expected = CommandResult { stdout }
  with_tool(() => {
    expect run_command("in") == expected
    expect run_command("", input: one_step) == expected
    expect run_command("-", input: one_step) == expected
  })
}

test "the exit code gives the verdict" with scenarios {
  with_tool(() => {
    expect run_command("", input: "start: a\nend: z").exit_code == 1
    expect run_command("in --max-states 2").exit_code == 0
    expect run_command("in --max-states 0").exit_code == 2

    stopped = run_command("in --max-states 1")
    expect stopped.exit_code == 3 and stopped.stdout.contains("\nUNDECIDED: ")
  })
}

test "a report that nobody receives isn't a verdict" with scenarios {
  with_tool(() => {
    process = start_command("in")
    process.close_output()
    expect process.wait_for_exit(1m) == 2
  })
}

test "a search that stops early says so" with scenarios {
  with_tool(() => {
    run = run_command("--max-states 1", input: "start: a\nend: z\ncopy: a -> a + b")
    expect run.exit_code == 1 and run.stdout.contains("\nThe search stopped early")
  })
}

test "the examples" with scenarios {
  with_tool(() => {
    write_file("export", export)
    write_file("import", import_in_japanese)
    write_file("faulty", faulty)
    expect run_command("export").exit_code == 0 and run_command("import").exit_code == 0

    run = run_command("faulty")
    expect run.exit_code == 1 and run.stdout.bytes == faulty_report

    write_file("endings", three_endings)
    ended = run_command("endings")
    expect ended.exit_code == 0 and ended.stdout.bytes == three_endings_report
  })
}

test "README.md shows the whole of the first example and its report" {
  unindented = readme.replace("\n    ", "\n")
  expect unindented.contains(faulty) and unindented.contains(faulty_report)
}
