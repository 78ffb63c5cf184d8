// These tests run the real main on a simulated machine.
import server/scenarios { CommandResult, run_command, start_command, write_file }
import ./cases/command { expect_report, one_step, with_tool }
import ./clerk
import ./helpers {
  Papers, SmallEnds, SmallSteps, bag_of, document_count, forked_net, grown_net, net_of,
  with_more_ends,
}
import ./model { Model }
import ./net { Net, Step }
import ./typist { typed }

const export: [u8] = embed "../examples/export.flow"
const import_in_japanese: [u8] = embed "../examples/yunyu.flow"
const three_endings: [u8] = embed "../examples/endings.flow"
const three_endings_report: [u8] = embed "../examples/endings.out"
const faulty: [u8] = embed "../examples/faulty.flow"
const faulty_report: [u8] = embed "../examples/faulty.out"

test "reads a file or standard input" with scenarios {
  stdout = """
    The workflow has 2 documents and 1 step.

    Every step conserves:
      order + closed file = 1

    Simplified it to 1 step, and explored 2 states.

    SOUND: closing always stays possible, and leaves nothing behind.

    """
  expected = CommandResult { stdout }
  with_tool(() => {
    expect run_command("in") == expected
    expect run_command("", input: one_step) == expected
    expect run_command("-", input: one_step) == expected
  })
}

test "the exit code gives the verdict" with scenarios {
  with_tool(() => {
    expect run_command("", input: "start: a\nend: z").exit_code == 1
    expect run_command("in --max-states 2").exit_code == 0
    expect run_command("in --max-states 0").exit_code == 2

    stopped = run_command("in --max-states 1")
    expect stopped.exit_code == 3 and stopped.stdout.contains("\nUNDECIDED: ")
  })
}

test "a report that nobody receives isn't a verdict" with scenarios {
  with_tool(() => {
    process = start_command("in")
    process.close_output()
    expect process.wait_for_exit(1m) == 2
  })
}

test "a search that stops early says so" with scenarios {
  with_tool(() => {
    run = run_command("--max-states 1", input: "start: a\nend: z\ncopy: a -> a + b")
    expect run.exit_code == 1 and run.stdout.contains("\nThe search stopped early")
  })
}

test "a loop that creates papers is shown even if it joins a shorter one" with scenarios {
  input = """
    start: draft
    end: file
    accept: draft -> file
    reject: draft -> notice + copy
    amend: notice -> draft
    waive: notice -> file
    query: draft -> question + copy
    answer: question -> file
    escalate: question -> notice
    """
  stdout = """
    The workflow has 5 documents and 7 steps.

    Every step conserves:
      draft + file + notice + question = 1

    Simplified it to 7 steps, and explored 9 states.

    LEFT BEHIND: a shipment can close while it still holds copy.
      After:   reject, waive

    ENDLESS PAPERS: each round of a loop creates another copy.
      After:   (the start)
      Repeat:  reject, amend

    ENDLESS PAPERS: each round of a loop creates another copy.
      After:   (the start)
      Repeat:  query, escalate, amend

    NOT SOUND: this paperwork doesn't always finish cleanly.

    """
  expect_report(input, 1, stdout)
}

test "the examples" with scenarios {
  with_tool(() => {
    write_file("export", export)
    write_file("import", import_in_japanese)
    write_file("faulty", faulty)
    expect run_command("export").exit_code == 0 and run_command("import").exit_code == 0

    run = run_command("faulty")
    expect run.exit_code == 1 and run.stdout.bytes == faulty_report

    write_file("endings", three_endings)
    ended = run_command("endings")
    expect ended.exit_code == 0 and ended.stdout.bytes == three_endings_report
  })
}

// Types a net into the tool, and has a clerk try all that its report says. Returns the report.
fn tried_by_clerk(net: Net, width: Size, seed: u64) -> Text {
  run = run_command("", input: typed(net, seed))
  expect run.stderr == ""
  clerk.expect_true(run.stdout, run.exit_code, Model(net, width))
  run.stdout
}

test "the report on an arbitrary workflow is true" (
  steps: SmallSteps,
  start: Papers,
  end: Papers,
  seed: u64,
) with scenarios {
  net = Net {
    ..net_of(steps),
    start: bag_of([0]).plus(bag_of(start.map(paper => Int(paper)))),
    ends: [bag_of([1]).plus(bag_of(end.map(paper => Int(paper))))],
  }

  with_tool(() => { _ = tried_by_clerk(net, document_count, seed) })
}

test "the report on a nearly sound workflow is true" with scenarios {
  set_time_limit(120s)
  with_tool(() => {
    var reports = List<Text>()
    for seed in 0..3000 {
      (net, width) = grown_net(u64(seed))
      reports.push(tried_by_clerk(net, width, u64(seed)))
    }

    // Each kind of line has been tried several times.
    for words in [
      "\nSOUND",
      "INCOMPLETE",
      "STUCK",
      "instead of",
      "later step without",
      "Waiting:",
      "Futile:",
      " times)",
      "LEFT BEHIND",
      "ENDLESS PAPERS",
      "Warning:",
      "since no step gives",
      "Blocks:",
      "don't satisfy",
    ] {
      expect reports.count(report => report.contains(words)) >= 5
    }
  })
}

test "the report is true if closing needs a paper that's lost, and others that come and go" (
  steps: SmallSteps,
  others: Papers,
  seed: u64,
) with scenarios {
  (form, cover, file) = (document_count, document_count + 1, document_count + 2)
  lose = Step { needs: bag_of([form]), gives: bag_of([]) }
  close = Step {
    needs: bag_of(others.map(paper => Int(paper)) + [form, cover]),
    gives: bag_of([file]),
  }

  net = Net {
    start: bag_of([0, 1, form, cover]),
    ends: [bag_of([file])],
    steps: net_of(steps).steps + [lose, close],
  }

  with_tool(() => { _ = tried_by_clerk(net, file + 1, seed) })
}

test "the report on an arbitrary workflow with several endings is true" (
  steps: SmallSteps,
  ends: SmallEnds,
  seed: u64,
) with scenarios {
  with_tool(() => {
    _ = tried_by_clerk(with_more_ends(net_of(steps), ends), document_count, seed)
  })
}

test "the report on a nearly sound workflow with several endings is true" with scenarios {
  set_time_limit(120s)
  with_tool(() => {
    var reports = List<Text>()
    for seed in 0..1000 {
      (net, width) = forked_net(u64(seed))
      reports.push(tried_by_clerk(net, width, u64(seed)))
    }

    for words in [
      "\nSOUND",
      "STUCK",
      "Waiting:",
      "LEFT BEHIND",
      "ENDLESS PAPERS",
      "doesn't satisfy",
      "ENDING",
      "Lost by:",
      "can reach the ending",
    ] {
      expect reports.count(report => report.contains(words)) >= 5
    }
  })
}
