// These tests run the real main on a simulated machine.
import server/scenarios { CommandResult, run_command, start_command, write_file }
import ./cases/command { expect_report, one_step, with_tool }
import ./clerk
import ./helpers {
  Papers, SmallEnds, SmallSteps, bag_of, document_count, forked_net, grown_net, net_of,
  with_more_ends,
}
import ./model { Model }
import ./net { Net, Step }
import ./typist { typed }

const export: [u8] = embed "../examples/export.flow"
const import_in_japanese: [u8] = embed "../examples/yunyu.flow"
const three_endings: [u8] = embed "../examples/endings.flow"
const three_endings_report: [u8] = embed "../examples/endings.out"
const faulty: [u8] = embed "../examples/faulty.flow"
const faulty_report: [u8] = embed "../examples/faulty.out"

test "reads a file or standard input" with scenarios {
  stdout = """
    The workflow has 2 documents and 1 step.

    Every step conserves:
      order + closed file = 1

    Simplified it to 1 step, and explored 2 states.

    SOUND: closing always stays possible, and leaves nothing behind.

    """
  expected = CommandResult { stdout }
  with_tool(() => {
    expect run_command("in") == expected
    expect run_command("", input: one_step) == expected
    expect run_command("-", input: one_step) == expected
  })
}

test "the exit code gives the verdict" with scenarios {
  with_tool(() => {
    expect run_command("", input: "start: a\nend: z").exit_code == 1
    expect run_command("in --max-states 2").exit_code == 0
    expect run_command("in --max-states 0").exit_code == 2

    stopped = run_command("in --max-states 1")
    expect stopped.exit_code == 3 and stopped.stdout.contains("\nUNDECIDED: ")
  })
}

test "a report that nobody receives isn't a verdict" with scenarios {
  with_tool(() => {
    process = start_command("in")
    process.close_output()
    expect process.wait_for_exit(1m) == 2
  })
}

test "a search that stops early says so" with scenarios {
  with_tool(() => {
    run = run_command("--max-states 1", input: "start: a\nend: z\ncopy: a -> a + b")
    expect run.exit_code == 1 and run.stdout.contains("\nThe search stopped early")
  })
}

test "Waiting leaves out a paper that can still arrive" with scenarios {
  input = """
    start: order + seal
    end: file + seal
    open: order -> booking + draft + credit
    sea: booking -> 3 x BL
    air: booking -> AWB
    stamp: draft + seal -> invoice + seal
    reject: invoice -> draft
    present: credit + invoice + 3 x BL -> file
    """
  stdout = """
    The workflow has 9 documents and 6 steps.

    Every step conserves:
      seal = 1
      3 x order + 3 x file + 3 x booking + BL + 3 x AWB = 3
      order + file + draft + invoice = 1
      order + file + credit = 1

    Simplified it to 5 steps, and explored 7 states.

    STUCK: choosing "air" instead of "sea" can make closing impossible.
      After:   open, air
      Holds:   seal + draft + credit + AWB
      Waiting: "present" waits forever for 3 x BL
      Futile:  stamp, reject

    NOT SOUND: this paperwork doesn't always finish cleanly.

    """
  expect_report(input, 1, stdout)
}

test "Waiting names papers that can each arrive, but never together" with scenarios {
  input = """
    start: order
    end: file
    open: order -> credit + draft
    bill yen: draft -> yen invoice
    void yen: yen invoice -> draft
    bill dollars: draft -> dollar invoice
    void dollars: dollar invoice -> draft
    present: credit + yen invoice + dollar invoice -> file
    """
  stdout = """
    The workflow has 6 documents and 6 steps.

    Every step conserves:
      order + file + credit = 1
      order + 2 x file + draft + yen invoice + dollar invoice = 1
        The end documents don't satisfy this, so no shipment can close cleanly.

    Simplified it to 6 steps, and explored 4 states.

    STUCK: a shipment comes to a dead end, and can never close.
      After:   open
      Holds:   credit + draft
      Waiting: "present" waits forever for yen invoice + dollar invoice
      Futile:  bill yen, void yen, bill dollars, void dollars

    Warning: "present" can never happen.

    NOT SOUND: this paperwork doesn't always finish cleanly.

    """
  expect_report(input, 1, stdout)
}

test "a paper that only some endings have can keep a step waiting" with scenarios {
  input = """
    start: contract + seal
    end paid: receipt + seal
    end cancelled: void notice + invoice + seal
    open: contract + seal -> booking + invoice + seal
    sea: booking -> 3 x BL
    air: booking -> AWB
    cancel: booking -> void notice
    present: invoice + 3 x BL -> receipt
    """
  stdout = """
    The workflow has 8 documents and 5 steps.

    Every step conserves:
      seal = 1
      contract + receipt + invoice = 1
      3 x contract + 3 x receipt + 3 x void notice + 3 x booking + BL + 3 x AWB = 3

    Simplified it to 5 steps, and explored 6 states.

    STUCK: choosing "air" instead of "sea" or "cancel" can make closing impossible.
      After:   open, air
      Holds:   seal + invoice + AWB
      Waiting: "present" waits forever for 3 x BL

    NOT SOUND: this paperwork doesn't always finish cleanly.

    """
  expect_report(input, 1, stdout)
}

test "good choices aren't blamed for a misspelling" with scenarios {
  input = """
    start: contract
    end: file
    open: contract -> booking + invoice + polcy
    ship by sea: booking -> BL
    ship by air: booking -> AWB
    present by sea: invoice + BL + policy -> file
    present by air: invoice + AWB + policy -> file
    """
  stdout = """
    The workflow has 8 documents and 5 steps.

    Every step conserves:
      contract + file + booking + BL + AWB = 1
      contract + file + invoice = 1
      contract + polcy = 1
        The end documents don't satisfy this, so no shipment can close cleanly.
      file + policy = 0
        The end documents don't satisfy this, so no shipment can close cleanly.

    Simplified it to 5 steps, and explored 4 states.

    STUCK: a shipment comes to a dead end, and can never close.
      After:   open, ship by sea
      Holds:   invoice + polcy + BL
      Waiting: "present by sea" waits forever for policy
      Waiting: "present by air" waits forever for AWB + policy

    STUCK: a shipment comes to a dead end, and can never close.
      After:   open, ship by air
      Holds:   invoice + polcy + AWB
      Waiting: "present by sea" waits forever for BL + policy
      Waiting: "present by air" waits forever for policy

    Warning: "present by sea" can never happen, since no step gives policy.
    Warning: "present by air" can never happen, since no step gives policy.

    NOT SOUND: this paperwork doesn't always finish cleanly.

    """
  expect_report(input, 1, stdout)
}

test "a choice isn't blamed for the waiting of its rival's next step" with scenarios {
  input = """
    start: contract
    end: file
    open: contract -> booking + credit + polcy
    ship by sea: booking -> BL
    ship by air: booking -> AWB
    present by sea: credit + BL -> credit + acceptance
    present by air: credit + AWB -> credit + acceptance
    collect: credit + acceptance + policy -> file
    """
  stdout = """
    The workflow has 9 documents and 6 steps.

    Every step conserves:
      contract + file + booking + BL + AWB + acceptance = 1
      contract + file + credit = 1
      contract + polcy = 1
        The end documents don't satisfy this, so no shipment can close cleanly.
      file + policy = 0
        The end documents don't satisfy this, so no shipment can close cleanly.

    Simplified it to 6 steps, and explored 5 states.

    STUCK: a shipment comes to a dead end, and can never close.
      After:   open, ship by sea, present by sea
      Holds:   credit + polcy + acceptance
      Waiting: "present by sea" waits forever for BL
      Waiting: "present by air" waits forever for AWB
      Waiting: "collect" waits forever for policy

    Warning: "collect" can never happen, since no step gives policy.

    NOT SOUND: this paperwork doesn't always finish cleanly.

    """
  expect_report(input, 1, stdout)
}

test "a search that stops early doesn't blame a good choice in place of a bad one" with scenarios {
  input = """
    start: contract
    end: file
    open: contract -> form + booking + invoice
    lose: form -> nothing
    grant: form -> permit
    ship by sea: booking -> BL
    ship by air: booking -> AWB
    present by sea: invoice + BL + permit -> file
    present by air: invoice + AWB + permit -> file
    """
  stdout = """
    The workflow has 8 documents and 7 steps.

    Every step conserves:
      contract + file + booking + BL + AWB = 1
      contract + file + invoice = 1

    Simplified it to 7 steps, and explored 7 states.

    STUCK: a shipment comes to a dead end, and can never close.
      After:   open, lose, ship by sea
      Holds:   invoice + BL
      Waiting: "present by sea" waits forever for permit
      Waiting: "present by air" waits forever for permit + AWB

    The search stopped early, so mending these may bring more faults to light.

    NOT SOUND: this paperwork doesn't always finish cleanly.

    """
  expect_report(input, 1, stdout, options: "--max-states 7")
}

test "both alternatives are blamed if one step needs the results of both" with scenarios {
  input = """
    start: contract
    end: file
    open: contract -> booking + invoice
    ship by sea: booking -> BL
    ship by air: booking -> AWB
    present: invoice + BL + AWB -> file
    """
  stdout = """
    The workflow has 6 documents and 4 steps.

    Every step conserves:
      contract + 2 x file + booking + BL + AWB = 1
        The end documents don't satisfy this, so no shipment can close cleanly.
      contract + file + invoice = 1

    Simplified it to 4 steps, and explored 4 states.

    STUCK: choosing "ship by sea" instead of "ship by air" leaves a later step without AWB.
      After:   open, ship by sea
      Holds:   invoice + BL
      Waiting: "present" waits forever for AWB

    STUCK: choosing "ship by air" instead of "ship by sea" leaves a later step without BL.
      After:   open, ship by air
      Holds:   invoice + AWB
      Waiting: "present" waits forever for BL

    Warning: "present" can never happen.

    NOT SOUND: this paperwork doesn't always finish cleanly.

    """
  expect_report(input, 1, stdout)
}

test "bad choices that later lead to the same paper are each blamed" with scenarios {
  input = """
    start: contract
    end: file
    ship by sea: contract -> BL
    present: BL -> file
    ship by air: contract -> AWB
    send by courier: contract -> slip
    advise air: AWB -> notice
    advise courier: slip -> notice
    """
  stdout = """
    The workflow has 6 documents and 6 steps.

    Every step conserves:
      contract + file + BL + AWB + slip + notice = 1

    Simplified it to 2 steps, and explored 3 states.

    STUCK: choosing "ship by air" instead of "ship by sea" can make closing impossible.
      After:   ship by air, advise air
      Holds:   notice

    STUCK: choosing "send by courier" instead of "ship by sea" can make closing impossible.
      After:   send by courier, advise courier
      Holds:   notice

    NOT SOUND: this paperwork doesn't always finish cleanly.

    """
  expect_report(input, 1, stdout)
}

test "a loop that creates papers is shown even if it joins a shorter one" with scenarios {
  input = """
    start: draft
    end: file
    accept: draft -> file
    reject: draft -> notice + copy
    amend: notice -> draft
    waive: notice -> file
    query: draft -> question + copy
    answer: question -> file
    escalate: question -> notice
    """
  stdout = """
    The workflow has 5 documents and 7 steps.

    Every step conserves:
      draft + file + notice + question = 1

    Simplified it to 7 steps, and explored 9 states.

    LEFT BEHIND: a shipment can close while it still holds copy.
      After:   reject, waive

    ENDLESS PAPERS: each round of a loop creates another copy.
      After:   (the start)
      Repeat:  reject, amend

    ENDLESS PAPERS: each round of a loop creates another copy.
      After:   (the start)
      Repeat:  query, escalate, amend

    NOT SOUND: this paperwork doesn't always finish cleanly.

    """
  expect_report(input, 1, stdout)
}

test "the examples" with scenarios {
  with_tool(() => {
    write_file("export", export)
    write_file("import", import_in_japanese)
    write_file("faulty", faulty)
    expect run_command("export").exit_code == 0 and run_command("import").exit_code == 0

    run = run_command("faulty")
    expect run.exit_code == 1 and run.stdout.bytes == faulty_report

    write_file("endings", three_endings)
    ended = run_command("endings")
    expect ended.exit_code == 0 and ended.stdout.bytes == three_endings_report
  })
}

// Types a net into the tool, and has a clerk try all that its report says. Returns the report.
fn tried_by_clerk(net: Net, width: Size, seed: u64) -> Text {
  run = run_command("", input: typed(net, seed))
  expect run.stderr == ""
  clerk.expect_true(run.stdout, run.exit_code, Model(net, width))
  run.stdout
}

test "the report on an arbitrary workflow is true" (
  steps: SmallSteps,
  start: Papers,
  end: Papers,
  seed: u64,
) with scenarios {
  net = Net {
    ..net_of(steps),
    start: bag_of([0]).plus(bag_of(start.map(paper => Int(paper)))),
    ends: [bag_of([1]).plus(bag_of(end.map(paper => Int(paper))))],
  }

  with_tool(() => { _ = tried_by_clerk(net, document_count, seed) })
}

test "the report on a nearly sound workflow is true" with scenarios {
  set_time_limit(120s)
  with_tool(() => {
    var reports = List<Text>()
    for seed in 0..3000 {
      (net, width) = grown_net(u64(seed))
      reports.push(tried_by_clerk(net, width, u64(seed)))
    }

    // Each kind of line has been tried several times.
    for words in [
      "\nSOUND",
      "INCOMPLETE",
      "STUCK",
      "instead of",
      "later step without",
      "Waiting:",
      "Futile:",
      " times)",
      "LEFT BEHIND",
      "ENDLESS PAPERS",
      "Warning:",
      "since no step gives",
      "Blocks:",
      "don't satisfy",
    ] {
      expect reports.count(report => report.contains(words)) >= 5
    }
  })
}

test "the report is true if closing needs a paper that's lost, and others that come and go" (
  steps: SmallSteps,
  others: Papers,
  seed: u64,
) with scenarios {
  (form, cover, file) = (document_count, document_count + 1, document_count + 2)
  lose = Step { needs: bag_of([form]), gives: bag_of([]) }
  close = Step {
    needs: bag_of(others.map(paper => Int(paper)) + [form, cover]),
    gives: bag_of([file]),
  }

  net = Net {
    start: bag_of([0, 1, form, cover]),
    ends: [bag_of([file])],
    steps: net_of(steps).steps + [lose, close],
  }

  with_tool(() => { _ = tried_by_clerk(net, file + 1, seed) })
}

test "the report on an arbitrary workflow with several endings is true" (
  steps: SmallSteps,
  ends: SmallEnds,
  seed: u64,
) with scenarios {
  with_tool(() => {
    _ = tried_by_clerk(with_more_ends(net_of(steps), ends), document_count, seed)
  })
}

test "the report on a nearly sound workflow with several endings is true" with scenarios {
  set_time_limit(120s)
  with_tool(() => {
    var reports = List<Text>()
    for seed in 0..1000 {
      (net, width) = forked_net(u64(seed))
      reports.push(tried_by_clerk(net, width, u64(seed)))
    }

    for words in [
      "\nSOUND",
      "STUCK",
      "Waiting:",
      "LEFT BEHIND",
      "ENDLESS PAPERS",
      "doesn't satisfy",
      "ENDING",
      "Lost by:",
      "can reach the ending",
    ] {
      expect reports.count(report => report.contains(words)) >= 5
    }
  })
}
