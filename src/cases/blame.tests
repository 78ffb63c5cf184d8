// Which choice a STUCK paragraph blames, if any.
import server/scenarios
import ./command { expect_report }

test "bad choices that later lead to the same paper are each blamed" with scenarios {
  input = """
    start: contract
    end: file
    ship by sea: contract -> BL
    present: BL -> file
    ship by air: contract -> AWB
    send by courier: contract -> slip
    advise air: AWB -> notice
    advise courier: slip -> notice
    """
  stdout = """
    The workflow has 6 documents and 6 steps.

    Every step conserves:
      contract + file + BL + AWB + slip + notice = 1

    Simplified it to 2 steps, and explored 3 states.

    STUCK: choosing "ship by air" instead of "ship by sea" can make closing impossible.
      After:   ship by air, advise air
      Holds:   notice

    STUCK: choosing "send by courier" instead of "ship by sea" can make closing impossible.
      After:   send by courier, advise courier
      Holds:   notice

    NOT SOUND: this paperwork doesn't always finish cleanly.

    """
  expect_report(input, 1, stdout)
}

test "both alternatives are blamed if one step needs the results of both" with scenarios {
  input = """
    start: contract
    end: file
    open: contract -> booking + invoice
    ship by sea: booking -> BL
    ship by air: booking -> AWB
    present: invoice + BL + AWB -> file
    """
  stdout = """
    The workflow has 6 documents and 4 steps.

    Every step conserves:
      contract + 2 x file + booking + BL + AWB = 1
        The end documents don't satisfy this, so no shipment can close cleanly.
      contract + file + invoice = 1

    Simplified it to 4 steps, and explored 4 states.

    STUCK: choosing "ship by sea" instead of "ship by air" leaves a later step without AWB.
      After:   open, ship by sea
      Holds:   invoice + BL
      Waiting: "present" waits forever for AWB

    STUCK: choosing "ship by air" instead of "ship by sea" leaves a later step without BL.
      After:   open, ship by air
      Holds:   invoice + AWB
      Waiting: "present" waits forever for BL

    Warning: "present" can never happen.

    NOT SOUND: this paperwork doesn't always finish cleanly.

    """
  expect_report(input, 1, stdout)
}

test "good choices aren't blamed for a misspelling" with scenarios {
  input = """
    start: contract
    end: file
    open: contract -> booking + invoice + polcy
    ship by sea: booking -> BL
    ship by air: booking -> AWB
    present by sea: invoice + BL + policy -> file
    present by air: invoice + AWB + policy -> file
    """
  stdout = """
    The workflow has 8 documents and 5 steps.

    Every step conserves:
      contract + file + booking + BL + AWB = 1
      contract + file + invoice = 1
      contract + polcy = 1
        The end documents don't satisfy this, so no shipment can close cleanly.
      file + policy = 0
        The end documents don't satisfy this, so no shipment can close cleanly.

    Simplified it to 5 steps, and explored 4 states.

    STUCK: a shipment comes to a dead end, and can never close.
      After:   open, ship by sea
      Holds:   invoice + polcy + BL
      Waiting: "present by sea" waits forever for policy
      Waiting: "present by air" waits forever for AWB + policy

    STUCK: a shipment comes to a dead end, and can never close.
      After:   open, ship by air
      Holds:   invoice + polcy + AWB
      Waiting: "present by sea" waits forever for BL + policy
      Waiting: "present by air" waits forever for policy

    Warning: "present by sea" can never happen, since no step gives policy.
    Warning: "present by air" can never happen, since no step gives policy.

    NOT SOUND: this paperwork doesn't always finish cleanly.

    """
  expect_report(input, 1, stdout)
}

test "a choice isn't blamed for the waiting of its rival's next step" with scenarios {
  input = """
    start: contract
    end: file
    open: contract -> booking + credit + polcy
    ship by sea: booking -> BL
    ship by air: booking -> AWB
    present by sea: credit + BL -> credit + acceptance
    present by air: credit + AWB -> credit + acceptance
    collect: credit + acceptance + policy -> file
    """
  stdout = """
    The workflow has 9 documents and 6 steps.

    Every step conserves:
      contract + file + booking + BL + AWB + acceptance = 1
      contract + file + credit = 1
      contract + polcy = 1
        The end documents don't satisfy this, so no shipment can close cleanly.
      file + policy = 0
        The end documents don't satisfy this, so no shipment can close cleanly.

    Simplified it to 6 steps, and explored 5 states.

    STUCK: a shipment comes to a dead end, and can never close.
      After:   open, ship by sea, present by sea
      Holds:   credit + polcy + acceptance
      Waiting: "present by sea" waits forever for BL
      Waiting: "present by air" waits forever for AWB
      Waiting: "collect" waits forever for policy

    Warning: "collect" can never happen, since no step gives policy.

    NOT SOUND: this paperwork doesn't always finish cleanly.

    """
  expect_report(input, 1, stdout)
}

test "a search that stops early doesn't blame a good choice in place of a bad one" with scenarios {
  input = """
    start: contract
    end: file
    open: contract -> form + booking + invoice
    lose: form -> nothing
    grant: form -> permit
    ship by sea: booking -> BL
    ship by air: booking -> AWB
    present by sea: invoice + BL + permit -> file
    present by air: invoice + AWB + permit -> file
    """
  stdout = """
    The workflow has 8 documents and 7 steps.

    Every step conserves:
      contract + file + booking + BL + AWB = 1
      contract + file + invoice = 1

    Simplified it to 7 steps, and explored 7 states.

    STUCK: a shipment comes to a dead end, and can never close.
      After:   open, lose, ship by sea
      Holds:   invoice + BL
      Waiting: "present by sea" waits forever for permit
      Waiting: "present by air" waits forever for permit + AWB

    The search stopped early, so mending these may bring more faults to light.

    NOT SOUND: this paperwork doesn't always finish cleanly.

    """
  expect_report(input, 1, stdout, options: "--max-states 7")
}

test "two choices that only do harm together share a paragraph" with scenarios {
  input = """
    start: order
    end: file
    open: order -> quote + request
    bill yen: quote -> yen invoice
    bill dollars: quote -> dollar invoice
    credit yen: request -> yen credit
    credit dollars: request -> dollar credit
    settle yen: yen invoice + yen credit -> file
    settle dollars: dollar invoice + dollar credit -> file
    """
  stdout = """
    The workflow has 8 documents and 7 steps.

    Every step conserves:
      order + file + quote + yen invoice + dollar invoice = 1
      order + file + request + yen credit + dollar credit = 1

    Simplified it to 7 steps, and explored 11 states.

    STUCK: choosing "credit dollars" instead of "credit yen" can make closing impossible.
      After:   open, bill yen, credit dollars
      Holds:   yen invoice + dollar credit
      Waiting: "settle yen" waits forever for yen credit
      Waiting: "settle dollars" waits forever for dollar invoice

    STUCK: choosing "credit yen" instead of "credit dollars" can make closing impossible.
      After:   open, bill dollars, credit yen
      Holds:   dollar invoice + yen credit
      Waiting: "settle yen" waits forever for yen invoice
      Waiting: "settle dollars" waits forever for dollar credit

    NOT SOUND: this paperwork doesn't always finish cleanly.

    """
  expect_report(input, 1, stdout)
}

test "a step that has no rival is blamed alone, even after closing" with scenarios {
  input = """
    start: order
    end: file
    close: order -> file
    shred: file -> nothing
    """
  stdout = """
    The workflow has 2 documents and 2 steps.

    No quantity is conserved by every step.

    Simplified it to 2 steps, and explored 3 states.

    STUCK: "shred" can make closing impossible.
      After:   close, shred
      Holds:   nothing

    NOT SOUND: this paperwork doesn't always finish cleanly.

    """
  expect_report(input, 1, stdout)
}
