// The Waiting lines of a STUCK paragraph.
import server/scenarios
import ./command { expect_report }

test "Waiting leaves out a paper that can still arrive" with scenarios {
  input = """
    start: order + seal
    end: file + seal
    open: order -> booking + draft + credit
    sea: booking -> 3 x BL
    air: booking -> AWB
    stamp: draft + seal -> invoice + seal
    reject: invoice -> draft
    present: credit + invoice + 3 x BL -> file
    """
  stdout = """
    The workflow has 9 documents and 6 steps.

    Every step conserves:
      seal = 1
      3 x order + 3 x file + 3 x booking + BL + 3 x AWB = 3
      order + file + draft + invoice = 1
      order + file + credit = 1

    Simplified it to 5 steps, and explored 7 states.

    STUCK: choosing "air" instead of "sea" can make closing impossible.
      After:   open, air
      Holds:   seal + draft + credit + AWB
      Waiting: "present" waits forever for 3 x BL
      Futile:  stamp, reject

    NOT SOUND: this paperwork doesn't always finish cleanly.

    """
  expect_report(input, 1, stdout)
}

test "Waiting names papers that can each arrive, but never together" with scenarios {
  input = """
    start: order
    end: file
    open: order -> credit + draft
    bill yen: draft -> yen invoice
    void yen: yen invoice -> draft
    bill dollars: draft -> dollar invoice
    void dollars: dollar invoice -> draft
    present: credit + yen invoice + dollar invoice -> file
    """
  stdout = """
    The workflow has 6 documents and 6 steps.

    Every step conserves:
      order + file + credit = 1
      order + 2 x file + draft + yen invoice + dollar invoice = 1
        The end documents don't satisfy this, so no shipment can close cleanly.

    Simplified it to 6 steps, and explored 4 states.

    STUCK: a shipment comes to a dead end, and can never close.
      After:   open
      Holds:   credit + draft
      Waiting: "present" waits forever for yen invoice + dollar invoice
      Futile:  bill yen, void yen, bill dollars, void dollars

    Warning: "present" can never happen.

    NOT SOUND: this paperwork doesn't always finish cleanly.

    """
  expect_report(input, 1, stdout)
}

test "a paper that only some endings have can keep a step waiting" with scenarios {
  input = """
    start: contract + seal
    end paid: receipt + seal
    end cancelled: void notice + invoice + seal
    open: contract + seal -> booking + invoice + seal
    sea: booking -> 3 x BL
    air: booking -> AWB
    cancel: booking -> void notice
    present: invoice + 3 x BL -> receipt
    """
  stdout = """
    The workflow has 8 documents and 5 steps.

    Every step conserves:
      seal = 1
      contract + receipt + invoice = 1
      3 x contract + 3 x receipt + 3 x void notice + 3 x booking + BL + 3 x AWB = 3

    Simplified it to 5 steps, and explored 6 states.

    STUCK: choosing "air" instead of "sea" or "cancel" can make closing impossible.
      After:   open, air
      Holds:   seal + invoice + AWB
      Waiting: "present" waits forever for 3 x BL

    NOT SOUND: this paperwork doesn't always finish cleanly.

    """
  expect_report(input, 1, stdout)
}

test "a consulted paper is still held, and keeps each of its steps waiting" with scenarios {
  input = """
    start: order
    end: file
    open: order -> invoice + list
    check: invoice + list -> checked + list
    submit: checked + list -> file
    lose: invoice -> nothing
    """
  stdout = """
    The workflow has 5 documents and 4 steps.

    Every step conserves:
      order + file + list = 1

    Simplified it to 4 steps, and explored 5 states.

    STUCK: choosing "lose" instead of "check" can make closing impossible.
      After:   open, lose
      Holds:   list
      Waiting: "check" waits forever for invoice
      Waiting: "submit" waits forever for checked

    NOT SOUND: this paperwork doesn't always finish cleanly.

    """
  expect_report(input, 1, stdout)
}
