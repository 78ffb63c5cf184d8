// Papers that are LEFT BEHIND at closing.
import server/scenarios
import ./command { expect_report }

test "each document that can be left behind gets a paragraph" with scenarios {
  input = """
    start: order
    end: file
    issue: order -> 3 x BL
    endorse: BL -> endorsed
    close: 2 x endorsed -> file
    """
  stdout = """
    The workflow has 4 documents and 3 steps.

    Every step conserves:
      3 x order + 2 x file + BL + endorsed = 3
        The end documents don't satisfy this, so no shipment can close cleanly.

    Simplified it to 3 steps, and explored 7 states.

    LEFT BEHIND: a shipment can close while it still holds BL.
      After:   issue, endorse (2 times), close

    LEFT BEHIND: a shipment can close while it still holds endorsed.
      After:   issue, endorse (3 times), close

    NOT SOUND: this paperwork doesn't always finish cleanly.

    """
  expect_report(input, 1, stdout)
}

test "the same leftover is shown for each ending" with scenarios {
  input = """
    start: contract
    end paid: receipt
    end cancelled: void notice
    open: contract -> booking + invoice
    collect: booking -> receipt
    cancel: booking -> void notice
    """
  stdout = """
    The workflow has 5 documents and 3 steps.

    Every step conserves:
      contract + receipt + void notice + booking = 1
      contract + invoice = 1
        The ending "paid" doesn't satisfy this, so no shipment can reach it.
        The ending "cancelled" doesn't satisfy this, so no shipment can reach it.

    Simplified it to 3 steps, and explored 4 states.

    LEFT BEHIND: a shipment can close as "paid" while it still holds invoice.
      After:   open, collect

    LEFT BEHIND: a shipment can close as "cancelled" while it still holds invoice.
      After:   open, cancel

    NOT SOUND: this paperwork doesn't always finish cleanly.

    """
  expect_report(input, 1, stdout)
}

test "a shipment that holds several endings closes as the first that leaves the fewest papers"
    with scenarios {
  input = """
    start: contract
    end paid: receipt
    end claimed: 2 x claim form
    end cancelled: void notice + refund slip
    settle: contract -> receipt + 2 x claim form + void notice + refund slip
    """
  stdout = """
    The workflow has 5 documents and 1 step.

    Every step conserves:
      contract + receipt = 1
        The ending "claimed" doesn't satisfy this, so no shipment can reach it.
        The ending "cancelled" doesn't satisfy this, so no shipment can reach it.
      2 x contract + claim form = 2
        The ending "paid" doesn't satisfy this, so no shipment can reach it.
        The ending "cancelled" doesn't satisfy this, so no shipment can reach it.
      contract + void notice = 1
        The ending "paid" doesn't satisfy this, so no shipment can reach it.
        The ending "claimed" doesn't satisfy this, so no shipment can reach it.
      contract + refund slip = 1
        The ending "paid" doesn't satisfy this, so no shipment can reach it.
        The ending "claimed" doesn't satisfy this, so no shipment can reach it.

    Simplified it to 1 step, and explored 2 states.

    LEFT BEHIND: a shipment can close as "claimed" while it still holds receipt + void notice + refund slip.
      After:   settle

    NOT SOUND: this paperwork doesn't always finish cleanly.

    """
  expect_report(input, 1, stdout)
}
