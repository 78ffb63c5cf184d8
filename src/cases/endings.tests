// Named endings: the route to each, the steps that lose it, and those that can't be reached.
import server/scenarios { run_command }
import ./command { expect_report, with_tool }

test "each ending has a route, and is lost even by steps with the same effect" with scenarios {
  input = """
    start: contract
    end paid: receipt
    end cancelled: void notice
    open: contract -> booking + invoice
    cancel: booking + invoice -> void notice
    refuse licence: booking + invoice -> void notice
    ship by sea: booking -> 3 x BL
    ship by air: booking -> flight slip
    take off: flight slip -> AWB
    present: invoice + 3 x BL -> receipt
    recall: invoice + AWB -> void notice
    """
  stdout = """
    The workflow has 8 documents and 8 steps.

    Every step conserves:
      3 x contract + 3 x receipt + 3 x void notice + 3 x booking + BL + 3 x flight slip + 3 x AWB = 3
      contract + receipt + void notice + invoice = 1

    Simplified it to 6 steps, and explored 6 states.

    ENDING: a shipment can close as "paid".
      After:   open, ship by sea, present
      Lost by: cancel, refuse licence, ship by air

    ENDING: a shipment can close as "cancelled".
      After:   open, cancel
      Lost by: ship by sea

    SOUND: closing always stays possible, and leaves nothing behind.

    """
  expect_report(input, 0, stdout)
}

test "an ending isn't lost by a step that can be undone" with scenarios {
  input = """
    開始：契約書＋社印
    終了　入金：入金通知＋社印
    終了　取消：取消通知＋社印
    取消：契約書→取消通知
    復活：取消通知→契約書
    船積：契約書＋社印→船荷証券＋社印
    入金：船荷証券→入金通知
    """
  stdout = """
    The workflow has 5 documents and 4 steps.

    Every step conserves:
      社印 = 1
      契約書 + 入金通知 + 取消通知 + 船荷証券 = 1

    Simplified it to 3 steps, and explored 3 states.

    ENDING: a shipment can close as "入金".
      After:   船積, 入金

    ENDING: a shipment can close as "取消".
      After:   取消
      Lost by: 船積

    SOUND: closing always stays possible, and leaves nothing behind.

    """
  expect_report(input, 0, stdout)
}

test "a lone named ending is reported too, but only if the search finishes" with scenarios {
  input = "start: order\nend paid: receipt\ncollect: order -> receipt\n"
  with_tool(() => {
    run = run_command("", input: input)
    expect run.exit_code == 0
    expect run.stdout.contains(
      "\n\nENDING: a shipment can close as \"paid\".\n  After:   collect\n\nSOUND"
    )

    stopped = run_command("--max-states 1", input: "{input}end lost: notice")
    expect stopped.exit_code == 3 and stopped.stdout.contains("1 state.\n\nUNDECIDED")
  })
}

test "an ending may include a smaller one, and one that can't be reached withholds SOUND"
    with scenarios {
  input = """
    start: contract
    end paid: receipt
    end paid with rebate: receipt + credit note
    end claimed: insurance payment
    ship: contract -> BL
    end voyage: BL -> receipt
    grant rebate: contract -> rebated BL
    collect less: rebated BL -> receipt + credit note
    use credit: credit note -> nothing
    """
  stdout = """
    The workflow has 6 documents and 5 steps.

    Every step conserves:
      insurance payment = 0
        The ending "claimed" doesn't satisfy this, so no shipment can reach it.
      contract + receipt + BL + rebated BL = 1
        The ending "claimed" doesn't satisfy this, so no shipment can reach it.

    Simplified it to 3 steps, and explored 3 states.

    ENDING: a shipment can close as "paid".
      After:   ship, end voyage

    ENDING: a shipment can close as "paid with rebate".
      After:   grant rebate, collect less
      Lost by: ship, use credit

    Warning: no shipment can reach the ending "claimed".

    INCOMPLETE: no fault was found, but not every ending can be reached.

    """
  expect_report(input, 4, stdout)
}

test "an ending's warning follows those about steps, which keep the last line" with scenarios {
  input = "start: a\nend claimed: c\nend kept: a\nend lost: b\n"
  kept = "ENDING: a shipment can close as \"kept\".\n  After:   (the start)\n\n"
  warnings = """
    Warning: no shipment can reach the ending "claimed".
    Warning: no shipment can reach the ending "lost".

    INCOMPLETE: no fault was found, but not every
    """
  with_tool(() => {
    run = run_command("", input: input)
    expect run.exit_code == 4 and run.stdout.ends_with("{kept}{warnings} ending can be reached.\n")

    both = run_command("", input: "{input}claim: 2 x a -> c")
    about_step = "Warning: \"claim\" can never happen.\n"
    expect both.exit_code == 4
    expect both.stdout.ends_with("{kept}{about_step}{warnings} step can happen.\n")
  })
}

test "an UNDECIDED report has no endings and no warnings" with scenarios {
  input = """
    start: order
    end paid: receipt
    collect: order -> receipt
    rush: oder -> receipt
    """
  stdout = """
    The workflow has 3 documents and 2 steps.

    Every step conserves:
      order + receipt + oder = 1

    Simplified it to 1 step, and explored 1 state.

    UNDECIDED: no fault was found before --max-states stopped the search.

    """
  expect_report(input, 3, stdout, options: "--max-states 1")
}
