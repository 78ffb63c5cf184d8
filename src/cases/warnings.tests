// Steps that can never happen: their warnings, their Blocks lines and the verdict.
import server/scenarios { run_command }
import ./command { expect_report, one_step, with_tool }

test "a typo in what a step needs isn't called sound" with scenarios {
  input = """
    start: order
    end: file
    close: order -> file
    lose: oder -> nothing
    """
  stdout = """
    The workflow has 3 documents and 2 steps.

    Every step conserves:
      order + file = 1

    Simplified it to 2 steps, and explored 2 states.

    Warning: "lose" can never happen, since no step gives oder.

    INCOMPLETE: no fault was found, but not every step can happen.

    """
  expect_report(input, 4, stdout)
}

test "a step that never gets enough copies withholds SOUND too" with scenarios {
  input = """
    start: order
    end: file
    ship: order -> 3 x BL
    close: 3 x BL -> file
    reissue: 4 x BL -> order
    """
  stdout = """
    The workflow has 3 documents and 3 steps.

    No quantity is conserved by every step.

    Simplified it to 3 steps, and explored 3 states.

    Warning: "reissue" can never happen.

    INCOMPLETE: no fault was found, but not every step can happen.

    """
  expect_report(input, 4, stdout)
}

test "each step that can never happen for a reason of its own gets a warning" with scenarios {
  with_tool(() => {
    run = run_command("", input: "{one_step}rush: oder -> closed file\nmerge: 2 x order -> order")
    expect run.exit_code == 4
    expect run.stdout.contains("Warning: \"rush\" can never happen, since no step gives oder.\n")
    expect run.stdout.contains("Warning: \"merge\" can never happen.\n")
  })
}

test "a fault outranks a step that can never happen" with scenarios {
  input = """
    start: order
    end: file
    close: order -> file + memo
    shred: memmo -> nothing
    """
  stdout = """
    The workflow has 4 documents and 2 steps.

    Every step conserves:
      order + file = 1
      order + memo = 1
        The end documents don't satisfy this, so no shipment can close cleanly.

    Simplified it to 2 steps, and explored 2 states.

    LEFT BEHIND: a shipment can close while it still holds memo.
      After:   close

    Warning: "shred" can never happen, since no step gives memmo.

    NOT SOUND: this paperwork doesn't always finish cleanly.

    """
  expect_report(input, 1, stdout)
}

test "one slip gets one warning, which lists the steps that it blocks" with scenarios {
  input = """
    start: contract
    end: closed file
    open: contract -> invoice + BL
    present: invoice + BL -> closed file
    report loss: invoice + B/L -> claim form
    survey: claim form -> survey report
    settle claim: survey report -> insurance payment
    file payment: insurance payment -> closed file
    """
  stdout = """
    The workflow has 8 documents and 6 steps.

    Every step conserves:
      contract + closed file + invoice + claim form + survey report + insurance payment = 1
      contract + closed file + BL + B/L + claim form + survey report + insurance payment = 1

    Simplified it to 1 step, and explored 2 states.

    Warning: "report loss" can never happen, since no step gives B/L.
      Blocks:  survey, settle claim, file payment

    INCOMPLETE: no fault was found, but not every step can happen.

    """
  expect_report(input, 4, stdout)
}

test "a slip in a Japanese workflow gets one warning" with scenarios {
  input = """
    開始：契約書
    終了　入金：入金通知
    終了　保険：保険金
    船積：契約書　→　船荷証券×３
    買取：船荷証券×３　→　入金通知
    事故通知：船荷証書×３　→　求償書
    鑑定：求償書　→　鑑定書
    保険金受領：鑑定書　→　保険金
    """
  stdout = """
    The workflow has 7 documents and 5 steps.

    Every step conserves:
      3 x 契約書 + 3 x 入金通知 + 船荷証券 = 3
        The ending "保険" doesn't satisfy this, so no shipment can reach it.
      3 x 保険金 + 船荷証書 + 3 x 求償書 + 3 x 鑑定書 = 0
        The ending "保険" doesn't satisfy this, so no shipment can reach it.

    Simplified it to 1 step, and explored 2 states.

    ENDING: a shipment can close as "入金".
      After:   船積, 買取

    Warning: "事故通知" can never happen, since no step gives 船荷証書.
      Blocks:  鑑定, 保険金受領
    Warning: no shipment can reach the ending "保険".

    INCOMPLETE: no fault was found, but not every step can happen.

    """
  expect_report(input, 4, stdout)
}

test "Blocks lists each step once in typed order, and an ending's warning follows" with scenarios {
  input = """
    start: contract
    end paid: receipt
    end claimed: insurance payment
    settle claim: survey report + valuation -> insurance payment
    open: contract -> invoice
    present: invoice -> receipt
    value cargo: valuation request -> valuation
    report loss: invocie -> survey request + valuation request
    survey: survey request -> survey report
    """
  stdout = """
    The workflow has 9 documents and 6 steps.

    Every step conserves:
      insurance payment + valuation + valuation request + invocie = 0
        The ending "claimed" doesn't satisfy this, so no shipment can reach it.
      contract + receipt + invoice = 1
        The ending "claimed" doesn't satisfy this, so no shipment can reach it.
      insurance payment + survey report + invocie + survey request = 0
        The ending "claimed" doesn't satisfy this, so no shipment can reach it.

    Simplified it to 1 step, and explored 2 states.

    ENDING: a shipment can close as "paid".
      After:   open, present

    Warning: "report loss" can never happen, since no step gives invocie.
      Blocks:  settle claim, value cargo, survey
    Warning: no shipment can reach the ending "claimed".

    INCOMPLETE: no fault was found, but not every step can happen.

    """
  expect_report(input, 4, stdout)
}

test "a step that stems from two warnings is listed under each" with scenarios {
  input = """
    start: contract
    end: closed file
    open: contract -> invoice
    present: invoice -> closed file
    report loss: invoice + loss notice -> claim form
    report damage: invoice + damage notice -> claim form
    survey: claim form -> survey report
    settle claim: survey report -> closed file
    """
  stdout = """
    The workflow has 7 documents and 6 steps.

    Every step conserves:
      contract + closed file + invoice + claim form + survey report = 1

    Simplified it to 4 steps, and explored 3 states.

    Warning: "report loss" can never happen, since no step gives loss notice.
      Blocks:  survey, settle claim
    Warning: "report damage" can never happen, since no step gives damage notice.
      Blocks:  survey, settle claim

    INCOMPLETE: no fault was found, but not every step can happen.

    """
  expect_report(input, 4, stdout)
}

test "a blocked step that may have a second slip keeps its warning" with scenarios {
  input = """
    start: contract
    end: closed file
    open: contract -> invoice
    present: invoice -> closed file
    report loss: invocie -> claim form
    survey: claim form -> survey report
    settle claim: survey report + policy -> insurance payment
    file payment: insurance payment -> closed file
    """
  stdout = """
    The workflow has 8 documents and 6 steps.

    Every step conserves:
      contract + closed file + invoice + invocie + claim form + survey report + insurance payment = 1
      contract + closed file + invoice + policy + insurance payment = 1

    Simplified it to 1 step, and explored 2 states.

    Warning: "report loss" can never happen, since no step gives invocie.
      Blocks:  survey
    Warning: "settle claim" can never happen, since no step gives policy.
      Blocks:  file payment

    INCOMPLETE: no fault was found, but not every step can happen.

    """
  expect_report(input, 4, stdout)
}

test "an impossible step doesn't block those whose documents have another source" with scenarios {
  input = """
    start: contract
    end: closed file
    ship by sea: contract -> BL
    ship by air: contract -> AWB
    present BL: BL -> closed file
    present AWB: AWB -> closed file
    reissue: indemnity -> BL + contract
    compare: BL + AWB -> closed file
    combine: 2 x contract -> closed file
    """
  stdout = """
    The workflow has 5 documents and 7 steps.

    No quantity is conserved by every step.

    Simplified it to 6 steps, and explored 4 states.

    Warning: "reissue" can never happen, since no step gives indemnity.
    Warning: "compare" can never happen.
    Warning: "combine" can never happen.

    INCOMPLETE: no fault was found, but not every step can happen.

    """
  expect_report(input, 4, stdout)
}

test "steps that only wait for one another still get a warning" with scenarios {
  circle = """
    clear customs: permit -> closed file
    get licence: permit -> licence
    get permit: licence -> permit
    """
  last_lines = """
    states.

    Warning: "get licence" can never happen.
      Blocks:  clear customs, get permit

    INCOMPLETE: no fault was found, but not every step can happen.

    """
  with_tool(() => {
    run = run_command("", input: "{one_step}{circle}")
    expect run.exit_code == 4 and run.stdout.ends_with(last_lines)
  })
}

test "a NOT SOUND report folds its warnings too" with scenarios {
  input = """
    start: contract
    end: closed file
    ship: contract -> 2 x BL
    present: 3 x BL -> acceptance
    collect: acceptance -> receipt
    file: receipt -> closed file
    """
  stdout = """
    The workflow has 5 documents and 4 steps.

    Every step conserves:
      2 x contract + 3 x closed file + BL + 3 x acceptance + 3 x receipt = 2
        The end documents don't satisfy this, so no shipment can close cleanly.

    Simplified it to 2 steps, and explored 2 states.

    STUCK: a shipment comes to a dead end, and can never close.
      After:   ship
      Holds:   2 x BL
      Waiting: "present" waits forever for BL

    Warning: "present" can never happen.
      Blocks:  collect, file

    NOT SOUND: this paperwork doesn't always finish cleanly.

    """
  expect_report(input, 1, stdout)
}

test "a circle's warning goes to its first step, and not to one that follows it" with scenarios {
  input = """
    start: order
    end: file
    close: order -> file
    clear customs: permit -> file
    get licence: permit -> licence
    get permit: licence -> permit
    """
  stdout = """
    The workflow has 4 documents and 4 steps.

    Every step conserves:
      order + file + permit + licence = 1

    Simplified it to 1 step, and explored 2 states.

    Warning: "get licence" can never happen.
      Blocks:  clear customs, get permit

    INCOMPLETE: no fault was found, but not every step can happen.

    """
  expect_report(input, 4, stdout)
}
