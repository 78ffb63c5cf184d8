// Loops that create ENDLESS PAPERS.
import server/scenarios
import ./command { expect_report }

test "a loop that creates papers is shown even if it joins a shorter one" with scenarios {
  input = """
    start: draft
    end: file
    accept: draft -> file
    reject: draft -> notice + copy
    amend: notice -> draft
    waive: notice -> file
    query: draft -> question + copy
    answer: question -> file
    escalate: question -> notice
    """
  stdout = """
    The workflow has 5 documents and 7 steps.

    Every step conserves:
      draft + file + notice + question = 1

    Simplified it to 7 steps, and explored 9 states.

    LEFT BEHIND: a shipment can close while it still holds copy.
      After:   reject, waive

    ENDLESS PAPERS: each round of a loop creates another copy.
      After:   (the start)
      Repeat:  reject, amend

    ENDLESS PAPERS: each round of a loop creates another copy.
      After:   (the start)
      Repeat:  query, escalate, amend

    NOT SOUND: this paperwork doesn't always finish cleanly.

    """
  expect_report(input, 1, stdout)
}

test "loops that share the step that finishes their extra paper are each shown" with scenarios {
  input = """
    start: draft
    end: file
    accept: draft -> file
    print: request -> copy
    reject: draft -> notice + request
    query: draft -> question + request
    escalate: question -> notice
    amend: notice -> draft
    """
  stdout = """
    The workflow has 6 documents and 6 steps.

    Every step conserves:
      draft + file + notice + question = 1

    Simplified it to 2 steps, and explored 4 states.

    ENDLESS PAPERS: each round of a loop creates another copy.
      After:   (the start)
      Repeat:  reject, print, amend

    ENDLESS PAPERS: each round of a loop creates another copy.
      After:   (the start)
      Repeat:  query, print, escalate, amend

    NOT SOUND: this paperwork doesn't always finish cleanly.

    """
  expect_report(input, 1, stdout)
}
