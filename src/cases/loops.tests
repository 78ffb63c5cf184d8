// Loops that create ENDLESS PAPERS.
import server/scenarios
import ./command { expect_report }

test "a loop that creates papers is shown even if it joins a shorter one" with scenarios {
  input = """
    start: draft
    end: file
    accept: draft -> file
    reject: draft -> notice + copy
    amend: notice -> draft
    waive: notice -> file
    query: draft -> question + copy
    answer: question -> file
    escalate: question -> notice
    """
  stdout = """
    The workflow has 5 documents and 7 steps.

    Every step conserves:
      draft + file + notice + question = 1

    Simplified it to 7 steps, and explored 9 states.

    LEFT BEHIND: a shipment can close while it still holds copy.
      After:   reject, waive

    ENDLESS PAPERS: each round of a loop creates another copy.
      After:   (the start)
      Repeat:  reject, amend

    ENDLESS PAPERS: each round of a loop creates another copy.
      After:   (the start)
      Repeat:  query, escalate, amend

    NOT SOUND: this paperwork doesn't always finish cleanly.

    """
  expect_report(input, 1, stdout)
}
