import ./workflow

fn conserved_in(text: Str) -> Text {
  flow = workflow.parse(text)
  conserved(flow, conservation.equations(flow.net, flow.documents.size))
}

test "parallel branches get an equation each" {
  expect conserved_in("start: a\nend: z\nsplit: a -> 3 x b + c\njoin: 3 x b + c -> z")
    == "Every step conserves:\n  3 x a + 3 x z + b = 3\n  a + z + c = 1\n"
}

test "negative weights and totals change sides" {
  expect conserved_in("start: b\nend: b\nissue: nothing -> a + b")
    == "Every step conserves:\n  a + 1 = b\n"
}

test "an equation can rule out closing" {
  expect conserved_in("start: a\nend: z\ncopy: a -> 2 x z").lines() == [
    "Every step conserves:",
    "  2 x a + z = 2",
    "    The end documents don't satisfy this, so no shipment can close cleanly.",
  ]
}

expect conserved_in("start: a\nend: a\nshred: a -> nothing")
  == "No quantity is conserved by every step.\n"

fn faults_in(step_lines: [Str]) -> List<Text> {
  flow = workflow.parse("start: order\nend: file\n{step_lines.join("\n")}")
  text = checker.examine(flow.net).faults.map(fault => explained(flow, fault)).join("")
  text.lines().map(line => copy line)
}

test "papers left at closing" {
  expect faults_in([
    "issue: order -> 3 x original",
    "endorse: original -> endorsed",
    "close: 2 x endorsed -> file",
  ])
    == [
      "LEFT BEHIND: a shipment can close while it still holds original.",
      "  After:   issue, endorse (2 times), close",
      "LEFT BEHIND: a shipment can close while it still holds endorsed.",
      "  After:   issue, endorse (3 times), close",
    ]
}

test "a loop that keeps creating originals is reported once" {
  expect faults_in([
    "open: order -> draft + quote",
    "accept: quote -> policy",
    "decline: quote -> waiver",
    "reject: draft -> notice",
    "reissue: notice -> draft + 3 x original",
    "withdraw: notice -> draft",
    "close: draft + policy -> file",
    "close uninsured: draft + waiver -> file",
  ])
    == [
      "ENDLESS PAPERS: each round of a loop creates another 3 x original.",
      "  After:   open",
      "  Repeat:  reject, reissue",
    ]
}
