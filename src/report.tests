import ./workflow

fn conserved_in(text: Str) -> Text {
  flow = workflow.parse(text)
  conserved(flow, conservation.equations(flow.net, flow.documents.size))
}

test "parallel branches get an equation each" {
  expect conserved_in("start: a\nend: z\nsplit: a -> 3 x b + c\njoin: 3 x b + c -> z")
    == "Every step conserves:\n  3 x a + 3 x z + b = 3\n  a + z + c = 1\n"
}

test "negative weights and totals change sides" {
  expect conserved_in("start: b\nend: b\nissue: nothing -> a + b")
    == "Every step conserves:\n  a + 1 = b\n"
}

test "an equals sign in a name can't pass for the equation's" {
  expect conserved_in("start: rate = 2\nend: z\nfix: rate = 2 -> z")
    == "Every step conserves:\n  \"rate = 2\" + z = 1\n"
}

test "a side with no terms is 0" {
  expect conserved_in("start: a\nend: a\nread: b -> b")
    == "Every step conserves:\n  a = 1\n  b = 0\n"
}

test "an equation can rule out closing" {
  expect conserved_in("start: a\nend: z\ncopy: a -> 2 x z").lines() == [
    "Every step conserves:",
    "  2 x a + z = 2",
    "    The end documents don't satisfy this, so no shipment can close cleanly.",
  ]
}

expect conserved_in("start: a\nend: a\nshred: a -> nothing")
  == "No quantity is conserved by every step.\n"

fn faults_in(step_lines: [Str]) -> List<Text> {
  flow = workflow.parse("start: order\nend: file\n{step_lines.join("\n")}")
  text = checker.examine(flow.net).faults.map(fault => explained(flow, fault)).join("")
  text.lines().map(line => copy line)
}

test "papers left at closing" {
  expect faults_in([
    "issue: order -> 3 x original",
    "endorse: original -> endorsed",
    "close: 2 x endorsed -> file",
  ])
    == [
      "LEFT BEHIND: a shipment can close while it still holds original.",
      "  After:   issue, endorse (2 times), close",
      "LEFT BEHIND: a shipment can close while it still holds endorsed.",
      "  After:   issue, endorse (3 times), close",
    ]
}

test "a loop that keeps creating originals is reported once" {
  expect faults_in([
    "open: order -> draft + quote",
    "accept: quote -> policy",
    "decline: quote -> waiver",
    "reject: draft -> notice",
    "reissue: notice -> draft + 3 x original",
    "withdraw: notice -> draft",
    "close: draft + policy -> file",
    "close uninsured: draft + waiver -> file",
  ])
    == [
      "ENDLESS PAPERS: each round of a loop creates another 3 x original.",
      "  After:   open",
      "  Repeat:  reject, reissue",
    ]
}

test "a choice that leaves a later step waiting" {
  expect faults_in([
    "open: order -> booking + invoice",
    "by sea: booking -> bill",
    "by air: booking -> waybill",
    "present: bill + invoice -> file",
  ])
    == [
      `STUCK: choosing "by air" instead of "by sea" can make closing impossible.`,
      "  After:   open, by air",
      "  Holds:   invoice + waybill",
      `  Waiting: "present" waits forever for bill`,
    ]
}

test "a step that needs the results of both alternatives" {
  expect faults_in([
    "by sea: order -> bill",
    "by air: order -> waybill",
    "present: bill + waybill -> file",
  ])
    == [
      `STUCK: choosing "by sea" instead of "by air" leaves a later step without waybill.`,
      "  After:   by sea",
      "  Holds:   bill",
      `  Waiting: "present" waits forever for waybill`,
      `STUCK: choosing "by air" instead of "by sea" leaves a later step without bill.`,
      "  After:   by air",
      "  Holds:   waybill",
      `  Waiting: "present" waits forever for bill`,
    ]
}

test "two choices that clash are reported once, whichever comes first" {
  lines = faults_in([
    "open: order -> quote + request",
    "bill yen: quote -> yen invoice",
    "bill dollars: quote -> dollar invoice",
    "credit yen: request -> yen credit",
    "credit dollars: request -> dollar credit",
    "settle yen: yen invoice + yen credit -> file",
    "settle dollars: dollar invoice + dollar credit -> file",
  ])

  expect lines.filter(line => line.starts_with("STUCK")) == [
    `STUCK: choosing "credit dollars" instead of "credit yen" can make closing impossible.`,
    `STUCK: choosing "credit yen" instead of "credit dollars" can make closing impossible.`,
  ]
}

test "a choice that clashes with another is named even if it rejoins one that does too" {
  lines = faults_in([
    "open: order -> quote + request",
    "bill yen: quote -> yen invoice",
    "bill dollars: quote -> dollar invoice",
    "credit yen: request -> yen credit",
    "credit either: request -> open credit",
    "settle yen: yen invoice + yen credit -> file",
    "draw yen: yen invoice + open credit -> file",
    "draw dollars: dollar invoice + open credit -> file",
    "ask agent: quote -> enquiry",
    "agent bills: enquiry -> dollar invoice",
  ])

  expect lines.filter(line => line.starts_with("STUCK")) == [
    `STUCK: choosing "credit yen" instead of "credit either" can make closing impossible.`,
    `STUCK: choosing "ask agent" instead of "bill yen" can make closing impossible.`,
  ]
}

test "an amendment loop with no way out" {
  expect faults_in([
    "close: order -> file",
    "dispute: order -> claim",
    "reject: claim -> notice",
    "amend: notice -> claim",
  ])
    == [
      `STUCK: choosing "dispute" instead of "close" can make closing impossible.`,
      "  After:   dispute, reject",
      "  Holds:   notice",
      "  Futile:  reject, amend",
    ]
}

test "no choice is blamed for a shortage that none could have avoided" {
  expect faults_in([
    "by post: order -> 2 x original",
    "by courier: order -> 2 x original",
    "present: 3 x original -> file",
  ])
    == [
      "STUCK: a shipment comes to a dead end, and can never close.",
      "  After:   by post",
      "  Holds:   2 x original",
      `  Waiting: "present" waits forever for original`,
    ]
}

test "a shipment that loses its last paper is stuck" {
  expect faults_in(["shred: order -> nothing"]) == [
    "STUCK: a shipment comes to a dead end, and can never close.",
    "  After:   shred",
    "  Holds:   nothing",
  ]
}

test "a loop that creates papers doesn't hide a stuck shipment beside it" {
  expect faults_in([
    "open: order -> booking + invoice",
    "by sea: booking -> bill",
    "by air: booking -> waybill",
    "reissue: invoice -> invoice + certificate",
    "present: bill + invoice + 2 x certificate -> file",
  ])
    == [
      `STUCK: choosing "by air" instead of "by sea" can make closing impossible.`,
      "  After:   open, by air",
      "  Holds:   invoice + waybill",
      `  Waiting: "present" waits forever for bill`,
      "  Futile:  reissue",
      "ENDLESS PAPERS: each round of a loop creates another certificate.",
      "  After:   open",
      "  Repeat:  reissue",
    ]
}

test "two mistakes side by side are each reported, with the step that's left waiting" {
  expect faults_in([
    "open: order -> booking + draft",
    "by air: booking -> waybill",
    "by sea: booking -> bill",
    "bill dollars: draft -> dollar invoice",
    "bill yen: draft -> invoice",
    "present: bill + invoice -> file",
  ])
    == [
      `STUCK: choosing "by air" instead of "by sea" can make closing impossible.`,
      "  After:   open, by air, bill yen",
      "  Holds:   waybill + invoice",
      `  Waiting: "present" waits forever for bill`,
      `STUCK: choosing "bill dollars" instead of "bill yen" can make closing impossible.`,
      "  After:   open, bill dollars, by sea",
      "  Holds:   bill + dollar invoice",
      `  Waiting: "present" waits forever for invoice`,
    ]
}

test "a paper is awaited if more can arrive but never enough, and its count is what's missing now" {
  lines = faults_in([
    "open: order -> credit + draft + bill",
    "issue: credit + draft -> credit + bill + invoice",
    "void: bill + invoice -> draft",
    "present: credit + 3 x bill + invoice -> file",
  ])

  expect lines.has("  Holds:   credit + draft + bill")
  expect lines.has(`  Waiting: "present" waits forever for 2 x bill`)
}
