import ./workflow

fn conserved_in(text: Str) -> Text {
  flow = workflow.parse(text)
  conserved(flow, conservation.equations(flow.net, flow.documents.size))
}

test "parallel branches get an equation each" {
  expect conserved_in("start: a\nend: z\nsplit: a -> 3 x b + c\njoin: 3 x b + c -> z")
    == "Every step conserves:\n  3 x a + 3 x z + b = 3\n  a + z + c = 1\n"
}

test "negative weights and totals change sides" {
  expect conserved_in("start: b\nend: b\nissue: nothing -> a + b")
    == "Every step conserves:\n  a + 1 = b\n"
}

test "an equation can rule out closing" {
  expect conserved_in("start: a\nend: z\ncopy: a -> 2 x z").lines() == [
    "Every step conserves:",
    "  2 x a + z = 2",
    "    The end documents don't satisfy this, so no shipment can close cleanly.",
  ]
}

expect conserved_in("start: a\nend: a\nshred: a -> nothing")
  == "No quantity is conserved by every step.\n"
