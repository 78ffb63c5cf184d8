import ./helpers { SmallSteps, a_to_z, bag_of, net_of }

test "a paper that one step gives and another needs is neither gained nor lost" {
  balance = Balance.of(a_to_z("issue: a -> 3 x b; close: b -> z").steps)
  expect balance.gained == bag_of([1, 2, 2]) and balance.lost == bag_of([0])
}

test "taking a step out leaves the balance of the others" (small_steps: SmallSteps) {
  steps = net_of(small_steps).steps
  for at, step in steps {
    expect Balance.of(steps).without(step) == Balance.of(steps[..at] + steps[at + 1..])
  }
}
