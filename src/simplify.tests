import ./helpers { a_to_z }
import ./nested { nested_net }

fn steps_left(steps: Str) -> Int { simplify(a_to_z(steps)).net.steps.size }

test "sequences, parallel work, choices and amendment loops collapse" {
  expect steps_left("1: a -> b; 2: b -> c; 3: c -> z") == 1
  expect steps_left("1: a -> b + 3 x c; 2: b -> d; 3: d + 3 x c -> z") == 1
  expect steps_left("1: a -> b; 2: b -> c; 3: b -> d; 4: c -> z; 5: d -> z") == 1
  expect steps_left("1: a -> b; 2: b -> c; 3: c -> b; 4: b -> z") == 1
}

test "a sequence that could hide a fault is left alone" {
  expect steps_left("1: a -> z + b; 2: b -> nothing") == 2
  expect steps_left("1: a -> 2 x b; 2: b -> z") == 2
  expect steps_left("1: a -> b; 2: b + c -> z") == 2
  expect steps_left("1: a -> b; 2: b -> z; 3: b -> c") == 3
  expect steps_left("1: a -> b; 2: b -> b") == 2
  expect steps_left("1: a -> z; 2: z -> b") == 2
}

test "those blocks collapse to one step, however they're nested" {
  for seed in 0..300 {
    expect simplify(nested_net(u64(seed), 1, 3).0).net.steps.size == 1
  }
}

test "they do so too if the shipment starts with several branches" {
  for seed in 0..300 {
    expect simplify(nested_net(u64(seed), 3, 2).0).net.steps.size == 1
  }
}

test "they do so too if they keep papers on the side, to consult or to pass by" {
  for seed in 0..300 {
    expect simplify(nested_net(u64(seed), 1, 3, has_side_papers: true).0).net.steps.size == 1
    expect simplify(nested_net(u64(seed), 3, 2, has_side_papers: true).0).net.steps.size == 1
  }
}
