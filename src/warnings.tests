import random
import ./helpers { bag_of }
import ./model { Model }
import ./net { Step }

// Each pair is what a step needs and gives. The start is document 0.
fn net_with(steps: [(List<Int>, List<Int>)]) -> Net {
  Net {
    start: bag_of([0]),
    ends: [bag_of([0])],
    steps: steps.map(((needs, gives)) => Step { needs: bag_of(needs), gives: bag_of(gives) }),
  }
}

// Each warned step and those that it blocks, once they have been compared with the model's.
fn folded(steps: [(List<Int>, List<Int>)]) -> List<(Size, List<Size>)> {
  net = net_with(steps)
  plain = Model(net, 10)
  dead_steps =
    plain.all_steps().filter(step => not plain.can_come_to_hold(plain.start, plain.steps[step].0))
  found = fold(net, dead_steps).map(warning => (warning.step, copy warning.blocks))
  expect found == plain.warnings(dead_steps)
  found
}

test "a chain is folded into its first link, wherever that's typed" {
  expect folded([([3], [4]), ([2], [3]), ([1], [2]), ([4], [])]) == [(2, [0, 1, 3])]
}

test "a document isn't cut off if it's in the start, or a step that can happen gives it" {
  expect folded([([1], [0]), ([0, 0], [])]) == [(0, []), (1, [])]
  expect folded([([0], [2]), ([1], [2]), ([2, 2], [])]) == [(1, []), (2, [])]
}

test "a second slip keeps its warning, and what follows stems from it alone" {
  expect folded([([1], [2]), ([2, 3], [4]), ([4], [])]) == [(0, []), (1, [2])]
}

test "an amendment loop behind a slip is folded with the rest" {
  expect folded([([2], [3]), ([3], [2]), ([1], [2])]) == [(2, [0, 1])]
}

test "a circle that stems from no slip is warned of at its first step" {
  expect folded([([1], [2]), ([2], [1])]) == [(0, [1])]
  expect folded([([0, 1], [1, 2]), ([2], [])]) == [(0, [1])]

  // What only follows the circle gets no warning, even if it's typed first, or is a circle too.
  expect folded([([3], []), ([1], [2]), ([2], [1, 3])]) == [(1, [0, 2])]
  expect folded([([3], [4]), ([4], [3]), ([1], [2]), ([2], [1, 3])]) == [(2, [0, 1, 3])]
}

test "tangles of impossible steps agree with the model, and none is both warned of and blocked" {
  var rng = random.new(1), folds = 0
  for _ in 0..3000 {
    var steps = List<(List<Int>, List<Int>)>()
    for _ in 0..rng.below(11) {
      needs = List.filled_by(1 + rng.below(2), _ => Int(rng.below(10)))
      steps.push((needs, List.filled_by(rng.below(3), _ => Int(rng.below(10)))))
    }

    found = folded(steps)
    blocked = found.flat_map(warning => warning.1)
    expect not found.any(warning => blocked.has(warning.0))
    if not blocked.is_empty() { folds += 1 }
  }

  expect folds >= 1000
}
