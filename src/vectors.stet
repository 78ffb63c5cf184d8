// Lists with a number for each document, for claims about conserved quantities.
import ./bag { Bag }
import ./net { Net, Step }
import ./soundness { effect, held }

// Its numbers have no limit.
pub spec data Vector { items: List<Int> }

pub spec fn item(vector: [Int], at: Int) -> Int { vector.get(at) else 0 }

// What the counts of the first `size` documents weigh.
pub spec fn dot(weights: [Int], counts: [Int], size: Int) -> Int {
  if size <= 0 { return 0 }
  dot(weights, counts, size - 1) + item(weights, size - 1) * item(counts, size - 1)
}

pub spec fn counts(documents: Bag, size: Size) -> [Int] {
  claim result.size == size and every at in 0..size { result[at] == documents.count(at) }

  range_list(0, size).map(document => documents.count(document))
}

pub spec fn effects(step: Step, size: Size) -> [Int] {
  claim result.size == size and every at in 0..size { result[at] == effect(step, at) }

  range_list(0, size).map(document => effect(step, document))
}

// How many of each document a shipment holds after these steps.
pub spec fn holdings(net: Net, run: [Step], size: Size) -> [Int] {
  claim result.size == size and every at in 0..size { result[at] == held(net, run, at) }

  range_list(0, size).map(document => held(net, run, document))
}

// Whether none of these steps changes what a shipment weighs.
pub spec fn conserve(steps: [Step], weights: [Int], size: Size) -> Bool {
  every step in steps { dot(weights, effects(step, size), size) == 0 }
}

pub spec fn mixed(x: Int, a: [Int], y: Int, b: [Int], size: Size) -> [Int] {
  claim is_mix(result, x, a, y, b, size)

  range_list(0, size).map(at => x * item(a, at) + y * item(b, at))
}

// Whether `mix` is `x` times `a`, plus `y` times `b`.
pub spec fn is_mix(mix: [Int], x: Int, a: [Int], y: Int, b: [Int], size: Int) -> Bool {
  every at in 0..size { item(mix, at) == x * item(a, at) + y * item(b, at) }
}

pub proof fn weigh_mix(weights: [Int], mix: [Int], x: Int, a: [Int], y: Int, b: [Int], size: Int) {
  require is_mix(mix, x, a, y, b, size)
  claim dot(weights, mix, size) == x * dot(weights, a, size) + y * dot(weights, b, size)
  decreases size

  if size > 0 { weigh_mix(weights, mix, x, a, y, b, size - 1) }
}

pub proof fn dot_is_symmetric(a: [Int], b: [Int], size: Int) {
  claim dot(a, b, size) == dot(b, a, size)
  decreases size

  if size > 0 { dot_is_symmetric(a, b, size - 1) }
}
