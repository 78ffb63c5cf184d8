import ./faults { Kind }
import ./helpers { a_to_z, bag_of }
import ./simplify { simplify }
import ./space

fn accepts(steps: Str, states: [Bag], distances: [Size]) -> Bool {
  shows_soundness(a_to_z(steps), Set.of(states), distances)
}

test "a wrong account of the states is refused" {
  (a, z, b) = (bag_of([0]), bag_of([1]), bag_of([2]))
  amendable = "close: a -> z\nreject: a -> b\namend: b -> a"
  expect accepts(amendable, [a, z, b], [1, 0, 2])

  // A state is left out, the start is left out, and a way to the end goes uphill.
  expect not accepts(amendable, [a, z], [1, 0])
  expect not accepts(amendable, [z], [0])
  expect not accepts(amendable, [a, z, b], [1, 0, 1])

  // A shipment gets stuck, and one closes before it has cleared a paper away.
  expect not accepts("close: a -> z\nreject: a -> b", [a, z, b], [1, 0, 2])
  expect not accepts("close: a -> z + b\nshred: b -> nothing", [a, bag_of([1, 2]), z], [2, 1, 0])
}

test "a route is followed only as far as its documents allow" {
  net = a_to_z("close: a -> z\nreject: a -> b\namend: b -> a")
  expect replay(net, []) == net.start and replay(net, [1, 2, 0]) == net.ends[0]
  expect replay(net, [1, 0]) is none and replay(net, [3]) is none
}

fn accepts_fault(steps: Str, route: [Size], holds: [Int], kind: Kind) -> Bool {
  net = a_to_z(steps)
  small = simplify(net).net
  ceilings = Ceilings.of(small, space.explore(small, none).ceilings([small.start]))
    else panic("the search is right")

  shows_fault(net, Fault { route, holds: bag_of(holds), kind }, ceilings)
}

test "papers are only left behind by a shipment that has closed with more than it should" {
  steps = "close: a -> z\nrush: a -> z + b\nreject: a -> b"
  expect accepts_fault(steps, [1], [1, 2], :left_behind)
  expect not accepts_fault(steps, [0], [1, 2], :left_behind)
  expect not accepts_fault(steps, [0], [1], :left_behind)
  expect not accepts_fault(steps, [2], [2], :left_behind)
}

test "a loop has to give back all that it takes, and gain just what's said" {
  steps = "copy: a -> a + b\nread: a -> a\nsplit: a -> 2 x b"
  expect accepts_fault(steps, [], [0], :endless([0, 1], bag_of([2])))
  expect not accepts_fault(steps, [], [0], :endless([0], bag_of([2, 2])))
  expect not accepts_fault(steps, [], [0], :endless([1], Bag()))
  expect not accepts_fault(steps, [], [0], :endless([2], bag_of([2, 2])))
  expect not accepts_fault(steps, [2], [2, 2], :endless([0], bag_of([2])))
}

// It doesn't say of any paper that it can never arrive.
fn stuck_with(futile: [Size]) -> Kind {
  var most = Bag()
  for document in 0..3 { most.add(document, Int.max_value()) }
  :stuck(none, futile, most)
}

test "a shipment is only stuck if it can never close, even with papers over" {
  expect accepts_fault("close: a -> z\nreject: a -> b", [1], [2], stuck_with([]))
  expect not accepts_fault("close: a -> z\nreject: a -> b", [], [0], stuck_with([0, 1]))
  expect not accepts_fault("close: a -> z + b", [0], [1, 2], stuck_with([]))

  copying = "copy: a -> a + b"
  expect accepts_fault(copying, [], [0], stuck_with([0]))
  expect not accepts_fault("{copying}\nclose: 900 x b -> z", [], [0], stuck_with([0, 1]))
}

test "a step that can still happen has to be listed as futile" {
  steps = "copy: a -> a + b\nfile: a + 900 x b -> c"
  expect accepts_fault(steps, [], [0], stuck_with([0, 1]))
  expect not accepts_fault(steps, [], [0], stuck_with([0]))
}

test "a paper that can still arrive in full can't be said not to" {
  steps = "issue: a -> 2 x b\nvoid: 2 x b -> a\nclose: a + 2 x b -> z"
  expect accepts_fault(steps, [], [0], :stuck(none, [0, 1], bag_of([0, 2, 2])))
  expect not accepts_fault(steps, [], [0], :stuck(none, [0, 1], bag_of([0, 2])))
}
