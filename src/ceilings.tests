import ./helpers { a_to_z, bag_of }
import ./space

fn keeps_from_closing(steps: Str, ceilings: [Ceiling]) -> Bool {
  net = a_to_z(steps)
  Ceilings.of(net, copy ceilings)?.rule_out(net.start, net.ends) else false
}

fn ceiling(limit: Bag, next: [Size]) -> Ceiling { Ceiling { limit, next } }

test "no step may lead out from under the ceilings" {
  (a, z, b) = (bag_of([0]), bag_of([1]), bag_of([2]))
  circle = "reject: a -> b\namend: b -> a"
  expect keeps_from_closing(circle, [ceiling(a, [1]), ceiling(b, [0])])

  // The start is left out, a step is left out, a ceiling is missing, and one is too low.
  expect not keeps_from_closing(circle, [])
  expect not keeps_from_closing(circle, [ceiling(Bag(), [])])
  expect not keeps_from_closing(circle, [ceiling(a, [1]), ceiling(b, [])])
  expect not keeps_from_closing(circle, [ceiling(a, [1])])
  expect not keeps_from_closing(circle, [ceiling(a, [0])])

  // The ceilings are right, but the shipment can close.
  expect not keeps_from_closing("close: a -> z", [ceiling(a, [1]), ceiling(z, [])])
}

test "only plenty is high enough for papers that a loop keeps creating" {
  (copying, start) = ("copy: a -> a + b", ceiling(bag_of([0]), [1]))
  var limit = bag_of([0])
  limit.add(2, 1000)
  expect not keeps_from_closing(copying, [start, ceiling(limit, [1])])

  limit.add(2, Int.max_value() - 1000)
  expect keeps_from_closing(copying, [start, ceiling(limit, [1])])
  expect not keeps_from_closing("{copying}\nclose: 5000 x b -> z", [start, ceiling(limit, [1, 1])])
}

test "the search gives ceilings that are accepted" {
  net = a_to_z("copy: a -> a + b\nspend: a + 3 x b -> c")
  ceilings =
    Ceilings.of(net, space.explore(net, none).ceilings([net.start])) else panic("they're accepted")

  expect ceilings.rule_out(net.start, [net.ends[0], bag_of([0, 3])])
  expect not ceilings.rule_out(net.start, [net.ends[0], bag_of([2, 3])])
  expect ceilings.knows(bag_of([0, 1, 2, 3])) and not ceilings.knows(bag_of([3, 4]))
}
