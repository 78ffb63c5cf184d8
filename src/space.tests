import ./bag { TooMany }
import ./helpers { SmallSteps, a_to_z, net_of }
import ./workflow

const diamond = "split: a -> b + c\nleft: b -> d\nright: c -> e\njoin: d + e -> z\nidle: b + d -> a"

test "parallel work is explored in every order" {
  net = a_to_z(diamond)
  space = explore(net, none)
  expect space.is_complete() and space.states.size == 6 and space.pumps.is_empty()
  expect space.moves(1).map(move => move.step) == [1, 2]
  expect space.routes.moves_to(5).map(move => move.step) == [0, 1, 2, 3]
  expect space.outlooks(holds => net.ends.has(holds)).all(outlook => outlook is :possible)
  expect space.distances_if_all_reach(net.ends) == [4, 3, 2, 2, 1, 0]
  expect space.distances_if_all_reach([net.start]) is none
  expect space.distances_if_all_reach([net.start, Bag(), net.ends[0]]) == [0, 3, 2, 2, 1, 0]
  expect space.used_steps() == [0, 1, 2, 3]
}

test "nothing is concluded about what lies past the limit" {
  net = a_to_z("drop: a -> y\n{diamond}")
  space = explore(net, 2)
  expect not space.is_complete() and space.explored_count == 2
  expect space.outlooks(holds => net.ends.has(holds)) == [Outlook.unknown, :impossible, :unknown]
}

test "a pause doesn't change what's explored" (steps: SmallSteps, pause: u8) {
  net = net_of(steps)
  var search = Search(net)
  search.go_on(net, pause % 10)
  search.go_on(net, 300)
  (paused, straight) = (search.finish(), explore(net, 300))
  expect paused.states.keys() == straight.states.keys() and paused.pumps == straight.pumps
  for state in 0..paused.states.size { expect paused.moves(state) == straight.moves(state) }
}

test "a loop that creates papers is found, however long it is" {
  length = each(1, 2, 63, 64, 65, 200)
  var steps = "enter: a -> d0\nagain: d{length - 1} -> d0 + copy\n"
  for i in 1..length { steps.add("s{i}: d{i - 1} -> d{i}\n") }
  space = explore(a_to_z(steps), none)
  [pump] = space.pumps else panic("expected one pump")
  expect space.routes.moves_to(pump.last).size + 1 - space.routes.moves_to(pump.first).size
    == length
}

test "growth that comes to an end isn't a pump" {
  space = explore(a_to_z("issue: a -> 500 x b\ncopy: b -> 2 x c"), none)
  expect space.is_complete() and space.states.size == 502
}

test "a real count is never mistaken for plenty" {
  expect explore(a_to_z("issue: a -> {Int.max_value()} x b"), none) fails TooMany {}
  expect explore(a_to_z("issue: a -> {Int.max_value() - 1} x b"), none).states.size == 2
}

test "a tangle of loops doesn't keep the search busy once the verdict is known" {
  tangle = workflow.parse("""
    start: d2 + d5
    end: d4
    s0: d1 + d5 -> 2 x d3 + d4
    s1: d0 + d5 -> d0 + d3
    s2: d0 + d4 -> d2 + d4
    s4: d2 -> d5
    s5: d1 -> d0 + d2 + d4
    s6: d5 -> d0 + d2 + d3
    s7: d2 -> 2 x d1 + d3
    s8: d1 + d3 -> d1
    s9: d0 + d1 -> d1 + d2 + d5
    """)

  space = explore(tangle.net, none)
  expect not space.pumps.is_empty() and not space.is_complete() and space.states.size < 51_000
}
