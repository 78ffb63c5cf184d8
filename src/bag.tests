import ./helpers { bag_of }

type Few = Int where 0 <= it <= 3

test "a bag agrees with a plain list" (left: List<Few>, right: List<Few>) {
  a = bag_of(left.map(n => Int(n)))
  b = bag_of(right.map(n => Int(n)))
  counts = [0, 1, 2, 3].map(d => (left.count(n => n == d), right.count(n => n == d)))
  for document, (in_left, in_right) in counts {
    expect a.plus(b).count_of(document) == in_left + in_right
    expect a.beyond(b).count_of(document) == max(in_left - in_right, 0)
  }

  expect a.covers(b) == counts.all(((x, y)) => x >= y)
  expect a.overlaps(b) == counts.any(((x, y)) => x > 0 and y > 0)
  expect (a == b) == counts.all(((x, y)) => x == y)
  expect a.plus(b).beyond(b) == a
}

test "a count never wraps" {
  var bag = bag_of([0])
  expect bag.add(0, Int.max_value()) fails TooMany {}
}
