import ./helpers { a_to_z, bag_of }

test "a step uses up what it needs, and adds what it gives" {
  step = Step { needs: bag_of([0, 0, 1]), gives: bag_of([1, 2]) }
  expect step.after(bag_of([0, 0, 0, 1])) == bag_of([0, 1, 2])
  expect step.after(bag_of([0, 1])) is none

  // It needs a document even if it hands it back.
  expect step.after(bag_of([0, 0])) is none
}

test "anything beyond the end documents is left over" {
  net = Net { start: bag_of([0]), ends: [bag_of([1, 2])], steps: [] }
  expect not net.is_closed(bag_of([0, 1])) and not net.has_leftovers(bag_of([0, 1]))
  expect net.is_closed(bag_of([1, 2])) and not net.has_leftovers(bag_of([1, 2]))
  expect net.has_leftovers(bag_of([0, 1, 2])) and net.has_leftovers(bag_of([1, 2, 2]))
}

test "a shipment closes as the first of the endings that leave the fewest papers" {
  net = Net { start: bag_of([0]), ends: [bag_of([1]), bag_of([2, 2]), bag_of([1, 3])], steps: [] }
  expect net.closed_as(bag_of([2, 3])) is none and net.closed_as(bag_of([1, 2])) == 0
  expect net.closed_as(bag_of([1, 2, 3])) == 2 and net.closed_as(bag_of([1, 2, 2, 3])) == 1
  expect net.has_leftovers(bag_of([1, 2])) and not net.has_leftovers(bag_of([1, 3]))
}

test "endings are compared even if their papers are too many for an Int" {
  var large = Bag()
  for document in 0..3 { large.add(document, Int.max_value() - 1) }
  net = Net { start: large, ends: [large, large.plus(bag_of([3]))], steps: [] }
  expect net.closed_as(large.plus(bag_of([3, 4]))) == 1
}

test "a paper is finished only in as many copies as every ending has" {
  step = Step { needs: bag_of([0, 1]), gives: bag_of([2]) }
  net = Net { start: bag_of([0]), ends: [bag_of([1, 1, 2]), bag_of([1, 3])], steps: [step] }
  expect net.waits(bag_of([1]), []).is_empty()
  expect net.waits(bag_of([1, 1]), []) == [Wait { step: 0, missing: bag_of([0]) }]
}

test "a net's documents are those at its ends and in its steps" {
  step = Step { needs: bag_of([2]), gives: bag_of([3]) }
  net = Net { start: bag_of([0]), ends: [bag_of([1])], steps: [step] }
  expect net.documents().into_list() == [0, 1, 2, 3]
}

test "a step is listed once under each document that's picked from it" {
  net = a_to_z("check: a + b -> c + b; close: c + b -> z")
  handlers = net.steps_by_document(step => step.needs.piles + step.gives.piles)
  expect handlers.keys() == [0, 2, 3, 1] and handlers[2] == [0, 1] and handlers[1] == [1]
  expect net.steps_by_document(step => step.made().piles).keys() == [3, 1]
}
