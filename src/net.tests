import ./helpers { bag_of }

test "a step uses up what it needs, and adds what it gives" {
  step = Step { needs: bag_of([0, 0, 1]), gives: bag_of([1, 2]) }
  expect step.after(bag_of([0, 0, 0, 1])) == bag_of([0, 1, 2])
  expect step.after(bag_of([0, 1])) is none

  // It needs a document even if it hands it back.
  expect step.after(bag_of([0, 0])) is none
}

test "anything beyond the end documents is left over" {
  net = Net { start: bag_of([0]), end: bag_of([1, 2]), steps: [] }
  expect not net.is_closed(bag_of([0, 1])) and not net.has_leftovers(bag_of([0, 1]))
  expect net.is_closed(bag_of([1, 2])) and not net.has_leftovers(bag_of([1, 2]))
  expect net.has_leftovers(bag_of([0, 1, 2])) and net.has_leftovers(bag_of([1, 2, 2]))
}

test "a net's documents are those at its ends and in its steps" {
  step = Step { needs: bag_of([2]), gives: bag_of([3]) }
  net = Net { start: bag_of([0]), end: bag_of([1]), steps: [step] }
  expect net.documents().into_list() == [0, 1, 2, 3]
}
