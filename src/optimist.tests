import ./helpers { Papers, SmallSteps, a_to_z, bag_of, bag_of_papers, document_count, net_of }
import ./model { Model, counts }

fn distance_to_close(steps: Str, holds: [Int]) -> Size? {
  net = a_to_z(steps)
  Optimist(net).distance(bag_of(holds), net.ends[0])
}

test "a step that two branches depend on is counted once" {
  steps = "split: a -> b + c\njoin: d + e -> z\nleft: b -> d\nright: c -> e"
  expect distance_to_close(steps, [0]) == 4 and distance_to_close(steps, [2, 3]) == 3
  expect distance_to_close(steps, [2]) is none
}

test "consulting a document doesn't make up for a lost copy" {
  steps = "check: b -> b\nclose: 2 x b -> z"
  expect distance_to_close(steps, [2, 2]) == 1 and distance_to_close(steps, [2]) is none
}

test "an optimist never gives up on what can be had" (steps: SmallSteps, papers: Papers) {
  (net, goal) = (net_of(steps), bag_of_papers(papers))
  (optimist, plain) = (Optimist(net), Model(net, document_count))
  distance = optimist.distance(net.start, goal)
  expect (distance == 0) == net.start.covers(goal)
  if distance is none {
    expect not plain.can_come_to_hold(plain.start, counts(goal, document_count))
  }

  for step in net.steps {
    next = step.after(net.start) else continue
    expect optimist.open_steps(next) <= optimist.open_steps(net.start)
  }
}
