import ./helpers { bag_of }
import ./workflow

// The documents are numbered a = 0, y = 1, z = 2 and b = 3.
const two_ways = """
  start: a
  end paid: y
  end cancelled: z
  pay: a -> y
  cancel: a -> z
  reject: a -> b
  amend: b -> a
  """

fn states_of(documents: [Int]) -> Set<Bag> { Set.of(documents.map(each => bag_of([each]))) }

test "a chart has all the reachable states, and no others" {
  net = workflow.parse(two_ways).net
  expect Chart.of(net, states_of([0, 1, 2, 3])) is not none
  expect Chart.of(net, states_of([0, 1, 2])) is none
  expect Chart.of(net, states_of([1, 2])) is none
  expect Chart.of(net, states_of([0, 1, 2, 3, 4])) is none
}

test "wrong distances to an ending are refused" {
  (net, states) = (workflow.parse(two_ways).net, states_of([0, 1, 2, 3]))
  chart = Chart.of(net, states) else panic("the states are right")
  paid = net.ends[0]
  expect chart.losing_steps(paid, [1, 0, none, 2])?.keys() == [1]

  // A way is missed, one goes uphill, the other ending is counted, and this one isn't.
  expect chart.losing_steps(paid, [1, 0, none, none]) is none
  expect chart.losing_steps(paid, [1, 0, none, 1]) is none
  expect chart.losing_steps(paid, [1, 0, 0, 2]) is none
  expect chart.losing_steps(paid, [none, none, none, none]) is none
}
