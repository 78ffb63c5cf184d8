// Confirms which steps put an ending out of reach, from a chart of all that a shipment can do.
import ./bag { Bag }
import ./net { Net, Step }
import ./soundness {
  Patience, Run, aimed_at, can_finish, can_follow, finishes_within, holds_exactly, is_move, is_run,
  loses, rules_out,
}

part proofs/chart

// A step, and the state that it leads to. There can be many millions of these.
data Exit { step: u32, to: u32 }

// The states that a shipment can reach, and the exits from each. Checking those costs as much as a
// search, so the endings share one of these.
pub type Chart { pub readonly net: Net, states: read Set<Bag>, exits: List<List<Exit>> }
  claim is_charted(@net, @states, @exits)

// Returns none unless these are just the reachable states, in the order of discovery.
pub fn Chart.of(net: Net, states: Set<Bag>) -> Chart? {
  claim if succeeds and result is some(chart) { chart.net == net }

  if states.position(net.start) != 0 { return none }
  var exits = List<List<Exit>>(), discovered: Size = 1
  proof reaching_is_enough(net, Run { steps: [] }, net.start)
  for at in 0..states.size {
    invariant exits.size == at and at <= discovered <= states.size
    invariant every i in 0..at { are_exits(net, states, states.key_at(i), exits[i]) }
    invariant every i in 0..discovered { is_reachable(net, states.key_at(i)) }

    if at >= discovered { return none }
    row = try exits_from(net, states, states.key_at(at))
    proof exits_are_reachable(net, states, states.key_at(at), row)
    for exit in row {
      if exit.to == discovered { discovered += 1 }
    }

    exits.push(row)
  }

  Chart { net, states, exits }
}

fn exits_from(net: Net, states: Set<Bag>, from: Bag) -> List<Exit>? {
  claim if succeeds and result is some(row) { are_exits(net, states, from, row) }

  var exits = List<Exit>()
  for index, step in net.steps {
    next = step.after(from) else continue
    exits.push(Exit { step: u32(index), to: u32(try states.position(next)) })
  }

  exits
}

// Each state needs a distance just if it can reach the ending, and that has to be higher than the
// next one's on its way. Otherwise this returns none.
pub fn Chart.losing_steps(self, end: Bag, distances: [Size?]) -> Set<Size>? {
  claim if result is some(losing) {
    (every index in losing { index < @net.steps.size })
      and every index, step in @net.steps { losing.has(index) == rules_out(@net, step, end) }
  }

  if distances.size != @states.size { return none }
  var steps = Set<Size>()
  for at, row in @exits {
    invariant every i in 0..at {
      is_measured(@states.key_at(i) == end, distances[i], @exits[i], distances)
    }

    invariant every step: Size {
      steps.has(step) == any i in 0..at { is_lost(step, distances[i], @exits[i], distances) }
    }

    if not check_distance(@states.key_at(at) == end, distances[at], row, distances) { return none }
    if distances[at] is not none { add_losing_steps(edit steps, row, distances) }
  }

  prove every index, step in @net.steps { steps.has(index) == rules_out(@net, step, end) } by {
    losses_are_charted(@net, @states, @exits, end, distances, index)
    charted_losses_are_real(@net, @states, @exits, end, distances, index)
  }

  steps
}

fn check_distance(is_end: Bool, distance: Size?, row: [Exit], distances: [Size?]) -> Bool {
  proved require every exit in row { exit.to < distances.size }
  claim if result { is_measured(is_end, distance, row, distances) }

  far = distance else return not is_end and row.all(exit => distances[exit.to] is none)
  is_end or row.any(exit => distances[exit.to] is some(near) and near < far)
}

fn add_losing_steps(edit steps: Set<Size>, row: [Exit], distances: [Size?]) {
  proved require every exit in row { exit.to < distances.size }
  claim every step: Size {
    steps.has(step) == ((old steps).has(step) or leads_astray(step, row, distances))
  }

  for exit in row {
    if distances[exit.to] is none { steps.add(exit.step) }
  }
}
