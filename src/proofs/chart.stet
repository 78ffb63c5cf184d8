// Every run stays on the chart, and can reach the ending just from a state that has a distance.
part of chart

spec fn is_reachable(net: Net, state: Bag) -> Bool {
  any run: Run {
    is_run(net, run.steps) and holds_exactly(net, run.steps, state)
  }
}

spec fn is_exit(net: Net, states: Set<Bag>, from: Bag, exit: Exit) -> Bool {
  exit.step < net.steps.size
    and exit.to < states.size
    and is_move(from, net.steps[exit.step], states.key_at(exit.to))
}

spec fn are_exits(net: Net, states: Set<Bag>, from: Bag, row: [Exit]) -> Bool {
  (every exit in row { is_exit(net, states, from, exit) }) and every index, step in net.steps {
    not from.covers(step.needs) or any exit in row { exit.step == index }
  }
}

spec fn is_charted(net: Net, states: Set<Bag>, exits: [List<Exit>]) -> Bool {
  states.has(net.start) and exits.size == states.size and every at in 0..states.size {
    is_reachable(net, states.key_at(at)) and are_exits(net, states, states.key_at(at), exits[at])
  }
}

spec fn distance_after(exit: Exit, distances: [Size?]) -> Size? {
  if exit.to < distances.size { distances[exit.to] } else { none }
}

spec fn is_nearer(exit: Exit, far: Size, distances: [Size?]) -> Bool {
  distance_after(exit, distances) is some(near) and near < far
}

spec fn is_measured(is_end: Bool, distance: Size?, row: [Exit], distances: [Size?]) -> Bool {
  if distance is some(far) {
    is_end or any exit in row { is_nearer(exit, far, distances) }
  } else {
    not is_end and every exit in row { distance_after(exit, distances) is none }
  }
}

spec fn are_measured(states: Set<Bag>, exits: [List<Exit>], end: Bag, distances: [Size?]) -> Bool {
  exits.size == states.size and distances.size == states.size and every at in 0..states.size {
    is_measured(states.key_at(at) == end, distances[at], exits[at], distances)
  }
}

spec fn leads_astray(step: Int, row: [Exit], distances: [Size?]) -> Bool {
  any exit in row {
    exit.step == step and distance_after(exit, distances) is none
  }
}

spec fn is_lost(step: Int, distance: Size?, row: [Exit], distances: [Size?]) -> Bool {
  distance is not none and leads_astray(step, row, distances)
}

proof fn reaching_is_enough(net: Net, run: Run, state: Bag) {
  require is_run(net, run.steps), holds_exactly(net, run.steps, state)
  claim is_reachable(net, state)
}

proof fn take_exit(net: Net, states: Set<Bag>, run: [Step], from: Bag, exit: Exit) {
  require holds_exactly(net, run, from), is_exit(net, states, from, exit)
  claim can_follow(net, run, net.steps[exit.step])
  claim holds_exactly(net, run + [net.steps[exit.step]], states.key_at(exit.to))
}

proof fn exits_are_reachable(net: Net, states: Set<Bag>, from: Bag, row: [Exit]) {
  require is_reachable(net, from), are_exits(net, states, from, row)
  claim every exit in row { is_reachable(net, states.key_at(exit.to)) }

  prove every run: Run {
    every exit in row {
      if is_run(net, run.steps) and holds_exactly(net, run.steps, from) {
        is_reachable(net, states.key_at(exit.to))
      }
    }
  } by {
    take_exit(net, states, run.steps, from, exit)
  }
}

proof fn steps_are_exits(
  net: Net,
  states: Set<Bag>,
  run: [Step],
  from: Bag,
  row: [Exit],
  step: Step,
) {
  require are_exits(net, states, from, row),
    holds_exactly(net, run, from),
    can_follow(net, run, step)
  claim any exit in row { holds_exactly(net, run + [step], states.key_at(exit.to)) }
}

spec fn is_on_chart(net: Net, states: Set<Bag>, run: [Step]) -> Bool {
  any at in 0..states.size { holds_exactly(net, run, states.key_at(at)) }
}

proof fn runs_stay_on_chart(net: Net, states: Set<Bag>, exits: [List<Exit>], run: [Step]) {
  require is_charted(net, states, exits), is_run(net, run)
  claim is_on_chart(net, states, run)

  last = run.last() else return
  before = run[..run.size - 1]
  runs_stay_on_chart(net, states, exits, before)
  prove every at in 0..states.size {
    if holds_exactly(net, before, states.key_at(at)) { is_on_chart(net, states, run) }
  } by {
    steps_are_exits(net, states, before, states.key_at(at), exits[at], last)
  }
}

proof fn near_can_finish(
  net: Net,
  states: Set<Bag>,
  exits: [List<Exit>],
  end: Bag,
  distances: [Size?],
  run: [Step],
  at: Int,
  far: Size,
) {
  require is_charted(net, states, exits), are_measured(states, exits, end, distances)
  require 0 <= at < states.size, holds_exactly(net, run, states.key_at(at)), distances[at] == far
  claim can_finish(aimed_at(net, end), run)
  decreases far

  if states.key_at(at) == end { return }
  if exits[at].first_where(each => is_nearer(each, far, distances)) is some(exit)
      and distance_after(exit, distances) is some(near) {
    step = net.steps[exit.step]
    take_exit(net, states, run, states.key_at(at), exit)
    near_can_finish(net, states, exits, end, distances, run + [step], exit.to, near)
    soundness.step_back(aimed_at(net, end), run, step)
  }
}

proof fn astray_never_finishes(
  net: Net,
  states: Set<Bag>,
  exits: [List<Exit>],
  end: Bag,
  distances: [Size?],
  run: [Step],
  at: Int,
  limit: Int,
) {
  require is_charted(net, states, exits), are_measured(states, exits, end, distances)
  require 0 <= at < states.size, holds_exactly(net, run, states.key_at(at)), distances[at] is none
  claim not finishes_within(aimed_at(net, end), run, limit)
  decreases limit

  soundness.ends_are_told_apart(aimed_at(net, end), run, states.key_at(at))
  if limit <= 0 { return }
  prove every step in net.steps {
    if can_follow(net, run, step) {
      not finishes_within(aimed_at(net, end), run + [step], limit - 1)
    }
  } by {
    steps_are_exits(net, states, run, states.key_at(at), exits[at], step)
    if exits[at].first_where(
      each => each.to < states.size and holds_exactly(net, run + [step], states.key_at(each.to))
    ) is some(exit) {
      astray_never_finishes(net, states, exits, end, distances, run + [step], exit.to, limit - 1)
    }
  }
}

proof fn distances_tell(
  net: Net,
  states: Set<Bag>,
  exits: [List<Exit>],
  end: Bag,
  distances: [Size?],
  run: [Step],
  at: Int,
) {
  require is_charted(net, states, exits), are_measured(states, exits, end, distances)
  require 0 <= at < states.size, holds_exactly(net, run, states.key_at(at))
  claim can_finish(aimed_at(net, end), run) == (distances[at] is not none)

  if distances[at] is some(far) {
    near_can_finish(net, states, exits, end, distances, run, at, far)
  } else {
    prove every patience: Patience {
      not finishes_within(aimed_at(net, end), run, patience.steps)
    } by {
      astray_never_finishes(net, states, exits, end, distances, run, at, patience.steps)
    }
  }
}

proof fn losses_match(
  net: Net,
  states: Set<Bag>,
  exits: [List<Exit>],
  end: Bag,
  distances: [Size?],
  run: [Step],
  at: Int,
  step: Int,
) {
  require is_charted(net, states, exits), are_measured(states, exits, end, distances)
  require 0 <= at < states.size, is_run(net, run), holds_exactly(net, run, states.key_at(at))
  require 0 <= step < net.steps.size
  claim loses(aimed_at(net, end), run, net.steps[step])
    == is_lost(step, distances[at], exits[at], distances)

  soundness.aiming_keeps_runs(net, end, run)
  distances_tell(net, states, exits, end, distances, run, at)
  prove are_exits(net, states, states.key_at(at), exits[at])
  prove can_follow(net, run, net.steps[step]) == states.key_at(at).covers(net.steps[step].needs)
  prove every exit in exits[at] {
    can_follow(net, run, net.steps[exit.step])
      and can_finish(aimed_at(net, end), run + [net.steps[exit.step]])
        == (distance_after(exit, distances) is not none)
  } by {
    take_exit(net, states, run, states.key_at(at), exit)
    distances_tell(net, states, exits, end, distances, run + [net.steps[exit.step]], exit.to)
  }
}

spec fn has_loss(step: Int, exits: [List<Exit>], distances: [Size?]) -> Bool {
  require distances.size == exits.size

  any at in 0..exits.size { is_lost(step, distances[at], exits[at], distances) }
}

proof fn losses_are_charted(
  net: Net,
  states: Set<Bag>,
  exits: [List<Exit>],
  end: Bag,
  distances: [Size?],
  step: Int,
) {
  require is_charted(net, states, exits), are_measured(states, exits, end, distances)
  require 0 <= step < net.steps.size
  claim if rules_out(net, net.steps[step], end) { has_loss(step, exits, distances) }

  prove every run: Run {
    if loses(aimed_at(net, end), run.steps, net.steps[step]) { has_loss(step, exits, distances) }
  } by {
    runs_stay_on_chart(net, states, exits, run.steps)
    prove every at in 0..states.size {
      if holds_exactly(net, run.steps, states.key_at(at)) { has_loss(step, exits, distances) }
    } by {
      losses_match(net, states, exits, end, distances, run.steps, at, step)
    }
  }
}

proof fn charted_losses_are_real(
  net: Net,
  states: Set<Bag>,
  exits: [List<Exit>],
  end: Bag,
  distances: [Size?],
  step: Int,
) {
  require is_charted(net, states, exits), are_measured(states, exits, end, distances)
  require 0 <= step < net.steps.size
  claim if has_loss(step, exits, distances) { rules_out(net, net.steps[step], end) }

  prove every at in 0..states.size {
    every run: Run {
      if is_lost(step, distances[at], exits[at], distances)
          and is_run(net, run.steps)
          and holds_exactly(net, run.steps, states.key_at(at)) {
        rules_out(net, net.steps[step], end)
      }
    }
  } by {
    losses_match(net, states, exits, end, distances, run.steps, at, step)
  }
}
