// Confirms what the search found. Only this needs a proof, so the search is free to change.
import ./bag { Bag, Document }
import ./ceilings { Ceilings }
import ./faults { Fault }
import ./net { Net, Step }
import ./simplify { keeps_dead_ends }
import ./soundness {
  Patience, Run, can_finish, can_follow, finishes_within, held, holds_at_least, holds_exactly,
  is_known, is_move, is_run, is_sound, leads_to, leaves_nothing,
}
import ./unsoundness { is_real, is_stuck, never_holds, repeats_forever, restarted }

// Whether these are all the states that a shipment can reach, and each has a clean way to close.
// A state's distance has to be higher than that of the next one on its way.
pub fn shows_soundness(net: Net, states: Set<Bag>, distances: [Size]) -> Bool {
  require distances.size == states.size
  claim if succeeds and result { is_sound(net) }

  if not states.has(net.start) { return false }
  for at in 0..states.size {
    invariant every i in 0..at { is_safe(net, states, distances, i) }

    if not check_state(net, states, distances, at) { return false }
  }

  proof safe_states_are_sound(net, states, distances)
  true
}

// Whether a fault's route can be followed, and leads to the harm that it describes.
pub fn shows_fault(net: Net, fault: Fault, ceilings: Ceilings) -> Bool {
  proved require keeps_dead_ends(net, ceilings.net)
  claim if succeeds and result { is_real(net, fault) }

  if replay(net, fault.route) != fault.holds { return false }
  match fault.kind {
    :stuck(_, futile, most) => shows_stuck(net, fault.holds, futile, most, ceilings)
    :left_behind => net.has_leftovers(fault.holds)
    :endless(cycle, gain) => {
      not gain.is_empty() and can_repeat(Net { ..net, start: fault.holds }, cycle, gain)
    }
  }
}

// The ceilings are those of the simplified net, since the original may have far too many states.
fn shows_stuck(net: Net, holds: Bag, futile: [Size], most: Bag, ceilings: Ceilings) -> Bool {
  proved require keeps_dead_ends(net, ceilings.net)
  claim if succeeds and result { is_stuck(restarted(net, holds), futile, most) }

  var goals = copy net.ends
  for index, step in net.steps {
    invariant every i in 0..index {
      not holds.overlaps(net.steps[i].needs)
        or futile.has(i)
        or has_goals_of(goals, net.steps[i], most)
    }

    if holds.overlaps(step.needs) and not futile.has(index) { add_goals(edit goals, step, most) }
  }

  if not ceilings.knows(holds) or not goals.all(goal => ceilings.knows(goal)) { return false }
  if not ceilings.rule_out(holds, goals) { return false }

  // The small net knows all these documents, so what it can't get, the original can't either.
  prove every goal in goals { never_holds(restarted(net, holds), goal) }

  true
}

spec fn has_goals_of(goals: [Bag], step: Step, most: Bag) -> Bool {
  goals.has(step.needs) and every pile in step.needs.piles {
    if most.count(pile.document) < pile.count { goals.has(Bag.of(pile)) }
  }
}

// A waiting step never gets its documents together, nor any one of which it needs over the most.
fn add_goals(edit goals: List<Bag>, step: Step, most: Bag) {
  claim has_goals_of(goals, step, most)
  claim every goal in old goals { goals.has(goal) }

  goals.push(step.needs)
  for pile in step.needs.piles {
    if most.count_of(pile.document) < pile.count { goals.push(Bag.of(pile)) }
  }
}

fn can_repeat(net: Net, cycle: [Size], gain: Bag) -> Bool {
  claim if succeeds and result { repeats_forever(net, cycle, gain) }

  if replay(net, cycle) != net.start.plus(gain) { return false }
  proof unsoundness.one_round_is_enough(net, cycle, gain)
  true
}

// What a shipment holds after a route, or none if it can't be followed.
pub fn replay(net: Net, route: [Size]) -> Bag? {
  claim if succeeds and result is some(holds) { leads_to(net, route, holds) }

  var holds = copy net.start
  for at, index in route {
    invariant leads_to(net, route[..at], holds)

    step = try net.steps.get(index)
    next = try step.after(holds)
    holds = next
  }

  holds
}

spec fn stays_inside(states: Set<Bag>, from: Bag, step: Step) -> Bool {
  not from.covers(step.needs) or any to in 0..states.size { is_move(from, step, states.key_at(to)) }
}

spec fn gets_nearer(states: Set<Bag>, distances: [Size], at: Int, step: Step) -> Bool {
  require 0 <= at < states.size, distances.size == states.size

  any to in 0..states.size {
    distances[to] < distances[at] and is_move(states.key_at(at), step, states.key_at(to))
  }
}

spec fn is_safe(net: Net, states: Set<Bag>, distances: [Size], at: Int) -> Bool {
  require 0 <= at < states.size, distances.size == states.size

  state = states.key_at(at)
  (every step in net.steps { stays_inside(states, state, step) })
    and (net.ends.has(state)
      or ((every end in net.ends { not state.covers(end) })
        and any step in net.steps { gets_nearer(states, distances, at, step) }))
}

fn check_state(net: Net, states: Set<Bag>, distances: [Size], at: Size) -> Bool {
  require at < states.size, distances.size == states.size
  claim if succeeds and result { is_safe(net, states, distances, at) }

  state = states.key_at(at)
  var has_way_on = false
  for step in net.steps {
    invariant if has_way_on {
      any each in net.steps { gets_nearer(states, distances, at, each) }
    }

    next = step.after(state) else continue
    to = states.position(next) else return false
    if distances[to] < distances[at] { has_way_on = true }
  }

  net.ends.has(state) or (has_way_on and not net.is_closed(state))
}

spec fn are_safe(net: Net, states: Set<Bag>, distances: [Size]) -> Bool {
  distances.size == states.size
    and states.has(net.start)
    and every at in 0..states.size { is_safe(net, states, distances, at) }
}

spec fn ends_inside(net: Net, states: Set<Bag>, run: [Step]) -> Bool {
  any at in 0..states.size { holds_exactly(net, run, states.key_at(at)) }
}

proof fn runs_stay_inside(net: Net, states: Set<Bag>, distances: [Size], run: [Step]) {
  require are_safe(net, states, distances), is_run(net, run)
  claim ends_inside(net, states, run)

  if run.last() is some(last) {
    before = run[..run.size - 1]
    runs_stay_inside(net, states, distances, before)
    prove every at in 0..states.size {
      if holds_exactly(net, before, states.key_at(at)) { ends_inside(net, states, run) }
    } by {
      from = states.key_at(at)
      prove stays_inside(states, from, last)
    }
  }
}

proof fn distances_lead_to_end(
  net: Net,
  states: Set<Bag>,
  distances: [Size],
  run: [Step],
  at: Int,
  limit: Int,
) {
  require are_safe(net, states, distances), 0 <= at < states.size
  require holds_exactly(net, run, states.key_at(at)), distances[at] <= limit
  claim finishes_within(net, run, limit)
  decreases limit

  from = states.key_at(at)
  prove is_safe(net, states, distances, at)
  if not net.ends.has(from)
      and net.steps.first_where(step => gets_nearer(states, distances, at, step)) is some(step) {
    prove every to in 0..states.size {
      if distances[to] < distances[at] and is_move(from, step, states.key_at(to)) {
        finishes_within(net, run, limit)
      }
    } by {
      distances_lead_to_end(net, states, distances, run + [step], to, limit - 1)
    }
  }
}

proof fn safe_states_are_sound(net: Net, states: Set<Bag>, distances: [Size]) {
  require are_safe(net, states, distances)
  claim is_sound(net)

  prove every run: Run {
    if is_run(net, run.steps) {
      can_finish(net, run.steps) and leaves_nothing(net, run.steps)
    }
  } by {
    runs_stay_inside(net, states, distances, run.steps)
    prove every at in 0..states.size {
      if holds_exactly(net, run.steps, states.key_at(at)) {
        can_finish(net, run.steps) and leaves_nothing(net, run.steps)
      }
    } by {
      distances_lead_to_end(net, states, distances, run.steps, at, distances[at])
    }
  }
}
