// What it means for a workflow to be sound. These definitions are only for claims, and count
// documents directly, so they don't depend on how the program takes a step.
import ./bag { Bag, Document }
import ./net { Net, Step }

// These have no limit on their size.
pub spec data Run { steps: List<Step> }
pub spec data Patience { steps: Int }

pub spec fn effect(step: Step, document: Document) -> Int {
  step.gives.count(document) - step.needs.count(document)
}

// Whether the step can be taken in one state, and leads to the other.
pub spec fn is_move(from: Bag, step: Step, to: Bag) -> Bool {
  every document: Document {
    from.count(document) >= step.needs.count(document)
      and to.count(document)
        == from.count(document) - step.needs.count(document) + step.gives.count(document)
  }
}

// How many of a document a shipment holds after these steps.
pub spec fn held(net: Net, run: [Step], document: Document) -> Int {
  net.start.count(document) + run.sum(step => effect(step, document))
}

pub spec fn holds_at_least(net: Net, run: [Step], documents: Bag) -> Bool {
  every document: Document { held(net, run, document) >= documents.count(document) }
}

pub spec fn holds_exactly(net: Net, run: [Step], documents: Bag) -> Bool {
  every document: Document { held(net, run, document) == documents.count(document) }
}

pub spec fn can_follow(net: Net, run: [Step], step: Step) -> Bool {
  net.steps.has(step) and holds_at_least(net, run, step.needs)
}

// Whether a shipment can take these steps from the start.
pub spec fn is_run(net: Net, run: [Step]) -> Bool {
  last = run.last() else return true
  before = run[..run.size - 1]
  is_run(net, before) and can_follow(net, before, last)
}

pub spec fn is_closed(net: Net, run: [Step]) -> Bool {
  any end in net.ends { holds_at_least(net, run, end) }
}

pub spec fn is_at_end(net: Net, run: [Step]) -> Bool {
  any end in net.ends { holds_exactly(net, run, end) }
}

pub spec fn finishes_within(net: Net, run: [Step], limit: Int) -> Bool {
  decreases limit

  if is_at_end(net, run) { return true }
  if limit <= 0 { return false }
  any step in net.steps {
    can_follow(net, run, step) and finishes_within(net, run + [step], limit - 1)
  }
}

pub spec fn can_finish(net: Net, run: [Step]) -> Bool {
  any patience: Patience {
    patience.steps >= 0 and finishes_within(net, run, patience.steps)
  }
}

pub spec fn leaves_nothing(net: Net, run: [Step]) -> Bool {
  if is_closed(net, run) { is_at_end(net, run) } else { true }
}

// Whatever has happened, some ending can still be reached, and a closed shipment is at one exactly.
pub spec fn is_sound(net: Net) -> Bool {
  every run: Run {
    if is_run(net, run.steps) {
      can_finish(net, run.steps) and leaves_nothing(net, run.steps)
    }
  }
}

pub proof fn ends_are_told_apart(net: Net, run: [Step], holds: Bag) {
  require holds_exactly(net, run, holds)
  claim is_at_end(net, run) == net.ends.has(holds)

  prove every end in net.ends {
    if holds_exactly(net, run, end) { end == holds }
  } by {
    bag.same_counts_are_equal(end, holds)
  }
}

pub proof fn finishing_is_enough(net: Net, run: [Step], patience: Patience) {
  require patience.steps >= 0, finishes_within(net, run, patience.steps)
  claim can_finish(net, run)
}

pub proof fn step_back(net: Net, run: [Step], step: Step) {
  require can_follow(net, run, step), can_finish(net, run + [step])
  claim can_finish(net, run)

  prove every patience: Patience {
    if patience.steps >= 0 and finishes_within(net, run + [step], patience.steps) {
      can_finish(net, run)
    }
  } by {
    finishing_is_enough(net, run, Patience { steps: patience.steps + 1 })
  }
}

pub proof fn use_soundness(net: Net, run: Run) {
  require is_sound(net), is_run(net, run.steps)
  claim can_finish(net, run.steps) and leaves_nothing(net, run.steps)
}

// The harms that a clerk fears, stated without the definitions of finishing: a sound workflow never
// grinds to a halt before an ending, and never closes with one paper too many.
pub proof fn sound_workflows_do_no_harm(net: Net, run: Run) {
  require is_sound(net), is_run(net, run.steps)
  claim (any end in net.ends { holds_exactly(net, run.steps, end) })
    or any step in net.steps { holds_at_least(net, run.steps, step.needs) }
  claim if is_closed(net, run.steps) {
    any end in net.ends {
      every document: Document { held(net, run.steps, document) == end.count(document) }
    }
  }
}

// The workflow as it would be with just this ending.
pub spec fn aimed_at(net: Net, end: Bag) -> Net { Net { ..net, ends: [end] } }

pub proof fn aiming_keeps_runs(net: Net, end: Bag, run: [Step]) {
  claim is_run(aimed_at(net, end), run) == is_run(net, run)

  if not run.is_empty() { aiming_keeps_runs(net, end, run[..run.size - 1]) }
}

// Whether a shipment can take this step after the run, and could finish until it did.
pub spec fn loses(net: Net, run: [Step], step: Step) -> Bool {
  is_run(net, run)
    and holds_at_least(net, run, step.needs)
    and can_finish(net, run)
    and not can_finish(net, run + [step])
}

pub spec fn can_lose(net: Net, step: Step) -> Bool {
  any run: Run { loses(net, run.steps, step) }
}

// Whether a step can take a shipment from where it could reach this ending to where it can't.
pub spec fn rules_out(net: Net, step: Step, end: Bag) -> Bool { can_lose(aimed_at(net, end), step) }

pub spec fn steps_of(net: Net, route: [Size]) -> [Step] {
  last = route.last() else return []
  before = steps_of(net, route[..route.size - 1])
  if last < net.steps.size { before + [net.steps[last]] } else { before }
}

// Whether a shipment can take the steps with these numbers, and then holds just these documents.
pub spec fn leads_to(net: Net, route: [Size], documents: Bag) -> Bool {
  (every step in route { step < net.steps.size })
    and is_run(net, steps_of(net, route))
    and holds_exactly(net, steps_of(net, route), documents)
}

pub spec fn mentions(net: Net, document: Document) -> Bool {
  net.start.count(document) > 0
    or (any end in net.ends { end.count(document) > 0 })
    or any step in net.steps {
      step.needs.count(document) > 0 or step.gives.count(document) > 0
    }
}

pub spec fn is_known(net: Net, documents: Bag) -> Bool {
  every document: Document { documents.count(document) == 0 or mentions(net, document) }
}

pub proof fn only_mentioned_are_held(net: Net, run: [Step]) {
  require is_run(net, run)
  claim every document: Document { mentions(net, document) or held(net, run, document) == 0 }

  if not run.is_empty() { only_mentioned_are_held(net, run[..run.size - 1]) }
}
