// Confirms that a shipment can never come to hold some documents. Its states may be endless, so
// the evidence is a list of ceilings that it always stays under.
import ./bag { Bag, Document }
import ./net { Net, Step }
import ./plenty { is_plenty }
import ./soundness { Run, held, holds_at_least, is_run }
import ./unsoundness { never_holds }

part proofs/ceilings

// Plenty of a document means no limit on it. For each step that can happen under this ceiling,
// `next` has the position of the one that the shipment is under afterward.
pub data Ceiling { limit: Bag, next: Map<Size, Size> }

// Whether the ceilings keep a shipment from every one of these goals. It starts under the first.
pub fn rule_out(net: Net, goals: [Bag], ceilings: [Ceiling]) -> Bool {
  claim if succeeds and result {
    every goal in goals { never_holds(net, goal) }
  }

  if ceilings.is_empty() or not ceilings[0].limit.covers(net.start) { return false }
  for at, ceiling in ceilings {
    invariant every i in 0..at { is_sealed(net, goals, ceilings, ceilings[i].limit) }

    if not check_ceiling(net, goals, ceilings, ceiling) { return false }
  }

  proof sealed_ceilings_hold(net, goals, ceilings)
  true
}

fn check_ceiling(net: Net, goals: [Bag], ceilings: [Ceiling], ceiling: Ceiling) -> Bool {
  claim if succeeds and result { is_sealed(net, goals, ceilings, ceiling.limit) }

  for index, step in net.steps {
    invariant every i in 0..index { stays_under(ceilings, ceiling.limit, net.steps[i]) }

    after = plenty.after(step, ceiling.limit) else continue
    position = ceiling.next.get(index) else return false
    next = ceilings.get(position) else return false
    if not next.limit.covers(after) { return false }
    prove has_room(ceiling.limit, step, next.limit)
  }

  not goals.any(goal => ceiling.limit.covers(goal))
}
