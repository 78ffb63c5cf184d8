// Confirms that a shipment can never come to hold some documents. Its states may be endless, so
// the evidence is a list of ceilings that it always stays under.
import ./bag { Bag, Document }
import ./net { Net, Step }
import ./plenty { is_plenty }
import ./soundness { Run, held, holds_at_least, is_known, is_run, mentions }
import ./unsoundness { never_holds, restarted }

part proofs/ceilings

// Plenty of a document means no limit on it. For each step that can happen under this ceiling, in
// order, `next` has the position of the one that the shipment is under afterward.
pub data Ceiling { limit: Bag, next: List<Size> }

// Checking the steps costs as much as a search, so the faults share one of these.
pub type Ceilings { pub readonly net: Net, known: Set<Document>, list: List<Ceiling> }
  claim every document in @known { mentions(@net, document) }
  claim every ceiling in @list { is_sealed(@net, @list, ceiling) }

// Returns none if a step leads out from under them.
pub fn Ceilings.of(net: Net, take list: List<Ceiling>) -> Ceilings? {
  claim if succeeds and result is some(ceilings) { ceilings.net == net }

  for ceiling in list {
    if not check_ceiling(net, list, ceiling) { return none }
  }

  Ceilings { net, known: net.documents(), list }
}

fn check_ceiling(net: Net, list: [Ceiling], ceiling: Ceiling) -> Bool {
  claim if succeeds and result { is_sealed(net, list, ceiling) }

  var moves = 0
  for index, step in net.steps {
    invariant every i in 0..index { stays_under(list, ceiling, net.steps[i]) }

    after = plenty.after(step, ceiling.limit) else continue
    position = ceiling.next.get(moves) else return false
    next = list.get(position) else return false
    if not next.limit.covers(after) { return false }
    moves += 1
  }

  moves == ceiling.next.size
}

pub fn Ceilings.knows(self, documents: Bag) -> Bool {
  claim if result { is_known(@net, documents) }

  documents.piles.all(pile => @known.has(pile.document))
}

// Whether the ceilings keep a shipment that holds `from` away from every one of these goals.
pub fn Ceilings.rule_out(self, from: Bag, goals: [Bag]) -> Bool {
  claim if result {
    every goal in goals { never_holds(restarted(@net, from), goal) }
  }

  first: Size = @list.find_where(ceiling => ceiling.limit == from) else return false
  var ahead = Set.of([first]), done: Size = 0
  while done < ahead.size {
    invariant ahead.has(first) and done <= ahead.size
    invariant every i in 0..done { is_clear(@list, ahead, goals, ahead.key_at(i)) }

    ceiling = @list.get(ahead.key_at(done)) else return false
    if goals.any(goal => ceiling.limit.covers(goal)) { return false }
    ahead.extend(ceiling.next)
    done += 1
  }

  proof sealed_ceilings_hold(restarted(@net, from), @list, ahead, goals, first)
  true
}
