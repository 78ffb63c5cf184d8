// Once a loop can create any number of a document, the search goes on with "plenty" of it, which no
// step uses up. That's Karp and Miller's ω. It's kept as the largest count, so it covers any need.
import ./bag { Bag, Document, TooMany }
import ./net { Net, Step }
import ./soundness { effect }

const plenty = Int.max_value()

pub spec fn is_plenty(state: Bag, document: Document) -> Bool { state.count(document) == plenty }

// Whether a shipment can hold exactly this.
pub fn is_exact(state: Bag) -> Bool { state.piles.all(pile => pile.count < plenty) }

// Fails if a real count has grown so large that it would pass for plenty.
pub fn check_exact(state: Bag) {
  if not is_exact(state) { fail TooMany {} }
}

// Like `Step.after`, for a state that may have plenty of some documents.
pub fn after(step: Step, state: Bag) -> Bag? {
  claim if succeeds { (result is not none) == state.covers(step.needs) }
  claim if succeeds and result is some(next) {
    every document: Document {
      next.count(document)
        == if is_plenty(state, document) {
          plenty
        } else {
          state.count(document) + effect(step, document)
        }
    }
  }

  if not state.covers(step.needs) { return none }
  endless = plentiful_part(state)
  counted = state.beyond(step.needs).beyond(endless).plus(step.gives.beyond(endless))
  check_exact(counted)
  counted.plus(endless)
}

pub fn plentiful_part(state: Bag) -> Bag {
  claim if succeeds {
    every document: Document {
      result.count(document) == if is_plenty(state, document) { plenty } else { 0 }
    }
  }

  var endless = Bag()
  for pile in state.piles {
    if pile.count == plenty { endless.add(pile.document, plenty) }
  }

  endless
}

// The state after a loop has made plenty of what it gains. Whatever a step can then make for free
// is plentiful too, and saying so at once saves exploring each order in which it could become so.
pub fn flooded(net: Net, take state: Bag, gain: Bag) -> Bag {
  _ = flood(edit state, gain)
  loop {
    var has_grown = false
    for step in net.steps {
      if is_free(step, state) and flood(edit state, step.made()) { has_grown = true }
    }

    if not has_grown { return state }
  }
}

// Whether a step can happen, and hands back all that it takes unless there's plenty of that.
fn is_free(step: Step, state: Bag) -> Bool {
  state.covers(step.needs)
    and step.used_up().piles.all(pile => state.count_of(pile.document) == plenty)
}

// Returns whether that changed anything.
fn flood(edit state: Bag, documents: Bag) -> Bool {
  scarce = documents.piles.filter(pile => state.count_of(pile.document) < plenty)
  for pile in scarce {
    state.add(pile.document, plenty - state.count_of(pile.document))
  }

  not scarce.is_empty()
}
