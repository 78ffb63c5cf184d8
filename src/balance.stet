// What several steps do to a shipment's papers in all, whatever their order.
import ./bag { Bag }
import ./net { Step }

// No document is in both bags.
pub type Balance {
  pub readonly gained: Bag,  // what the steps give beyond what they need
  pub readonly lost: Bag,    // what they need beyond what they give
}

pub fn Balance.of(steps: [Step]) -> Balance {
  var given = Bag(), needed = Bag()
  for step in steps {
    given = given.plus(step.gives)
    needed = needed.plus(step.needs)
  }

  between(given, needed)
}

// The balance once one of its steps is taken out.
pub fn Balance.without(take self, step: Step) -> Balance {
  between(@gained.plus(step.needs), @lost.plus(step.gives))
}

fn between(given: Bag, needed: Bag) -> Balance {
  Balance { gained: given.beyond(needed), lost: needed.beyond(given) }
}
