// What it means for a fault to be real. Like those of soundness, these definitions are only for
// claims, and don't depend on how the program searches.
import ./bag { Bag, Document }
import ./faults { Fault }
import ./net { Net, Step }
import ./soundness {
  Patience, Run, can_finish, can_follow, effect, finishes_within, held, holds_at_least,
  holds_exactly, is_at_end, is_run, is_sound, leads_to, leaves_nothing, steps_of,
}

part proofs/unsoundness

pub spec data Rounds { count: Int }

// The workflow as it goes on from a shipment that holds these documents.
pub spec fn restarted(net: Net, from: Bag) -> Net { Net { ..net, start: from } }

// Whether no steps at all can bring a shipment these documents together.
pub spec fn never_holds(net: Net, documents: Bag) -> Bool {
  every run: Run {
    if is_run(net, run.steps) { not holds_at_least(net, run.steps, documents) }
  }
}

pub spec fn never_closes(net: Net) -> Bool {
  every end in net.ends { never_holds(net, end) }
}

// Whether a shipment never gets what a step needs, nor even one pile of it that's above the most.
pub spec fn waits_forever(net: Net, step: Step, most: Bag) -> Bool {
  never_holds(net, step.needs) and every pile in step.needs.piles {
    if most.count(pile.document) < pile.count { never_holds(net, Bag.of(pile)) }
  }
}

// Whether a shipment can never close, nor take a step that it has a document for, but a futile one.
pub spec fn is_stuck(net: Net, futile: [Size], most: Bag) -> Bool {
  never_closes(net) and every index, step in net.steps {
    if net.start.overlaps(step.needs) and not futile.has(index) { waits_forever(net, step, most) }
  }
}

pub spec fn repeated(cycle: [Step], rounds: Int) -> [Step] {
  if rounds <= 0 { [] } else { repeated(cycle, rounds - 1) + cycle }
}

// Whether a shipment can take these steps from the start, and gains just this, so many times over.
pub spec fn gains(net: Net, run: [Step], gain: Bag, times: Int) -> Bool {
  is_run(net, run) and every document: Document {
    held(net, run, document) == net.start.count(document) + times * gain.count(document)
  }
}

// Whether a shipment can go round this cycle any number of times, and gains this in each round.
pub spec fn repeats_forever(net: Net, cycle: [Size], gain: Bag) -> Bool {
  (every step in cycle { step < net.steps.size }) and every rounds: Rounds {
    if rounds.count >= 0 {
      gains(net, repeated(steps_of(net, cycle), rounds.count), gain, rounds.count)
    }
  }
}

pub spec fn is_real(net: Net, fault: Fault) -> Bool {
  leads_to(net, fault.route, fault.holds) and match fault.kind {
    :stuck(_, futile, most) => is_stuck(restarted(net, fault.holds), futile, most)
    :left_behind => {
      not net.ends.has(fault.holds) and any end in net.ends { fault.holds.covers(end) }
    }
    :endless(cycle, gain) => {
      gain.piles.size > 0 and repeats_forever(restarted(net, fault.holds), cycle, gain)
    }
  }
}

pub proof fn one_round_is_enough(net: Net, cycle: [Size], gain: Bag) {
  require every step in cycle { step < net.steps.size }
  require gains(net, steps_of(net, cycle), gain, 1)
  claim repeats_forever(net, cycle, gain)

  prove every rounds: Rounds {
    if rounds.count >= 0 {
      gains(net, repeated(steps_of(net, cycle), rounds.count), gain, rounds.count)
    }
  } by {
    rounds_add_up(net, steps_of(net, cycle), gain, rounds.count)
  }
}

// A step that's said to wait forever never gets its documents together.
pub proof fn waiting_is_forever(net: Net, fault: Fault) {
  require is_real(net, fault)
  claim if fault.kind is :stuck(_, futile, _) {
    every wait in net.waits(fault.holds, futile) {
      never_holds(restarted(net, fault.holds), net.steps[wait.step].needs)
    }
  }
}

// Whether no steps at all can bring a shipment as many of one document as this step needs.
spec fn never_arrives(net: Net, step: Step, document: Document) -> Bool {
  every run: Run {
    if is_run(net, run.steps) { held(net, run.steps, document) < step.needs.count(document) }
  }
}

proof fn short_piles_never_arrive(net: Net, step: Step, most: Bag) {
  require waits_forever(net, step, most)
  claim every document: Document {
    if most.count(document) < step.needs.count(document) { never_arrives(net, step, document) }
  }
}

// If a Waiting line leaves a missing paper out, those that it names can never arrive in full.
pub proof fn awaited_never_arrive(net: Net, fault: Fault) {
  require is_real(net, fault)
  claim if fault.kind is :stuck(_, futile, most) {
    every wait in net.waits(fault.holds, futile) {
      net.awaited(wait, most) == wait.missing.piles or every pile in net.awaited(wait, most) {
        never_arrives(restarted(net, fault.holds), net.steps[wait.step], pile.document)
      }
    }
  }

  :stuck(_, futile, most) = fault.kind else return
  later = restarted(net, fault.holds)
  prove every wait in net.waits(fault.holds, futile) {
    every document: Document {
      if most.count(document) < net.steps[wait.step].needs.count(document) {
        never_arrives(later, net.steps[wait.step], document)
      }
    }
  } by {
    short_piles_never_arrive(later, net.steps[wait.step], most)
  }
}

pub proof fn real_faults_are_unsound(net: Net, fault: Fault) {
  require is_real(net, fault)
  claim not is_sound(net)

  if not is_sound(net) { return }
  run = steps_of(net, fault.route)
  later = restarted(net, fault.holds)
  prove every patience: Patience {
    if finishes_within(net, run, patience.steps) { false }
  } by {
    match fault.kind {
      :stuck(_, _, _) => stuck_never_finishes(net, later, run, [], patience.steps)
      :left_behind => {
        // The route itself breaks the rule on leftovers.
        soundness.ends_are_told_apart(net, run, fault.holds)
      }
      :endless(cycle, gain) => {
        // A few rounds might only turn one ending into another.
        rounds = Rounds { count: Int.max_value() + 1 }
        detour = repeated(steps_of(later, cycle), rounds.count)
        gained = gain.piles[0].document
        prove gains(later, detour, gain, rounds.count) and gain.count(gained) > 0
        carry_on(net, later, run, detour)
        gain_is_left_behind(net, run, run + detour, gained, patience.steps)
      }
    }
  }
}
