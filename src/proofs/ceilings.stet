// If no step leads out from under the ceilings, then no run does.
part of ceilings

// Whether a step from under one limit always ends up under the other.
spec fn has_room(limit: Bag, step: Step, next: Bag) -> Bool {
  every document: Document {
    is_plenty(next, document)
      or (not is_plenty(limit, document)
        and next.count(document) >= limit.count(document) + soundness.effect(step, document))
  }
}

spec fn stays_under(ceilings: [Ceiling], limit: Bag, step: Step) -> Bool {
  not limit.covers(step.needs) or any next in ceilings { has_room(limit, step, next.limit) }
}

spec fn is_sealed(net: Net, goals: [Bag], ceilings: [Ceiling], limit: Bag) -> Bool {
  (every step in net.steps { stays_under(ceilings, limit, step) })
    and every goal in goals { not limit.covers(goal) }
}

spec fn are_sealed(net: Net, goals: [Bag], ceilings: [Ceiling]) -> Bool {
  ceilings.size > 0
    and ceilings[0].limit.covers(net.start)
    and every ceiling in ceilings { is_sealed(net, goals, ceilings, ceiling.limit) }
}

spec fn is_under(net: Net, run: [Step], limit: Bag) -> Bool {
  every document: Document {
    is_plenty(limit, document) or held(net, run, document) <= limit.count(document)
  }
}

spec fn ends_under(net: Net, run: [Step], ceilings: [Ceiling]) -> Bool {
  any ceiling in ceilings { is_under(net, run, ceiling.limit) }
}

proof fn limit_covers(net: Net, run: [Step], limit: Bag, documents: Bag) {
  require is_under(net, run, limit), holds_at_least(net, run, documents)
  claim limit.covers(documents)
}

proof fn runs_stay_under(net: Net, goals: [Bag], ceilings: [Ceiling], run: [Step]) {
  require are_sealed(net, goals, ceilings), is_run(net, run)
  claim ends_under(net, run, ceilings)

  if run.last() is some(last) {
    before = run[..run.size - 1]
    runs_stay_under(net, goals, ceilings, before)
    prove every ceiling in ceilings {
      if is_under(net, before, ceiling.limit) { ends_under(net, run, ceilings) }
    } by {
      limit_covers(net, before, ceiling.limit, last.needs)
      prove stays_under(ceilings, ceiling.limit, last)
      prove every next in ceilings {
        if has_room(ceiling.limit, last, next.limit) { is_under(net, run, next.limit) }
      }
    }
  } else {
    prove is_under(net, run, ceilings[0].limit)
  }
}

proof fn sealed_ceilings_hold(net: Net, goals: [Bag], ceilings: [Ceiling]) {
  require are_sealed(net, goals, ceilings)
  claim every goal in goals { never_holds(net, goal) }

  prove every goal in goals {
    every run: Run {
      if is_run(net, run.steps) { not holds_at_least(net, run.steps, goal) }
    }
  } by {
    runs_stay_under(net, goals, ceilings, run.steps)
    prove every ceiling in ceilings {
      if is_under(net, run.steps, ceiling.limit) and holds_at_least(net, run.steps, goal) { false }
    } by {
      limit_covers(net, run.steps, ceiling.limit, goal)
    }
  }
}
