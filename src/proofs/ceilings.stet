// If no step leads out from under the ceilings, then no run does.
part of ceilings

// Whether a step from under one limit always ends up under the other.
spec fn has_room(limit: Bag, step: Step, next: Bag) -> Bool {
  every document: Document {
    is_plenty(next, document)
      or (not is_plenty(limit, document)
        and next.count(document) >= limit.count(document) + soundness.effect(step, document))
  }
}

spec fn stays_under(list: [Ceiling], ceiling: Ceiling, step: Step) -> Bool {
  not ceiling.limit.covers(step.needs) or any next in ceiling.next {
    next < list.size and has_room(ceiling.limit, step, list[next].limit)
  }
}

spec fn is_sealed(net: Net, list: [Ceiling], ceiling: Ceiling) -> Bool {
  every step in net.steps { stays_under(list, ceiling, step) }
}

// Whether a ceiling is too low for each goal, and leads only to those ahead.
spec fn is_clear(list: [Ceiling], ahead: Set<Size>, goals: [Bag], at: Size) -> Bool {
  at < list.size
    and (every next in list[at].next { ahead.has(next) })
    and every goal in goals { not list[at].limit.covers(goal) }
}

// The shipment starts under one of the ceilings ahead, and no step leads out from under them.
spec fn enclose(net: Net, list: [Ceiling], ahead: Set<Size>, first: Size) -> Bool {
  first < list.size and ahead.has(first) and list[first].limit == net.start and every at in ahead {
    at < list.size
      and is_sealed(net, list, list[at])
      and every next in list[at].next { ahead.has(next) }
  }
}

spec fn is_under(net: Net, run: [Step], limit: Bag) -> Bool {
  every document: Document {
    is_plenty(limit, document) or held(net, run, document) <= limit.count(document)
  }
}

spec fn ends_under(net: Net, run: [Step], list: [Ceiling], ahead: Set<Size>) -> Bool {
  any at in 0..list.size { ahead.has(at) and is_under(net, run, list[at].limit) }
}

proof fn runs_stay_under(net: Net, list: [Ceiling], ahead: Set<Size>, first: Size, run: [Step]) {
  require enclose(net, list, ahead, first), is_run(net, run)
  claim ends_under(net, run, list, ahead)

  if run.last() is some(last) {
    before = run[..run.size - 1]
    runs_stay_under(net, list, ahead, first, before)
    prove every at in 0..list.size {
      if ahead.has(at) and is_under(net, before, list[at].limit) {
        ends_under(net, run, list, ahead)
      }
    } by {
      prove stays_under(list, list[at], last)
      prove every next in list[at].next {
        if next < list.size and has_room(list[at].limit, last, list[next].limit) {
          ahead.has(next) and is_under(net, run, list[next].limit)
        }
      }
    }
  }
}

proof fn sealed_ceilings_hold(
  net: Net,
  list: [Ceiling],
  ahead: Set<Size>,
  goals: [Bag],
  first: Size,
) {
  require enclose(net, list, ahead, first)
  require every at in ahead {
    every goal in goals { not list[at].limit.covers(goal) }
  }

  claim every goal in goals { never_holds(net, goal) }

  prove every goal in goals {
    every run: Run {
      if is_run(net, run.steps) { not holds_at_least(net, run.steps, goal) }
    }
  } by {
    runs_stay_under(net, list, ahead, first, run.steps)
  }
}
