// What it means for warnings to be folded rightly, and why a blocked step can never happen.
part of warnings

spec fn has_source(net: Net, document: Document) -> Bool {
  net.start.count(document) > 0 or any step in net.steps { step.gives.count(document) > 0 }
}

spec fn has_every_source(net: Net, step: Step) -> Bool {
  every pile in step.needs.piles { has_source(net, pile.document) }
}

spec fn is_cut_off(net: Net, dead_steps: [Size], document: Document) -> Bool {
  net.start.count(document) == 0 and has_source(net, document) and every index, step in net.steps {
    if step.gives.count(document) > 0 { dead_steps.has(index) }
  }
}

spec fn is_knock_on(net: Net, dead_steps: [Size], index: Size) -> Bool {
  net.steps.get(index) is some(step)
    and has_every_source(net, step)
    and any pile in step.needs.piles { is_cut_off(net, dead_steps, pile.document) }
}

spec fn none_is_both(warnings: [Warning]) -> Bool {
  every warning in warnings {
    every other in warnings { not other.blocks.has(warning.step) }
  }
}

// The warnings name all of these steps and no others, and only block knock-ons.
pub spec fn are_folded(net: Net, dead_steps: [Size], warnings: [Warning]) -> Bool {
  none_is_both(warnings)
    and (every step in dead_steps {
      any warning in warnings { warning.step == step or warning.blocks.has(step) }
    })
    and every warning in warnings {
      dead_steps.has(warning.step) and every step in warning.blocks {
        dead_steps.has(step) and is_knock_on(net, dead_steps, step)
      }
    }
}

spec fn has_users(knock_ons: KnockOns, steps: Set<Size>, document: Document) -> Bool {
  users = knock_ons.get(document) else return true
  every user in users { steps.has(user) }
}

// Whether the set has each knock-on step that needs a cut-off document from this giver.
spec fn has_followers(net: Net, knock_ons: KnockOns, steps: Set<Size>, giver: Size) -> Bool {
  step = net.steps.get(giver) else return true
  every pile in step.gives.piles { has_users(knock_ons, steps, pile.document) }
}

// Whether a set can't have the source, and the followers of all that it has, without this step.
spec fn stems_from(net: Net, knock_ons: KnockOns, step: Size, source: Size) -> Bool {
  every steps: Set<Size> {
    if steps.has(source)
        and (every giver in steps { has_followers(net, knock_ons, steps, giver) }) {
      steps.has(step)
    }
  }
}

spec fn lists_what_stems(
  net: Net,
  knock_ons: KnockOns,
  dead_steps: [Size],
  warning: Warning,
) -> Bool {
  (every step in warning.blocks { dead_steps.has(step) and is_knock_on(net, dead_steps, step) })
    and every step in dead_steps {
      warning.blocks.has(step)
        == (step != warning.step and stems_from(net, knock_ons, step, warning.step))
    }
}

// Whether the warnings that name no missing document are true. Only the search vouches for those.
spec fn bare_warnings_hold(net: Net, warnings: [Warning]) -> Bool {
  every warning in warnings {
    if net.steps.get(warning.step) is some(step) and has_every_source(net, step) {
      never_holds(net, step.needs)
    }
  }
}

proof fn cut_off_papers_never_arrive(net: Net, dead_steps: [Size], warnings: [Warning], run: Run) {
  require are_folded(net, dead_steps, warnings), bare_warnings_hold(net, warnings)
  require is_run(net, run.steps)
  claim every document: Document {
    if is_cut_off(net, dead_steps, document) or not has_source(net, document) {
      held(net, run.steps, document) <= 0
    }
  }

  claim every index, step in net.steps {
    if dead_steps.has(index) { not holds_at_least(net, run.steps, step.needs) }
  }

  decreases run.steps.size

  if not run.steps.is_empty() {
    cut_off_papers_never_arrive(net, dead_steps, warnings, Run {
      steps: run.steps[..run.steps.size - 1],
    })
  }
}

// The harm that a clerk fears: a step that a shipment can take is passed off as blocked.
pub proof fn blocked_steps_never_happen(net: Net, dead_steps: [Size], warnings: [Warning]) {
  require are_folded(net, dead_steps, warnings), bare_warnings_hold(net, warnings)
  claim every warning in warnings {
    every step in warning.blocks { never_holds(net, net.steps[step].needs) }
  }

  prove every run: Run {
    if is_run(net, run.steps) {
      every index, step in net.steps {
        if dead_steps.has(index) { not holds_at_least(net, run.steps, step.needs) }
      }
    }
  } by {
    cut_off_papers_never_arrive(net, dead_steps, warnings, run)
  }
}
