// Why a dead end of the simplified net is one of the original. A run of the original from there has
// an image in the small net, which holds at least as many of each document that's still known.
part of simplify

proof fn fusion_keeps_from(net: Net, small: Net, follower: Step, goal: Bag) {
  require is_fusion(net, small, follower), never_holds(small, goal)
  require not goal.overlaps(follower.needs)
  claim never_holds(net, goal)

  prove every run: Run {
    if is_run(net, run.steps) and holds_at_least(net, run.steps, goal) { false }
  } by {
    image = Run { steps: fused_run(small, run.steps, follower) }
    fused_run_is_ahead(net, small, run.steps, follower)
    prove is_run(small, image.steps) and holds_at_least(small, image.steps, goal)
  }
}

proof fn fusion_keeps_dead_ends(net: Net, small: Net, follower: Step) {
  require is_fusion(net, small, follower)
  claim keeps_dead_ends(net, small)

  prove every from: Bag {
    every goal: Bag {
      if is_known(small, from)
          and is_known(small, goal)
          and never_holds(restarted(small, from), goal) {
        never_holds(restarted(net, from), goal)
      }
    }
  } by {
    fusion_keeps_from(restarted(net, from), restarted(small, from), follower, goal)
  }
}

proof fn imitator_keeps_from(net: Net, small: Net, goal: Bag) {
  require can_imitate(small, net), never_holds(small, goal)
  claim never_holds(net, goal)

  prove every run: Run {
    if is_run(net, run.steps) and holds_at_least(net, run.steps, goal) { false }
  } by {
    match_run(small, net, run.steps)
  }
}

proof fn thinning_keeps_dead_ends(net: Net, small: Net) {
  require can_imitate(small, net), every step in small.steps { net.steps.has(step) }
  claim keeps_dead_ends(net, small)

  prove every from: Bag {
    every goal: Bag {
      if never_holds(restarted(small, from), goal) { never_holds(restarted(net, from), goal) }
    }
  } by {
    imitator_keeps_from(restarted(net, from), restarted(small, from), goal)
  }
}
