// Why a step can put an ending out of reach just when its stand-in can. Most lemmas here are used
// on a net that's aimed at one ending, where finishing means reaching that one.
part of simplify

spec fn stand_in_rules_out(net: Net, stand_in: Size?, end: Bag) -> Bool {
  stand_in is some(at) and at < net.steps.size and rules_out(net, net.steps[at], end)
}

// Each step rules out the same endings as the one at its position in the small net.
spec fn keeps_each_loss(net: Net, small: Net) -> Bool {
  small.ends == net.ends and small.steps.size == net.steps.size and every end in net.ends {
    every at, step in net.steps {
      rules_out(net, step, end) == rules_out(small, small.steps[at], end)
    }
  }
}

// The small net lacks the step at `removed`, and the heir rules out what that did.
spec fn hands_over(net: Net, small: Net, removed: Size, heir: Size?) -> Bool {
  small.ends == net.ends and small.steps.size == net.steps.size - 1 and every end in net.ends {
    every at in 0..net.steps.size {
      rules_out(net, net.steps[at], end)
        == stand_in_rules_out(small, renumbered(at, removed, heir), end)
    }
  }
}

proof fn fusion_keeps_finishing(
  net: Net,
  small: Net,
  run: [Step],
  image: [Step],
  follower: Step,
  sets: Int,
) {
  require is_fusion(net, small, follower), is_run(net, run)
  require has_backlog(net, run, follower, sets), is_ahead(net, run, image, follower, sets)
  claim can_finish(net, run) == can_finish(small, image)

  if can_finish(small, image) { finish_after_backlog(net, small, run, image, follower, sets) }
  prove every patience: Patience {
    if finishes_within(net, run, patience.steps) { can_finish(small, image) }
  } by {
    keep_ahead_within(net, small, run, image, follower, sets, patience.steps)
  }
}

proof fn fusion_loses_alike(
  net: Net,
  small: Net,
  run: [Step],
  image: [Step],
  follower: Step,
  sets: Int,
  step: Step,
  fused: Step,
) {
  require is_fusion(net, small, follower), is_run(net, run), is_run(small, image)
  require has_backlog(net, run, follower, sets), is_ahead(net, run, image, follower, sets)
  require can_follow(net, run, step), step != follower, is_fused(step, follower, fused)
  claim loses(net, run, step) == loses(small, image, fused)

  now = if step.gives.covers(follower.needs) { sets + 1 } else { sets }
  fused_step_keeps_ahead(net, run, image, follower, sets, step, fused)
  fusion_keeps_finishing(net, small, run, image, follower, sets)
  fusion_keeps_finishing(net, small, run + [step], image + [fused], follower, now)
}

proof fn follower_loses_nothing(net: Net, small: Net, follower: Step) {
  require is_fusion(net, small, follower)
  claim not can_lose(net, follower)

  prove every run: Run {
    if loses(net, run.steps, follower) { false }
  } by {
    image = fused_run(small, run.steps, follower)
    sets = backlog(run.steps, follower)
    fused_run_is_ahead(net, small, run.steps, follower)
    follower_catches_up(net, run.steps, image, follower, sets)
    fusion_keeps_finishing(net, small, run.steps, image, follower, sets)
    fusion_keeps_finishing(net, small, run.steps + [follower], image, follower, sets - 1)
  }
}

proof fn fusion_hides_no_loss(net: Net, small: Net, follower: Step, step: Step, fused: Step) {
  require is_fusion(net, small, follower), is_fused(step, follower, fused)
  require net.steps.has(step), step != follower
  claim if can_lose(net, step) { can_lose(small, fused) }

  prove every run: Run {
    if loses(net, run.steps, step) { can_lose(small, fused) }
  } by {
    image = Run { steps: fused_run(small, run.steps, follower) }
    sets = backlog(run.steps, follower)
    fused_run_is_ahead(net, small, run.steps, follower)
    fusion_loses_alike(net, small, run.steps, image.steps, follower, sets, step, fused)
  }
}

proof fn fusion_adds_no_loss(net: Net, small: Net, follower: Step, step: Step, fused: Step) {
  require is_fusion(net, small, follower), is_fused(step, follower, fused)
  require net.steps.has(step), step != follower
  claim if can_lose(small, fused) { can_lose(net, step) }

  prove every image: Run {
    if loses(small, image.steps, fused) { can_lose(net, step) }
  } by {
    match_run(net, small, image.steps)
    prove every run: Run {
      if is_run(net, run.steps) and is_level(net, run.steps, image.steps) { can_lose(net, step) }
    } by {
      level_has_no_backlog(net, small, run.steps, image.steps, follower)
      fusion_loses_alike(net, small, run.steps, image.steps, follower, 0, step, fused)
    }
  }
}

proof fn fusion_hands_over(net: Net, small: Net, removed: Size) {
  require removed < net.steps.size, small.steps.size == net.steps.size - 1
  require is_fusion(net, small, net.steps[removed])
  require every at, fused in small.steps {
    is_fused(net.steps[if at < removed { at } else { at + 1 }], net.steps[removed], fused)
  }

  require is_unique(net, removed)
  claim hands_over(net, small, removed, none)

  follower = net.steps[removed]
  prove every end in net.ends {
    every at in 0..net.steps.size {
      rules_out(net, net.steps[at], end)
        == stand_in_rules_out(small, renumbered(at, removed, none), end)
    }
  } by {
    if at == removed {
      follower_loses_nothing(aimed_at(net, end), aimed_at(small, end), follower)
    } else {
      fused = small.steps[if at < removed { at } else { at - 1 }]
      fusion_hides_no_loss(aimed_at(net, end), aimed_at(small, end), follower, net.steps[at], fused)
      fusion_adds_no_loss(aimed_at(net, end), aimed_at(small, end), follower, net.steps[at], fused)
    }
  }
}

proof fn imitators_lose_alike(one: Net, other: Net, run: [Step], image: [Step], step: Step) {
  require can_imitate(one, other), can_imitate(other, one)
  require is_run(one, run), is_level(one, run, image), loses(other, image, step)
  claim loses(one, run, step)

  if can_finish(one, run + [step]) { imitate(other, one, image + [step], run + [step]) }
}

proof fn imitators_share_losses(one: Net, other: Net, step: Step) {
  require can_imitate(one, other), can_imitate(other, one)
  claim if can_lose(other, step) { can_lose(one, step) }

  prove every image: Run {
    if loses(other, image.steps, step) { can_lose(one, step) }
  } by {
    match_run(one, other, image.steps)
    prove every run: Run {
      if is_run(one, run.steps) and is_level(one, run.steps, image.steps) { can_lose(one, step) }
    } by {
      imitators_lose_alike(one, other, run.steps, image.steps, step)
    }
  }
}

proof fn idling_loses_nothing(net: Net, step: Step) {
  require step.gives == step.needs
  claim not can_lose(net, step)

  prove every run: Run {
    if loses(net, run.steps, step) { false }
  } by {
    finish_alike(net, run.steps, net, run.steps + [step])
  }
}

proof fn thinning_hands_over(net: Net, small: Net, removed: Size, heir: Size?) {
  require removed < net.steps.size, small.steps.size == net.steps.size - 1
  require every at, step in small.steps {
    step == net.steps[if at < removed { at } else { at + 1 }]
  }

  require can_imitate(net, small), can_imitate(small, net), is_heir(net, removed, heir)
  claim hands_over(net, small, removed, heir)

  prove every end in net.ends {
    every at in 0..net.steps.size {
      rules_out(net, net.steps[at], end)
        == stand_in_rules_out(small, renumbered(at, removed, heir), end)
    }
  } by {
    // Each net can imitate the other, so this goes both ways.
    imitators_share_losses(aimed_at(net, end), aimed_at(small, end), net.steps[at])
    imitators_share_losses(aimed_at(small, end), aimed_at(net, end), net.steps[at])
    if at == removed and heir is none { idling_loses_nothing(aimed_at(net, end), net.steps[at]) }
  }
}

proof fn lose_alike(net: Net, run: [Step], other: Net, image: [Step], step: Step) {
  require other.steps == net.steps, other.ends == net.ends, hold_alike(net, run, other, image)
  require loses(net, run, step), is_run(other, image)
  claim can_lose(other, step)

  if can_finish(other, image + [step]) { finish_alike(other, image + [step], net, run + [step]) }
}

// A way to an ending has to take the first step at some time, and may as well begin with it.
proof fn first_keeps_finishing_within(net: Net, first: Step, run: [Step], limit: Int) {
  require has_sole_use(net, first), can_follow(net, run, first), finishes_within(net, run, limit)
  claim can_finish(net, run + [first])
  decreases limit

  some_document = first.needs.piles[0].document
  prove first.needs.count(some_document) > 0
  prove every step in net.steps {
    if step != first
        and can_follow(net, run, step)
        and finishes_within(net, run + [step], limit - 1) {
      can_finish(net, run + [first])
    }
  } by {
    first_keeps_finishing_within(net, first, run + [step], limit - 1)
    finish_alike(net, run + [step] + [first], net, run + [first] + [step])
    soundness.step_back(net, run + [first], step)
  }
}

proof fn first_can_swap(net: Net, first: Step, run: [Step], step: Step) {
  require has_sole_use(net, first), step != first
  require can_follow(net, run, first), can_follow(net, run, step)
  claim can_follow(net, run + [step], first) and can_follow(net, run + [first], step)
  claim hold_alike(net, run + [step] + [first], net, run + [first] + [step])
}

proof fn first_can_precede_loss(net: Net, first: Step, run: [Step], step: Step) {
  require has_sole_use(net, first), can_follow(net, run, first)
  require net.steps.has(step), loses(net, run, step)
  claim loses(net, run + [first], step)

  prove every patience: Patience {
    if finishes_within(net, run, patience.steps) { can_finish(net, run + [first]) }
  } by {
    first_keeps_finishing_within(net, first, run, patience.steps)
  }

  first_can_swap(net, first, run, step)
  if can_finish(net, run + [first] + [step]) {
    finish_alike(net, run + [first] + [step], net, run + [step] + [first])
    soundness.step_back(net, run + [step], first)
  }
}

proof fn head_start_hides_no_loss(net: Net, later: Net, first: Step, step: Step) {
  require is_head_start(net, later, first), net.steps.has(step)
  claim if can_lose(net, step) { can_lose(later, step) }

  prove every run: Run {
    if loses(net, run.steps, step) { can_lose(later, step) }
  } by {
    image = without_first(first, run.steps)
    first_can_be_skipped(net, later, first, run.steps)
    if run.steps.has(first) {
      lose_alike(net, run.steps, later, image, step)
    } else {
      // The run takes the first step now.
      first_can_precede_loss(net, first, run.steps, step)

      // It's then level with its image.
      lose_alike(net, run.steps + [first], later, image, step)
    }
  }
}

proof fn head_start_adds_no_loss(net: Net, later: Net, first: Step, step: Step) {
  require is_head_start(net, later, first)
  claim if can_lose(later, step) { can_lose(net, step) }

  prove every image: Run {
    if loses(later, image.steps, step) { can_lose(net, step) }
  } by {
    first_can_go_before(net, later, first, image.steps)
    lose_alike(later, image.steps, net, with_first(first, image.steps), step)
  }
}

proof fn head_start_keeps_each_loss(net: Net, later: Net, first: Step) {
  require is_head_start(net, later, first)
  claim keeps_each_loss(net, later)

  prove every end in net.ends {
    every step in net.steps { rules_out(net, step, end) == rules_out(later, step, end) }
  } by {
    head_start_hides_no_loss(aimed_at(net, end), aimed_at(later, end), first, step)
    head_start_adds_no_loss(aimed_at(net, end), aimed_at(later, end), first, step)
  }
}
