// Why a net behaves the same once a companion is left out. Each run of either has an image in the
// other, step for step, that holds the same apart from that paper.
part of simplify

spec fn is_bag_without(documents: Bag, paper: Document, rest: Bag) -> Bool {
  every each: Document {
    rest.count(each) == if each == paper { 0 } else { documents.count(each) }
  }
}

spec fn is_step_without(step: Step, paper: Document, small_step: Step) -> Bool {
  is_bag_without(step.needs, paper, small_step.needs)
    and is_bag_without(step.gives, paper, small_step.gives)
}

spec fn is_net_without(net: Net, small: Net, paper: Document) -> Bool {
  is_bag_without(net.start, paper, small.start)
    and small.ends == net.ends
    and (every step in net.steps {
      any small_step in small.steps { is_step_without(step, paper, small_step) }
    })
    and every small_step in small.steps {
      any step in net.steps { is_step_without(step, paper, small_step) }
    }
}

spec fn are_in_step(net: Net, run: [Step], small: Net, image: [Step], paper: Document) -> Bool {
  is_run(net, run)
    and is_run(small, image)
    and held(net, run, paper) >= 0
    and every each: Document {
      held(small, image, each) == if each == paper { 0 } else { held(net, run, each) }
    }
}

proof fn image_keeps_up(
  net: Net,
  run: [Step],
  small: Net,
  image: [Step],
  paper: Document,
  step: Step,
  small_step: Step,
) {
  require are_in_step(net, run, small, image, paper), is_step_without(step, paper, small_step)
  require can_follow(net, run, step), small.steps.has(small_step)
  claim can_follow(small, image, small_step)
  claim are_in_step(net, run + [step], small, image + [small_step], paper)
}

proof fn use_companion(net: Net, run: Run, paper: Document) {
  require is_companion(net, paper), is_run(net, run.steps)
  claim is_companion_after(net, run.steps, paper)
}

proof fn run_keeps_up(
  net: Net,
  run: [Step],
  small: Net,
  image: [Step],
  paper: Document,
  step: Step,
  small_step: Step,
) {
  require are_in_step(net, run, small, image, paper), is_step_without(step, paper, small_step)
  require can_follow(small, image, small_step), net.steps.has(step), is_companion(net, paper)
  claim can_follow(net, run, step)
  claim are_in_step(net, run + [step], small, image + [small_step], paper)

  use_companion(net, Run { steps: run }, paper)
}

spec fn run_without(small: Net, run: [Step], paper: Document) -> [Step] {
  last = run.last() else return []
  small_step = small.steps.first_where(each => is_step_without(last, paper, each)) else last
  run_without(small, run[..run.size - 1], paper) + [small_step]
}

spec fn run_with(net: Net, image: [Step], paper: Document) -> [Step] {
  last = image.last() else return []
  step = net.steps.first_where(each => is_step_without(each, paper, last)) else last
  run_with(net, image[..image.size - 1], paper) + [step]
}

proof fn run_without_is_in_step(net: Net, small: Net, run: [Step], paper: Document) {
  require is_net_without(net, small, paper), is_run(net, run)
  claim are_in_step(net, run, small, run_without(small, run, paper), paper)

  last = run.last() else return
  before = run[..run.size - 1]
  run_without_is_in_step(net, small, before, paper)
  if small.steps.first_where(each => is_step_without(last, paper, each)) is some(small_step) {
    image_keeps_up(net, before, small, run_without(small, before, paper), paper, last, small_step)
  }
}

proof fn run_with_is_in_step(net: Net, small: Net, image: [Step], paper: Document) {
  require is_net_without(net, small, paper), is_companion(net, paper), is_run(small, image)
  claim are_in_step(net, run_with(net, image, paper), small, image, paper)

  last = image.last() else return
  before = image[..image.size - 1]
  run_with_is_in_step(net, small, before, paper)
  if net.steps.first_where(each => is_step_without(each, paper, last)) is some(step) {
    run_keeps_up(net, run_with(net, before, paper), small, before, paper, step, last)
  }
}

proof fn end_in_step(net: Net, run: [Step], small: Net, image: [Step], paper: Document) {
  require small.ends == net.ends,
    is_companion(net, paper),
    are_in_step(net, run, small, image, paper)
  claim is_at_end(net, run) == is_at_end(small, image)
  claim is_closed(net, run) == is_closed(small, image)
}

proof fn image_finishes_too(
  net: Net,
  run: [Step],
  small: Net,
  image: [Step],
  paper: Document,
  limit: Int,
) {
  require is_net_without(net, small, paper), is_companion(net, paper)
  require are_in_step(net, run, small, image, paper), finishes_within(net, run, limit)
  claim can_finish(small, image)
  decreases limit

  if is_at_end(net, run) { return }

  prove every step in net.steps {
    if can_follow(net, run, step) and finishes_within(net, run + [step], limit - 1) {
      can_finish(small, image)
    }
  } by {
    prove every small_step in small.steps {
      if is_step_without(step, paper, small_step) { can_finish(small, image) }
    } by {
      image_keeps_up(net, run, small, image, paper, step, small_step)
      image_finishes_too(net, run + [step], small, image + [small_step], paper, limit - 1)
      soundness.step_back(small, image, small_step)
    }
  }
}

proof fn run_finishes_too(
  net: Net,
  run: [Step],
  small: Net,
  image: [Step],
  paper: Document,
  limit: Int,
) {
  require is_net_without(net, small, paper), is_companion(net, paper)
  require are_in_step(net, run, small, image, paper), finishes_within(small, image, limit)
  claim can_finish(net, run)
  decreases limit

  if is_at_end(small, image) { return }

  prove every small_step in small.steps {
    if can_follow(small, image, small_step)
        and finishes_within(small, image + [small_step], limit - 1) {
      can_finish(net, run)
    }
  } by {
    prove every step in net.steps {
      if is_step_without(step, paper, small_step) { can_finish(net, run) }
    } by {
      run_keeps_up(net, run, small, image, paper, step, small_step)
      run_finishes_too(net, run + [step], small, image + [small_step], paper, limit - 1)
      soundness.step_back(net, run, step)
    }
  }
}

proof fn finish_in_step(net: Net, run: [Step], small: Net, image: [Step], paper: Document) {
  require is_net_without(net, small, paper), is_companion(net, paper)
  require are_in_step(net, run, small, image, paper)
  claim can_finish(net, run) == can_finish(small, image)
  claim leaves_nothing(net, run) == leaves_nothing(small, image)

  end_in_step(net, run, small, image, paper)
  prove every patience: Patience {
    if finishes_within(net, run, patience.steps) { can_finish(small, image) }
  } by {
    image_finishes_too(net, run, small, image, paper, patience.steps)
  }

  prove every patience: Patience {
    if finishes_within(small, image, patience.steps) { can_finish(net, run) }
  } by {
    run_finishes_too(net, run, small, image, paper, patience.steps)
  }
}

proof fn leaving_out_hides_no_fault(net: Net, small: Net, paper: Document) {
  require is_net_without(net, small, paper), is_companion(net, paper)
  claim if is_sound(small) { is_sound(net) }

  if not is_sound(small) { return }
  prove every run: Run {
    if is_run(net, run.steps) {
      can_finish(net, run.steps) and leaves_nothing(net, run.steps)
    }
  } by {
    image = Run { steps: run_without(small, run.steps, paper) }
    run_without_is_in_step(net, small, run.steps, paper)
    finish_in_step(net, run.steps, small, image.steps, paper)
  }
}

proof fn leaving_out_adds_no_fault(net: Net, small: Net, paper: Document) {
  require is_net_without(net, small, paper), is_companion(net, paper)
  claim if is_sound(net) { is_sound(small) }

  if not is_sound(net) { return }
  prove every image: Run {
    if is_run(small, image.steps) {
      can_finish(small, image.steps) and leaves_nothing(small, image.steps)
    }
  } by {
    run = Run { steps: run_with(net, image.steps, paper) }
    run_with_is_in_step(net, small, image.steps, paper)
    finish_in_step(net, run.steps, small, image.steps, paper)
  }
}

proof fn leaving_out_keeps_from(net: Net, small: Net, paper: Document, goal: Bag) {
  require is_net_without(net, small, paper), never_holds(small, goal), goal.count(paper) == 0
  claim never_holds(net, goal)

  prove every run: Run {
    if is_run(net, run.steps) and holds_at_least(net, run.steps, goal) { false }
  } by {
    run_without_is_in_step(net, small, run.steps, paper)
  }
}

proof fn leaving_out_keeps_dead_ends(net: Net, small: Net, paper: Document) {
  require is_net_without(net, small, paper), every end in net.ends { end.count(paper) == 0 }
  claim keeps_dead_ends(net, small)

  prove every from: Bag {
    every goal: Bag {
      if is_known(small, from)
          and is_known(small, goal)
          and never_holds(restarted(small, from), goal) {
        never_holds(restarted(net, from), goal)
      }
    }
  } by {
    leaving_out_keeps_from(restarted(net, from), restarted(small, from), paper, goal)
  }
}

proof fn leaving_out_loses_alike(
  net: Net,
  small: Net,
  paper: Document,
  step: Step,
  small_step: Step,
) {
  require is_net_without(net, small, paper), is_companion(net, paper)
  require net.steps.has(step), small.steps.has(small_step), is_step_without(step, paper, small_step)
  claim can_lose(net, step) == can_lose(small, small_step)

  prove every run: Run {
    if loses(net, run.steps, step) { can_lose(small, small_step) }
  } by {
    image = Run { steps: run_without(small, run.steps, paper) }
    run_without_is_in_step(net, small, run.steps, paper)
    image_keeps_up(net, run.steps, small, image.steps, paper, step, small_step)
    finish_in_step(net, run.steps, small, image.steps, paper)
    finish_in_step(net, run.steps + [step], small, image.steps + [small_step], paper)
  }

  prove every image: Run {
    if loses(small, image.steps, small_step) { can_lose(net, step) }
  } by {
    run = Run { steps: run_with(net, image.steps, paper) }
    run_with_is_in_step(net, small, image.steps, paper)
    run_keeps_up(net, run.steps, small, image.steps, paper, step, small_step)
    finish_in_step(net, run.steps, small, image.steps, paper)
    finish_in_step(net, run.steps + [step], small, image.steps + [small_step], paper)
  }
}

proof fn aiming_keeps_companion(net: Net, end: Bag, paper: Document) {
  require is_companion(net, paper), net.ends.has(end)
  claim is_companion(aimed_at(net, end), paper)

  aimed = aimed_at(net, end)
  prove every run: Run {
    if is_run(aimed, run.steps) { is_companion_after(aimed, run.steps, paper) }
  } by {
    soundness.aiming_keeps_runs(net, end, run.steps)
  }
}

proof fn leaving_out_keeps_each_loss(net: Net, small: Net, paper: Document) {
  require is_net_without(net, small, paper),
    is_companion(net, paper),
    small.steps.size == net.steps.size
  require every at, step in net.steps { is_step_without(step, paper, small.steps[at]) }
  claim keeps_each_loss(net, small)

  prove every end in net.ends {
    every at, step in net.steps {
      rules_out(net, step, end) == rules_out(small, small.steps[at], end)
    }
  } by {
    aiming_keeps_companion(net, end, paper)
    leaving_out_loses_alike(aimed_at(net, end), aimed_at(small, end), paper, step, small.steps[at])
  }
}
