// Why a net is sound if its simplified form is. Each run of the original has an image in the small
// net, and the original can imitate the image's way to the end.
part of simplify

spec fn has_same_ends(net: Net, small: Net) -> Bool {
  small.start == net.start and small.end == net.end
}

// What `always_follows` finds out.
spec fn ends_safe_sequence(net: Net, follower: Step) -> Bool {
  net.steps.has(follower)
    and not follower.needs.is_empty()
    and not follower.gives.is_empty()
    and (every document: Document {
      if follower.needs.count(document) > 0 {
        net.start.count(document) == 0
          and net.end.count(document) == 0
          and follower.gives.count(document) == 0
      }
    })
    and every step in net.steps { step == follower or leaves_set_whole(step, follower) }
}

// The step takes none of the follower's documents, and gives one complete set of them or none.
spec fn leaves_set_whole(step: Step, follower: Step) -> Bool {
  every document: Document {
    needed = follower.needs.count(document)
    if needed > 0 {
      step.needs.count(document) == 0
        and step.gives.count(document) == if step.gives.covers(follower.needs) { needed } else { 0 }
    }
  }
}

spec fn is_fused(step: Step, follower: Step, fused: Step) -> Bool {
  if step.gives.covers(follower.needs) {
    fused.needs == step.needs and is_move(step.gives, follower, fused.gives)
  } else {
    fused == step
  }
}

spec fn is_fusion(net: Net, small: Net, follower: Step) -> Bool {
  has_same_ends(net, small)
    and ends_safe_sequence(net, follower)
    and (every step in net.steps {
      step == follower or any fused in small.steps { is_fused(step, follower, fused) }
    })
    and every fused in small.steps {
      any step in net.steps { is_fused(step, follower, fused) }
    }
}

// What `find_twin` finds out.
spec fn is_needless(net: Net, at: Int) -> Bool {
  require 0 <= at < net.steps.size

  step = net.steps[at]
  step.gives == step.needs or any i in 0..at { net.steps[i] == step }
}

// Only steps that repeat another, or that change nothing, are gone.
spec fn is_thinning(net: Net, small: Net) -> Bool {
  has_same_ends(net, small)
    and (every step in net.steps { small.steps.has(step) or step.gives == step.needs })
    and every step in small.steps { net.steps.has(step) }
}

// The image holds what the run would, if it took `step` this many more times.
spec fn is_ahead(net: Net, run: [Step], image: [Step], step: Step, times: Int) -> Bool {
  every document: Document {
    held(net, image, document) == held(net, run, document) + times * effect(step, document)
  }
}

spec fn is_level(net: Net, run: [Step], image: [Step]) -> Bool {
  every document: Document { held(net, image, document) == held(net, run, document) }
}

spec fn is_one_or_two_steps(net: Net, fused: Step) -> Bool {
  net.steps.has(fused) or any step in net.steps {
    any follower in net.steps {
      fused.needs == step.needs and is_move(step.gives, follower, fused.gives)
    }
  }
}

spec fn can_imitate(net: Net, small: Net) -> Bool {
  has_same_ends(net, small) and every fused in small.steps { is_one_or_two_steps(net, fused) }
}

proof fn imitate_within(net: Net, small: Net, run: [Step], image: [Step], limit: Int) {
  require can_imitate(net, small), is_level(net, run, image), finishes_within(small, image, limit)
  claim can_finish(net, run)
  decreases limit

  if holds_exactly(small, image, small.end) { return }

  prove every fused in small.steps {
    if can_follow(small, image, fused) and finishes_within(small, image + [fused], limit - 1) {
      can_finish(net, run)
    }
  } by {
    prove holds_at_least(net, run, fused.needs)
    if net.steps.has(fused) {
      imitate_within(net, small, run + [fused], image + [fused], limit - 1)
    } else {
      prove every step in net.steps {
        every follower in net.steps {
          if fused.needs == step.needs and is_move(step.gives, follower, fused.gives) {
            can_finish(net, run)
          }
        }
      } by {
        imitate_within(net, small, run + [step] + [follower], image + [fused], limit - 1)
        soundness.step_back(net, run + [step], follower)
        soundness.step_back(net, run, step)
      }
    }
  }
}

proof fn imitate(net: Net, small: Net, run: [Step], image: [Step]) {
  require can_imitate(net, small), is_level(net, run, image), can_finish(small, image)
  claim can_finish(net, run)

  prove every patience: Patience {
    if finishes_within(small, image, patience.steps) { can_finish(net, run) }
  } by {
    imitate_within(net, small, run, image, patience.steps)
  }
}

spec fn thinned(small: Net, run: [Step]) -> [Step] {
  last = run.last() else return []
  before = thinned(small, run[..run.size - 1])
  if small.steps.has(last) { before + [last] } else { before }
}

proof fn thinned_run_is_level(net: Net, small: Net, run: [Step]) {
  require is_thinning(net, small), is_run(net, run)
  claim is_run(small, thinned(small, run)) and is_level(net, run, thinned(small, run))

  if run.last() is some(last) {
    before = run[..run.size - 1]
    thinned_run_is_level(net, small, before)
  }
}

proof fn thinning_is_safe(net: Net, small: Net) {
  require is_thinning(net, small)
  claim if is_sound(small) { is_sound(net) }

  if not is_sound(small) { return }
  prove every run: Run {
    if is_run(net, run.steps) {
      can_finish(net, run.steps) and leaves_nothing(net, run.steps)
    }
  } by {
    image = thinned(small, run.steps)
    thinned_run_is_level(net, small, run.steps)
    soundness.use_soundness(small, Run { steps: image })
    imitate(net, small, run.steps, image)
  }
}

// How many sets of documents are waiting for the follower.
spec fn backlog(run: [Step], follower: Step) -> Int {
  run.sum(step => if step == follower {
    -1
  } else if step.gives.covers(follower.needs) {
    1
  } else {
    0
  })
}

spec fn has_backlog(net: Net, run: [Step], follower: Step, sets: Int) -> Bool {
  sets >= 0 and every document: Document {
    if follower.needs.count(document) > 0 {
      held(net, run, document) == sets * follower.needs.count(document)
    }
  }
}

spec fn fused_run(small: Net, run: [Step], follower: Step) -> [Step] {
  last = run.last() else return []
  before = fused_run(small, run[..run.size - 1], follower)
  if last == follower { return before }
  before + [small.steps.first_where(fused => is_fused(last, follower, fused)) else last]
}

proof fn follower_catches_up(net: Net, run: [Step], image: [Step], follower: Step, sets: Int) {
  require ends_safe_sequence(net, follower), has_backlog(net, run, follower, sets)
  require is_ahead(net, run, image, follower, sets), holds_at_least(net, run, follower.needs)
  claim has_backlog(net, run + [follower], follower, sets - 1)
  claim is_ahead(net, run + [follower], image, follower, sets - 1)

  some_document = follower.needs.piles[0].document
  prove follower.needs.count(some_document) > 0
}

proof fn fused_step_keeps_ahead(
  net: Net,
  run: [Step],
  image: [Step],
  follower: Step,
  sets: Int,
  step: Step,
  fused: Step,
) {
  require ends_safe_sequence(net, follower), has_backlog(net, run, follower, sets)
  require is_ahead(net, run, image, follower, sets), holds_at_least(net, run, step.needs)
  require leaves_set_whole(step, follower), is_fused(step, follower, fused)

  spec now = if step.gives.covers(follower.needs) { sets + 1 } else { sets }
  claim holds_at_least(net, image, fused.needs)
  claim has_backlog(net, run + [step], follower, now)
  claim is_ahead(net, run + [step], image + [fused], follower, now)
}

proof fn fused_run_is_ahead(net: Net, small: Net, run: [Step], follower: Step) {
  require is_fusion(net, small, follower), is_run(net, run)
  claim is_run(small, fused_run(small, run, follower))
  claim has_backlog(net, run, follower, backlog(run, follower))
  claim is_ahead(net, run, fused_run(small, run, follower), follower, backlog(run, follower))

  last = run.last() else return
  before = run[..run.size - 1]
  image = fused_run(small, before, follower)
  sets = backlog(before, follower)
  fused_run_is_ahead(net, small, before, follower)
  if last == follower {
    follower_catches_up(net, before, image, follower, sets)
  } else if small.steps.first_where(each => is_fused(last, follower, each)) is some(fused) {
    fused_step_keeps_ahead(net, before, image, follower, sets, last, fused)
  } else {
    prove false
  }
}

// The run clears its backlog, and then does as the image does.
proof fn finish_after_backlog(
  net: Net,
  small: Net,
  run: [Step],
  image: [Step],
  follower: Step,
  sets: Int,
) {
  require can_imitate(net, small), ends_safe_sequence(net, follower), can_finish(small, image)
  require has_backlog(net, run, follower, sets), is_ahead(net, run, image, follower, sets)
  require is_run(net, run)
  claim can_finish(net, run)
  decreases sets

  if sets == 0 {
    imitate(net, small, run, image)
  } else {
    finish_after_backlog(net, small, run + [follower], image, follower, sets - 1)
    soundness.step_back(net, run, follower)
  }
}

// If a run closes with a backlog, its image closes with what the follower gives left over.
proof fn backlog_is_noticed(
  net: Net,
  small: Net,
  run: [Step],
  image: [Step],
  follower: Step,
  sets: Int,
) {
  require has_same_ends(net, small), ends_safe_sequence(net, follower), leaves_nothing(small, image)
  require has_backlog(net, run, follower, sets), is_ahead(net, run, image, follower, sets)
  claim leaves_nothing(net, run)

  if holds_at_least(net, run, net.end) {
    prove holds_at_least(small, image, small.end)
    given = follower.gives.piles[0].document
    prove follower.gives.count(given) > 0
  }
}

proof fn fusion_is_safe(net: Net, small: Net, follower: Step) {
  require is_fusion(net, small, follower)
  claim if is_sound(small) { is_sound(net) }

  if not is_sound(small) { return }
  prove every run: Run {
    if is_run(net, run.steps) {
      can_finish(net, run.steps) and leaves_nothing(net, run.steps)
    }
  } by {
    image = fused_run(small, run.steps, follower)
    sets = backlog(run.steps, follower)
    fused_run_is_ahead(net, small, run.steps, follower)
    finish_after_backlog(net, small, run.steps, image, follower, sets)
    backlog_is_noticed(net, small, run.steps, image, follower, sets)
  }
}
