// Why a net is sound just when its simplified form is. Each run of either has an image in the
// other, and can imitate that image's way to the end.
part of simplify

spec fn has_same_start_and_ends(net: Net, small: Net) -> Bool {
  small.start == net.start and small.ends == net.ends
}

spec fn fit_in_gap(small: Bag, large: Bag, documents: Bag) -> Bool {
  every document: Document {
    small.count(document) + documents.count(document) <= large.count(document)
  }
}

spec fn fit_no_gap(ends: [Bag], documents: Bag) -> Bool {
  every small in ends {
    every large in ends { not fit_in_gap(small, large, documents) }
  }
}

// What `always_follows` finds out.
spec fn has_sole_use(net: Net, follower: Step) -> Bool {
  net.steps.has(follower)
    and not follower.needs.is_empty()
    and not follower.gives.is_empty()
    and fit_no_gap(net.ends, follower.gives)
    and (every document: Document {
      if follower.needs.count(document) > 0 {
        follower.gives.count(document) == 0 and every end in net.ends { end.count(document) == 0 }
      }
    })
    and every step in net.steps { step == follower or leaves_set_whole(step, follower) }
}

spec fn ends_safe_sequence(net: Net, follower: Step) -> Bool {
  has_sole_use(net, follower) and every document: Document {
    if follower.needs.count(document) > 0 { net.start.count(document) == 0 }
  }
}

spec fn is_unique(net: Net, at: Int) -> Bool {
  require 0 <= at < net.steps.size

  every i in 0..net.steps.size { i == at or net.steps[i] != net.steps[at] }
}

spec fn is_one_set_or_none(documents: Bag, set: Bag) -> Bool {
  every document: Document {
    if set.count(document) > 0 {
      documents.count(document) == if documents.covers(set) { set.count(document) } else { 0 }
    }
  }
}

// The step takes none of the follower's documents, and gives one complete set of them or none.
spec fn leaves_set_whole(step: Step, follower: Step) -> Bool {
  every document: Document {
    needed = follower.needs.count(document)
    if needed > 0 {
      step.needs.count(document) == 0
        and step.gives.count(document) == if step.gives.covers(follower.needs) { needed } else { 0 }
    }
  }
}

spec fn is_fused(step: Step, follower: Step, fused: Step) -> Bool {
  if step.gives.covers(follower.needs) {
    fused.needs == step.needs and is_move(step.gives, follower, fused.gives)
  } else {
    fused == step
  }
}

spec fn is_fusion(net: Net, small: Net, follower: Step) -> Bool {
  has_same_start_and_ends(net, small)
    and ends_safe_sequence(net, follower)
    and (every step in net.steps {
      step == follower or any fused in small.steps { is_fused(step, follower, fused) }
    })
    and every fused in small.steps {
      any step in net.steps { step != follower and is_fused(step, follower, fused) }
    }
}

// What `find_twin` finds out.
spec fn is_heir(net: Net, at: Int, heir: Size?) -> Bool {
  require 0 <= at < net.steps.size

  step = net.steps[at]
  if heir is some(twin) { twin < at and net.steps[twin] == step } else { step.gives == step.needs }
}

// The image holds what the run would, if it took `step` this many more times.
spec fn is_ahead(net: Net, run: [Step], image: [Step], step: Step, times: Int) -> Bool {
  every document: Document {
    held(net, image, document) == held(net, run, document) + times * effect(step, document)
  }
}

spec fn is_level(net: Net, run: [Step], image: [Step]) -> Bool {
  every document: Document { held(net, image, document) == held(net, run, document) }
}

spec fn is_up_to_two_steps(net: Net, fused: Step) -> Bool {
  fused.gives == fused.needs or net.steps.has(fused) or any step in net.steps {
    any follower in net.steps {
      fused.needs == step.needs and is_move(step.gives, follower, fused.gives)
    }
  }
}

spec fn can_imitate(net: Net, small: Net) -> Bool {
  has_same_start_and_ends(net, small)
    and every fused in small.steps { is_up_to_two_steps(net, fused) }
}

proof fn imitate_within(net: Net, small: Net, run: [Step], image: [Step], limit: Int) {
  require can_imitate(net, small), is_level(net, run, image), finishes_within(small, image, limit)
  claim can_finish(net, run)
  decreases limit

  if is_at_end(small, image) { return }

  prove every fused in small.steps {
    if can_follow(small, image, fused) and finishes_within(small, image + [fused], limit - 1) {
      can_finish(net, run)
    }
  } by {
    prove holds_at_least(net, run, fused.needs)
    if fused.gives == fused.needs {
      imitate_within(net, small, run, image + [fused], limit - 1)
    } else if net.steps.has(fused) {
      imitate_within(net, small, run + [fused], image + [fused], limit - 1)
    } else {
      prove every step in net.steps {
        every follower in net.steps {
          if fused.needs == step.needs and is_move(step.gives, follower, fused.gives) {
            can_finish(net, run)
          }
        }
      } by {
        imitate_within(net, small, run + [step] + [follower], image + [fused], limit - 1)
        soundness.step_back(net, run + [step], follower)
        soundness.step_back(net, run, step)
      }
    }
  }
}

proof fn imitate(net: Net, small: Net, run: [Step], image: [Step]) {
  require can_imitate(net, small), is_level(net, run, image), can_finish(small, image)
  claim can_finish(net, run)

  prove every patience: Patience {
    if finishes_within(small, image, patience.steps) { can_finish(net, run) }
  } by {
    imitate_within(net, small, run, image, patience.steps)
  }
}

spec fn can_match(net: Net, image: [Step]) -> Bool {
  any run: Run { is_run(net, run.steps) and is_level(net, run.steps, image) }
}

proof fn matches(net: Net, run: Run, image: [Step]) {
  require is_run(net, run.steps), is_level(net, run.steps, image)
  claim can_match(net, image)
}

proof fn match_step(net: Net, run: [Step], image: [Step], fused: Step) {
  require is_run(net, run), is_level(net, run, image)
  require holds_at_least(net, run, fused.needs), is_up_to_two_steps(net, fused)
  claim can_match(net, image + [fused])

  if fused.gives == fused.needs {
    // A step that changes nothing is matched by taking none.
    matches(net, Run { steps: run }, image + [fused])
  } else if net.steps.has(fused) {
    matches(net, Run { steps: run + [fused] }, image + [fused])
  } else {
    prove every step in net.steps {
      every follower in net.steps {
        if fused.needs == step.needs and is_move(step.gives, follower, fused.gives) {
          can_match(net, image + [fused])
        }
      }
    } by {
      matches(net, Run { steps: run + [step] + [follower] }, image + [fused])
    }
  }
}

proof fn match_run(net: Net, small: Net, image: [Step]) {
  require can_imitate(net, small), is_run(small, image)
  claim can_match(net, image)

  if image.last() is some(fused) {
    before = image[..image.size - 1]
    match_run(net, small, before)
    prove every run: Run {
      if is_run(net, run.steps) and is_level(net, run.steps, before) { can_match(net, image) }
    } by {
      match_step(net, run.steps, before, fused)
    }
  }
}

// This covers dropping a step that repeats another, or that changes nothing.
proof fn imitators_share_soundness(one: Net, other: Net) {
  require can_imitate(one, other), can_imitate(other, one)
  claim if is_sound(one) { is_sound(other) }

  if not is_sound(one) { return }
  prove every image: Run {
    if is_run(other, image.steps) {
      can_finish(other, image.steps) and leaves_nothing(other, image.steps)
    }
  } by {
    match_run(one, other, image.steps)
    prove every run: Run {
      if is_run(one, run.steps) and is_level(one, run.steps, image.steps) {
        can_finish(other, image.steps) and leaves_nothing(other, image.steps)
      }
    } by {
      imitate(other, one, image.steps, run.steps)
      close_alike(one, run.steps, other, image.steps)
    }
  }
}

// How many sets of documents are waiting for the follower.
spec fn backlog(run: [Step], follower: Step) -> Int {
  run.sum(step => if step == follower {
    -1
  } else if step.gives.covers(follower.needs) {
    1
  } else {
    0
  })
}

spec fn has_backlog(net: Net, run: [Step], follower: Step, sets: Int) -> Bool {
  sets >= 0 and every document: Document {
    if follower.needs.count(document) > 0 {
      held(net, run, document) == sets * follower.needs.count(document)
    }
  }
}

spec fn fused_run(small: Net, run: [Step], follower: Step) -> [Step] {
  last = run.last() else return []
  before = fused_run(small, run[..run.size - 1], follower)
  if last == follower { return before }
  before + [small.steps.first_where(fused => is_fused(last, follower, fused)) else last]
}

proof fn follower_catches_up(net: Net, run: [Step], image: [Step], follower: Step, sets: Int) {
  require ends_safe_sequence(net, follower), has_backlog(net, run, follower, sets)
  require is_ahead(net, run, image, follower, sets), holds_at_least(net, run, follower.needs)
  claim has_backlog(net, run + [follower], follower, sets - 1)
  claim is_ahead(net, run + [follower], image, follower, sets - 1)

  some_document = follower.needs.piles[0].document
  prove follower.needs.count(some_document) > 0
}

proof fn fused_step_keeps_ahead(
  net: Net,
  run: [Step],
  image: [Step],
  follower: Step,
  sets: Int,
  step: Step,
  fused: Step,
) {
  require ends_safe_sequence(net, follower), has_backlog(net, run, follower, sets)
  require is_ahead(net, run, image, follower, sets), holds_at_least(net, run, step.needs)
  require leaves_set_whole(step, follower), is_fused(step, follower, fused)

  spec now = if step.gives.covers(follower.needs) { sets + 1 } else { sets }
  claim holds_at_least(net, image, fused.needs)
  claim has_backlog(net, run + [step], follower, now)
  claim is_ahead(net, run + [step], image + [fused], follower, now)
}

proof fn fused_run_is_ahead(net: Net, small: Net, run: [Step], follower: Step) {
  require is_fusion(net, small, follower), is_run(net, run)
  claim is_run(small, fused_run(small, run, follower))
  claim has_backlog(net, run, follower, backlog(run, follower))
  claim is_ahead(net, run, fused_run(small, run, follower), follower, backlog(run, follower))

  last = run.last() else return
  before = run[..run.size - 1]
  image = fused_run(small, before, follower)
  sets = backlog(before, follower)
  fused_run_is_ahead(net, small, before, follower)
  if last == follower {
    follower_catches_up(net, before, image, follower, sets)
  } else if small.steps.first_where(each => is_fused(last, follower, each)) is some(fused) {
    fused_step_keeps_ahead(net, before, image, follower, sets, last, fused)
  } else {
    prove false
  }
}

// The run clears its backlog, and then does as the image does.
proof fn finish_after_backlog(
  net: Net,
  small: Net,
  run: [Step],
  image: [Step],
  follower: Step,
  sets: Int,
) {
  require can_imitate(net, small), ends_safe_sequence(net, follower), can_finish(small, image)
  require has_backlog(net, run, follower, sets), is_ahead(net, run, image, follower, sets)
  require is_run(net, run)
  claim can_finish(net, run)
  decreases sets

  if sets == 0 {
    imitate(net, small, run, image)
  } else {
    finish_after_backlog(net, small, run + [follower], image, follower, sets - 1)
    soundness.step_back(net, run, follower)
  }
}

// If a run closes with a backlog, its image closes with what the follower gives left over.
proof fn backlog_is_noticed(
  net: Net,
  small: Net,
  run: [Step],
  image: [Step],
  follower: Step,
  sets: Int,
) {
  require has_same_start_and_ends(net, small),
    ends_safe_sequence(net, follower),
    leaves_nothing(small, image)
  require has_backlog(net, run, follower, sets), is_ahead(net, run, image, follower, sets)
  claim leaves_nothing(net, run)

  if is_closed(net, run) {
    if sets > 0 { gap_is_noticed(net, small, run, image, follower, sets) }
  }
}

// What the follower gives can't take a closed shipment to another ending.
proof fn gap_is_noticed(
  net: Net,
  small: Net,
  run: [Step],
  image: [Step],
  follower: Step,
  sets: Int,
) {
  require small.ends == net.ends, has_sole_use(net, follower), is_closed(net, run), sets > 0
  require every document: Document {
    held(net, run, document) >= sets * follower.needs.count(document)
      and held(small, image, document)
        == held(net, run, document) + sets * effect(follower, document)
  }

  claim not leaves_nothing(small, image)

  prove every end in net.ends {
    if holds_at_least(net, run, end) { not leaves_nothing(small, image) }
  } by {
    prove every document: Document {
      held(small, image, document) >= end.count(document) + follower.gives.count(document)
    }

    // So the image has closed too.
    prove holds_at_least(small, image, end)

    // If it were at an ending, these papers would fit the gap.
    prove every large in net.ends {
      if holds_exactly(small, image, large) { fit_in_gap(end, large, follower.gives) }
    }
  }
}

proof fn fusion_hides_no_fault(net: Net, small: Net, follower: Step) {
  require is_fusion(net, small, follower)
  claim if is_sound(small) { is_sound(net) }

  if not is_sound(small) { return }
  prove every run: Run {
    if is_run(net, run.steps) {
      can_finish(net, run.steps) and leaves_nothing(net, run.steps)
    }
  } by {
    image = fused_run(small, run.steps, follower)
    sets = backlog(run.steps, follower)
    fused_run_is_ahead(net, small, run.steps, follower)
    finish_after_backlog(net, small, run.steps, image, follower, sets)
    backlog_is_noticed(net, small, run.steps, image, follower, sets)
  }
}

// The image does as the run does, and has no need to take the follower.
proof fn keep_ahead_within(
  net: Net,
  small: Net,
  run: [Step],
  image: [Step],
  follower: Step,
  sets: Int,
  limit: Int,
) {
  require is_fusion(net, small, follower), finishes_within(net, run, limit)
  require has_backlog(net, run, follower, sets), is_ahead(net, run, image, follower, sets)
  claim can_finish(small, image)
  decreases limit

  if is_at_end(net, run) {
    some_document = follower.needs.piles[0].document
    prove follower.needs.count(some_document) > 0
    prove sets == 0
    return
  }

  prove every step in net.steps {
    if can_follow(net, run, step) and finishes_within(net, run + [step], limit - 1) {
      can_finish(small, image)
    }
  } by {
    if step == follower {
      follower_catches_up(net, run, image, follower, sets)
      keep_ahead_within(net, small, run + [step], image, follower, sets - 1, limit - 1)
    } else if small.steps.first_where(each => is_fused(step, follower, each)) is some(fused) {
      now = if step.gives.covers(follower.needs) { sets + 1 } else { sets }
      fused_step_keeps_ahead(net, run, image, follower, sets, step, fused)
      keep_ahead_within(net, small, run + [step], image + [fused], follower, now, limit - 1)
      soundness.step_back(small, image, fused)
    }
  }
}

// The small net never mentions the follower's documents, so the run holds none of them.
proof fn level_has_no_backlog(net: Net, small: Net, run: [Step], image: [Step], follower: Step) {
  require is_fusion(net, small, follower), is_run(small, image), is_level(net, run, image)
  claim has_backlog(net, run, follower, 0)

  soundness.only_mentioned_are_held(small, image)
}

proof fn keep_level(net: Net, small: Net, run: [Step], image: [Step], follower: Step) {
  require is_fusion(net, small, follower), is_run(small, image)
  require is_level(net, run, image), can_finish(net, run)
  claim can_finish(small, image)

  level_has_no_backlog(net, small, run, image, follower)
  prove every patience: Patience {
    if finishes_within(net, run, patience.steps) { can_finish(small, image) }
  } by {
    keep_ahead_within(net, small, run, image, follower, 0, patience.steps)
  }
}

proof fn fusion_adds_no_fault(net: Net, small: Net, follower: Step) {
  require is_fusion(net, small, follower)
  claim if is_sound(net) { is_sound(small) }

  if not is_sound(net) { return }
  prove every image: Run {
    if is_run(small, image.steps) {
      can_finish(small, image.steps) and leaves_nothing(small, image.steps)
    }
  } by {
    match_run(net, small, image.steps)
    prove every run: Run {
      if is_run(net, run.steps) and is_level(net, run.steps, image.steps) {
        can_finish(small, image.steps) and leaves_nothing(small, image.steps)
      }
    } by {
      keep_level(net, small, run.steps, image.steps, follower)
      close_alike(net, run.steps, small, image.steps)
    }
  }
}
