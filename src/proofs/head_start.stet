// Why a net is sound just when it's sound from after a safe first step. No other step has a use for
// that one's documents, so it makes no difference when a run takes it.
part of simplify

spec fn is_head_start(net: Net, later: Net, first: Step) -> Bool {
  later.steps == net.steps
    and later.ends == net.ends
    and has_sole_use(net, first)
    and is_move(net.start, first, later.start)
}

spec fn hold_alike(net: Net, run: [Step], other: Net, image: [Step]) -> Bool {
  every document: Document { held(other, image, document) == held(net, run, document) }
}

proof fn close_alike(net: Net, run: [Step], other: Net, image: [Step]) {
  require other.ends == net.ends, hold_alike(net, run, other, image), leaves_nothing(net, run)
  claim leaves_nothing(other, image)
}

proof fn finish_alike_within(net: Net, run: [Step], other: Net, image: [Step], limit: Int) {
  require other.steps == net.steps, other.ends == net.ends, hold_alike(net, run, other, image)
  require finishes_within(net, run, limit)
  claim finishes_within(other, image, limit)
  decreases limit

  if is_at_end(net, run) { return }
  prove every step in net.steps {
    if can_follow(net, run, step) and finishes_within(net, run + [step], limit - 1) {
      finishes_within(other, image, limit)
    }
  } by {
    finish_alike_within(net, run + [step], other, image + [step], limit - 1)
  }
}

proof fn finish_alike(net: Net, run: [Step], other: Net, image: [Step]) {
  require other.steps == net.steps, other.ends == net.ends, hold_alike(net, run, other, image)
  require can_finish(net, run)
  claim can_finish(other, image)

  prove every patience: Patience {
    if patience.steps >= 0 and finishes_within(net, run, patience.steps) {
      can_finish(other, image)
    }
  } by {
    finish_alike_within(net, run, other, image, patience.steps)
  }
}

spec fn with_first(first: Step, image: [Step]) -> [Step] {
  last = image.last() else return [first]
  with_first(first, image[..image.size - 1]) + [last]
}

proof fn first_can_go_before(net: Net, later: Net, first: Step, image: [Step]) {
  require is_head_start(net, later, first), is_run(later, image)
  claim is_run(net, with_first(first, image))
  claim hold_alike(net, with_first(first, image), later, image)

  if not image.is_empty() {
    first_can_go_before(net, later, first, image[..image.size - 1])
  }
}

proof fn head_start_adds_no_fault(net: Net, later: Net, first: Step) {
  require is_head_start(net, later, first)
  claim if is_sound(net) { is_sound(later) }

  if not is_sound(net) { return }
  prove every image: Run {
    if is_run(later, image.steps) {
      can_finish(later, image.steps) and leaves_nothing(later, image.steps)
    }
  } by {
    run = Run { steps: with_first(first, image.steps) }
    first_can_go_before(net, later, first, image.steps)
    finish_alike(net, run.steps, later, image.steps)
  }
}

spec fn without_first(first: Step, run: [Step]) -> [Step] {
  last = run.last() else return []
  before = run[..run.size - 1]
  image = without_first(first, before)
  if last == first and not before.has(first) { image } else { image + [last] }
}

// The image is one step ahead, until the run takes that step too.
proof fn first_can_be_skipped(net: Net, later: Net, first: Step, run: [Step]) {
  require is_head_start(net, later, first), is_run(net, run)
  claim is_run(later, without_first(first, run))
  claim if run.has(first) {
    hold_alike(net, run, later, without_first(first, run))
  } else {
    can_follow(net, run, first) and hold_alike(net, run + [first], later, without_first(first, run))
  }

  if not run.is_empty() { first_can_be_skipped(net, later, first, run[..run.size - 1]) }
}

proof fn head_start_hides_no_fault(net: Net, later: Net, first: Step) {
  require is_head_start(net, later, first)
  claim if is_sound(later) { is_sound(net) }

  if not is_sound(later) { return }
  prove every run: Run {
    if is_run(net, run.steps) {
      can_finish(net, run.steps) and leaves_nothing(net, run.steps)
    }
  } by {
    image = Run { steps: without_first(first, run.steps) }
    first_can_be_skipped(net, later, first, run.steps)
    if run.steps.has(first) {
      close_alike(later, image.steps, net, run.steps)
    } else {
      finish_alike(later, image.steps, net, run.steps + [first])
      soundness.step_back(net, run.steps, first)

      // If the run had closed, its image would have with this left over.
      if is_closed(net, run.steps) { gap_is_noticed(net, later, run.steps, image.steps, first, 1) }
    }
  }
}
