// Shrinks a net without changing whether it's sound. Parallel work multiplies the states, so each
// branch that collapses here saves the search a factor.
import ./bag { Bag, Document }
import ./companions { Companion, is_companion, is_companion_after }
import ./history { History, renumbered }
import ./net { Net, Step }
import ./soundness {
  Patience, Run, aimed_at, can_finish, can_follow, can_lose, effect, finishes_within, held,
  holds_at_least, holds_exactly, is_at_end, is_closed, is_move, is_run, is_known, is_sound,
  leaves_nothing, loses, mentions, rules_out,
}
import ./unsoundness { never_holds, restarted }

part proofs/simplify, proofs/dead_ends, proofs/head_start, proofs/losses, proofs/leaving_out

// Documents keep their numbers, so each state of the small net is also a state of the original.
pub data Simplified { net: Net, history: History }

// Whatever the small net can't get from some state, the original can't either. That leaves out the
// documents that simplifying has done away with.
pub spec fn keeps_dead_ends(original: Net, small: Net) -> Bool {
  (every document: Document {
    not mentions(small, document) or mentions(original, document)
  })
    and every from: Bag {
      every goal: Bag {
        if is_known(small, from)
            and is_known(small, goal)
            and never_holds(restarted(small, from), goal) {
          never_holds(restarted(original, from), goal)
        }
      }
    }
}

// Each original step rules out just the endings that its stand-in does in the small net.
pub spec fn keeps_losses(original: Net, small: Net, stand_ins: [Size?]) -> Bool {
  small.ends == original.ends
    and stand_ins.size == original.steps.size
    and every end in original.ends {
      every index, step in original.steps {
        rules_out(original, step, end) == stand_in_rules_out(small, stand_ins[index], end)
      }
    }
}

pub fn simplify(original: Net) -> Simplified {
  claim if succeeds { keeps_dead_ends(original, result.net) }
  claim if succeeds { is_sound(result.net) == is_sound(original) }
  claim if succeeds { keeps_losses(original, result.net, result.history.stand_ins) }

  var net = copy original, history = History(original.steps), kept = Set<Document>()
  collapse(edit net, edit history, original)

  // A state has to show all that a shipment holds. So a companion can only be left out if its
  // carriers then collapse away too, which takes a trial to find out.
  loop {
    var trial = Simplified { net, history }
    left_out = collapse_without_companions(edit trial.net, edit trial.history, kept, original)
    missed = companions.still_carried(left_out, net, trial.net)
    if missed.is_empty() { return trial }
    kept.extend(missed)
  }
}

// Each change to the net keeps this true on its own.
spec fn stands_for(net: Net, history: History, original: Net) -> Bool {
  is_sound(net) == is_sound(original)
    and keeps_dead_ends(original, net)
    and keeps_losses(original, net, history.stand_ins)
}

// Returns the companions that were left out, which are none of those to be kept.
fn collapse_without_companions(
  edit net: Net,
  edit history: History,
  kept: Set<Document>,
  original: Net,
) -> List<Companion> {
  proved require stands_for(net, history, original)
  claim if succeeds { stands_for(net, history, original) }

  var left_out = List<Companion>()
  loop {
    invariant stands_for(net, history, original)

    count_before = left_out.size
    handlers = companions.handlers_in(net)
    for document, _ in handlers {
      if not kept.has(document) and companions.find(net, document, handlers) is some(companion) {
        leave_out_companion(edit net, document)
        left_out.push(companion)
      }
    }

    if left_out.size == count_before { return left_out }
    collapse(edit net, edit history, original)
  }
}

fn leave_out_companion(edit net: Net, paper: Document) {
  proved require is_companion(net, paper)
  claim is_sound(net) == is_sound(old net) and keeps_dead_ends(old net, net)
  claim keeps_each_loss(old net, net)

  net.start.remove_all(paper)
  for edit step in net.steps {
    step.needs.remove_all(paper)
    step.gives.remove_all(paper)
  }

  proof leaving_out_hides_no_fault(old net, net, paper)
  proof leaving_out_adds_no_fault(old net, net, paper)
  proof leaving_out_keeps_dead_ends(old net, net, paper)
  proof leaving_out_keeps_each_loss(old net, net, paper)
}

// Fuses safe sequences and drops needless steps, until there are none.
fn collapse(edit net: Net, edit history: History, _original: Net) {
  proved require stands_for(net, history, _original)
  claim if succeeds { stands_for(net, history, _original) }

  loop {
    invariant stands_for(net, history, _original)

    size_before = net.steps.size
    var at: Size = 0
    while at < net.steps.size {
      if always_follows(net, at) {
        if net.steps[at].needs.overlaps(net.start) {
          history.begin_with(at)
          begin_with(edit net, net.steps[at])
        }

        history.fuse(at, net.steps.map(step => feeds(step, net.steps[at])))
        fuse(edit net, at)
      } else if find_twin(net, at) is some(twin) {
        heir = if net.steps[at].gives == net.steps[at].needs { none } else { some(twin) }
        history.merge(at, twin, heir)
        drop(edit net, at, heir)
      } else {
        at += 1
      }
    }

    if net.steps.size == size_before { return }
  }
}

// Whether a step ends a safe sequence: its documents only ever arrive as one complete set, and
// nothing else has a use for them. Then it may as well happen as soon as they do.
fn always_follows(net: Net, at: Size) -> Bool {
  require at < net.steps.size
  claim if result {
    has_sole_use(net, net.steps[at])
      and is_one_set_or_none(net.start, net.steps[at].needs)
      and is_unique(net, at)
  }

  follower = net.steps[at]
  needs = follower.needs

  // A step that only throws papers away has to stay, or closing before it would go unnoticed.
  if needs.is_empty() or follower.gives.is_empty() { return false }
  if net.ends.any(end => end.overlaps(needs)) or feeds(follower, follower) { return false }

  // A step that takes all the start documents has nothing beside it, so there's nothing to save.
  if net.start == needs or not has_one_set_or_none(net.start, needs) { return false }
  for index, step in net.steps {
    if index != at and step.needs.overlaps(needs) { return false }
    if not has_one_set_or_none(step.gives, needs) { return false }
  }

  // Closing before it would also go unnoticed if the step made that into a larger ending.
  not fit_between_ends(net, follower.gives)
}

// Whether one ending has all of another's documents, and these too.
fn fit_between_ends(net: Net, documents: Bag) -> Bool {
  claim result or fit_no_gap(net.ends, documents)

  net.ends.any(large => {
    large.covers(documents) and net.is_closed(large.beyond(documents))
  })
}

fn feeds(step: Step, follower: Step) -> Bool { step.gives.overlaps(follower.needs) }

fn has_one_set_or_none(documents: Bag, set: Bag) -> Bool {
  claim if result { is_one_set_or_none(documents, set) }

  not set.overlaps(documents)
    or set.piles.all(pile => documents.count_of(pile.document) == pile.count)
}

// Moves the start to just after a step.
fn begin_with(edit net: Net, follower: Step) {
  proved require has_sole_use(net, follower) and is_one_set_or_none(net.start, follower.needs)
  proved require follower.needs.overlaps(net.start)
  claim if succeeds {
    net.steps == (old net).steps and ends_safe_sequence(net, follower)
  }

  claim if succeeds {
    is_sound(net) == is_sound(old net) and keeps_dead_ends(old net, net)
  }

  claim if succeeds { keeps_each_loss(old net, net) }

  net.start = (copy net.start).beyond(follower.needs).plus(follower.gives)
  proof head_start_hides_no_fault(old net, net, follower)
  proof head_start_adds_no_fault(old net, net, follower)
  proof head_start_keeps_each_loss(old net, net, follower)
}

// Makes a step part of each one that feeds it.
fn fuse(edit net: Net, at: Size) {
  proved require at < net.steps.size
    and ends_safe_sequence(net, net.steps[at])
    and is_unique(net, at)
  claim if succeeds {
    is_sound(net) == is_sound(old net) and keeps_dead_ends(old net, net)
  }

  claim if succeeds { hands_over(old net, net, at, none) }

  follower = net.steps.remove(at)
  spec others = net.steps
  for index, edit step in net.steps {
    invariant every i in 0..index { is_fused(others[i], follower, net.steps[i]) }

    if follower.after(step.gives) is some(gives) { step.gives = gives }
  }

  proof fusion_hides_no_fault(old net, net, follower)
  proof fusion_adds_no_fault(old net, net, follower)
  proof fusion_keeps_dead_ends(old net, net, follower)
  proof fusion_hands_over(old net, net, at)
}

// Finds a step that can happen just when this one can, and makes it needless. Either it's an
// earlier one that's the same, or this one changes nothing. Fusing leaves such steps wherever
// alternatives rejoin or an amendment comes full circle.
fn find_twin(net: Net, at: Size) -> Size? {
  require at < net.steps.size
  claim if result is not none { is_heir(net, at, none) or is_heir(net, at, result) }

  step = net.steps[at]
  if step.gives != step.needs { return net.steps[..at].find(step) }
  for index, other in net.steps {
    if index != at and come_together(net, step.needs, other.needs) { return index }
  }

  none
}

// Whether a shipment that holds this part of a set always holds all of it.
fn come_together(net: Net, part: Bag, set: Bag) -> Bool {
  if part == set { return true }
  if part.is_empty() or not set.covers(part) { return false }
  has_one_set_or_none(net.start, set) and net.steps.all(step => {
    step.gives == step.needs
      or (has_one_set_or_none(step.needs, set) and has_one_set_or_none(step.gives, set))
  })
}

fn drop(edit net: Net, at: Size, _heir: Size?) {
  proved require at < net.steps.size and is_heir(net, at, _heir)
  claim is_sound(net) == is_sound(old net) and keeps_dead_ends(old net, net)
  claim hands_over(old net, net, at, _heir)

  _ = net.steps.remove(at)

  // Each net can imitate the other, so this goes both ways.
  proof imitators_share_soundness(net, old net)
  proof imitators_share_soundness(old net, net)
  proof thinning_keeps_dead_ends(old net, net)
  proof thinning_hands_over(old net, net, at, _heir)
}
