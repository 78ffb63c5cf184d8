// Extra papers never stop a step, so what a shipment can do, one that holds more can do too.
part of unsoundness

proof fn carry_on(net: Net, later: Net, before: [Step], run: [Step]) {
  require later.steps == net.steps, is_run(net, before), holds_at_least(net, before, later.start)
  require is_run(later, run)
  claim is_run(net, before + run)
  claim every document: Document {
    held(net, before + run, document)
      == held(net, before, document) + held(later, run, document) - later.start.count(document)
  }

  if run.last() is some(last) {
    most = run[..run.size - 1]
    carry_on(net, later, before, most)
  }
}

proof fn rounds_add_up(net: Net, cycle: [Step], gain: Bag, rounds: Int) {
  require gains(net, cycle, gain, 1), rounds >= 0
  claim gains(net, repeated(cycle, rounds), gain, rounds)
  decreases rounds

  if rounds > 0 {
    rounds_add_up(net, cycle, gain, rounds - 1)
    carry_on(net, net, repeated(cycle, rounds - 1), cycle)
  }
}

proof fn stuck_never_finishes(net: Net, later: Net, run: [Step], rest: [Step], limit: Int) {
  require later.steps == net.steps, later.ends == net.ends, never_closes(later), is_run(later, rest)
  require every document: Document { held(later, rest, document) == held(net, run, document) }
  claim not finishes_within(net, run, limit)
  decreases limit

  if limit <= 0 { return }
  prove every step in net.steps {
    if can_follow(net, run, step) { not finishes_within(net, run + [step], limit - 1) }
  } by {
    stuck_never_finishes(net, later, run + [step], rest + [step], limit - 1)
  }
}

// The richer run does as the other does, and closes with more of one document than any ending has.
proof fn gain_is_left_behind(net: Net, run: [Step], richer: [Step], gained: Document, limit: Int) {
  require is_run(net, richer), finishes_within(net, run, limit)
  require every document: Document { held(net, richer, document) >= held(net, run, document) }
  require held(net, richer, gained) > held(net, run, gained) + Int.max_value()
  claim not is_sound(net)
  decreases limit

  if not is_sound(net) { return }
  if is_at_end(net, run) { return }

  prove every step in net.steps {
    if can_follow(net, run, step) and finishes_within(net, run + [step], limit - 1) { false }
  } by {
    gain_is_left_behind(net, run + [step], richer + [step], gained, limit - 1)
  }
}
