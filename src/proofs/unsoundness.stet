// Extra papers never stop a step, so what a shipment can do, one that holds more can do too.
part of unsoundness

proof fn carry_on(net: Net, later: Net, before: [Step], run: [Step]) {
  require later.steps == net.steps, is_run(net, before), holds_at_least(net, before, later.start)
  require is_run(later, run)
  claim is_run(net, before + run)
  claim every document: Document {
    held(net, before + run, document)
      == held(net, before, document) + held(later, run, document) - later.start.count(document)
  }

  if run.last() is some(last) {
    most = run[..run.size - 1]
    carry_on(net, later, before, most)
    prove can_follow(net, before + most, last)
    prove before + run == before + most + [last]
  } else {
    prove before + run == before
  }
}

proof fn rounds_add_up(net: Net, cycle: [Step], gain: Bag, rounds: Int) {
  require gains(net, cycle, gain, 1), rounds >= 0
  claim gains(net, repeated(cycle, rounds), gain, rounds)
  decreases rounds

  if rounds > 0 {
    rounds_add_up(net, cycle, gain, rounds - 1)
    carry_on(net, net, repeated(cycle, rounds - 1), cycle)
  }
}
