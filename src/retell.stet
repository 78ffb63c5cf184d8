// Tells the faults that were found in the small net in the clerk's own steps. One small step may
// stand for several typed ways that rejoin, so one SmallFault may become several Faults.
import ./faults { Fault, SmallFault }
import ./history { History }
import ./loops { LoopFinder }
import ./net { Net }
import ./space { Space }
import ./stuck { Example }

// One fault for each, which takes the usual way wherever several rejoin.
pub fn one_each(found: [SmallFault], history: History) -> List<Fault> {
  found.map(fault => history.retold(fault))
}

// A fault, and the position of the example that it tells.
pub data Told { fault: Fault, example: Size }

// Each typed choice that rules out closing gets its own fault, even if it rejoins another. Those
// that are first open in the same state come in typed order. Any other example is told once.
pub fn each_choice(examples: [Example], history: History) -> List<Told> {
  claim examples.any(example => example.is_repeat) or result.size >= examples.size

  choosers = history.choosers()
  var tellings = List<(Size, Size?)>()
  for at, Example { fault, is_repeat, .. } in examples {
    if fault.kind is :stuck(some(choice), _, _) and choice.rules_out is none {
      steps = choosers[fault.route[choice.at]]
      if steps.is_empty() {
        panic("each step that's left begins with one of the clerk's")
      }

      // The route of the earlier example takes the usual way, so it shows only the first of these.
      untold = if is_repeat { steps[1..] } else { steps[..] }
      for step in untold { tellings.push((at, step)) }
    } else {
      tellings.push((at, none))
    }
  }

  tellings.sort_by(((at, step)) => (examples[at].first_open, step else 0))
  tellings.map(((at, step)) => Told {
    fault: history.retold(examples[at].fault, step),
    example: at,
  })
}

// The loops that the search saw, and if it finished, those that it missed.
pub fn each_loop(net: Net, small: Net, history: History, explored: Space) -> List<Fault> {
  claim if succeeds and explored.pumps.size > 0 { result.size > 0 }

  seen = one_each(loops.seen_in(explored), history)
  if seen.is_empty() or not explored.is_complete() { return seen }
  with_missed(seen, net, history, LoopFinder(small, explored))
}

// Adds a loop for each typed step that creates papers, and isn't in one that's shown.
fn with_missed(
  take shown: List<Fault>,
  net: Net,
  history: History,
  take finder: LoopFinder,
) -> List<Fault> {
  claim if succeeds { result.size >= (old shown).size }

  var named = Set.of(shown.flat_map(fault => cycle_of(fault)))
  for creator in finder.creators() {
    parts = history.parts_of(creator)
    if parts.all(part => named.has(part)) { continue }
    found = finder.loop_through(creator) else continue
    for part in parts {
      if named.has(part) { continue }
      fault = history.retold(found, via: part)
      if not makes_extra_paper(net, part, fault) { continue }
      named.extend(cycle_of(fault))
      shown.insert(place_for(fault, shown), fault)
    }
  }

  shown
}

fn cycle_of(fault: Fault) -> List<Size> {
  :endless(cycle, _) = fault.kind else panic("it's a loop")
  cycle
}

// A loop comes after the shorter ones that it joins, and then before the first that's longer.
fn place_for(fault: Fault, shown: [Fault]) -> Size {
  cycle = cycle_of(fault)
  others = shown.map(other => cycle_of(other))
  joined =
    others.find_last_where(other => other.size <= cycle.size and other.any(step => cycle.has(step)))
  var at = joined else 0
  while at < others.size and others[at].size <= cycle.size { at += 1 }
  at
}

// The finder has seen to it that the small step is behind the loop's gain, but some of the typed
// steps in that one may only pass papers on. This picks out those that a clerk has to mend: they
// make one of the loop's extra papers, or one that later steps only turn into those.
fn makes_extra_paper(net: Net, creator: Size, fault: Fault) -> Bool {
  :endless(cycle, gain) = fault.kind else panic("it's a loop")
  var extra = copy gain
  for index in reverse cycle {
    made = net.steps[index].made()
    if index == creator and made.overlaps(extra) { return true }
    if not made.is_empty() and extra.covers(made) {
      extra = extra.beyond(made).plus(net.steps[index].used_up())
    }
  }

  false
}
