// Tells the faults that were found in the small net in the clerk's own steps. One small step may
// stand for several typed ways that rejoin, so one SmallFault may become several Faults.
import ./faults { Fault, SmallFault }
import ./history { History }
import ./stuck { Example }

// One fault for each, which takes the usual way wherever several rejoin.
pub fn one_each(found: [SmallFault], history: History) -> List<Fault> {
  found.map(fault => history.retold(fault))
}

// A fault, and the position of the example that it tells.
pub data Told { fault: Fault, example: Size }

// Each typed choice that rules out closing gets its own fault, even if it rejoins another. Those
// that are first open in the same state come in typed order. Any other example is told once.
pub fn each_choice(examples: [Example], history: History) -> List<Told> {
  claim examples.any(example => example.is_repeat) or result.size >= examples.size

  choosers = history.choosers()
  var tellings = List<(Size, Size?)>()
  for at, Example { fault, is_repeat, .. } in examples {
    if fault.kind is :stuck(some(choice), _, _) and choice.rules_out is none {
      steps = choosers[fault.route[choice.at]]
      if steps.is_empty() {
        panic("each step that's left begins with one of the clerk's")
      }

      // The route of the earlier example takes the usual way, so it shows only the first of these.
      untold = if is_repeat { steps[1..] } else { steps[..] }
      for step in untold { tellings.push((at, step)) }
    } else {
      tellings.push((at, none))
    }
  }

  tellings.sort_by(((at, step)) => (examples[at].first_open, step else 0))
  tellings.map(((at, step)) => Told {
    fault: history.retold(examples[at].fault, step),
    example: at,
  })
}
