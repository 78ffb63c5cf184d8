// Picks out a short example of each fault. One mistake can spoil thousands of states, so an example
// is kept only if it shows something new.
import ./bag { Bag, Document }
import ./history { History }
import ./net { Net }
import ./retell
import ./space { Space }
import ./stuck

// The steps of `route` lead from the start to a shipment that `holds` these documents. Every step
// is numbered as the clerk typed it.
pub data Fault { route: List<Size>, holds: Bag, kind: Kind }

// A fault as it's found, with every step numbered as in the simplified net, which is always called
// `small`. Only `History.retold` turns it into a Fault. Documents have the same numbers in both.
pub data SmallFault { route: List<Size>, holds: Bag, kind: Kind }

// Its steps are numbered like those of the route that it goes with.
pub type Kind =
  // The shipment can never close. Only the futile steps can still happen, and `most` has as many of
  // each document as they can ever bring it. That leaves out the documents that were simplified
  // away, for which no step waits.
  | stuck(choice: Choice?, futile: List<Size>, most: Bag)
  // The shipment is closed, but is at no ending exactly.
  | left_behind
  // The cycle can now be repeated forever, and gains these papers each time.
  | endless(cycle: List<Size>, gain: Bag)

// The step at this position in the route rules out closing, or else a document that a later step
// waits for. Its rivals wouldn't have.
pub data Choice { at: Size, rivals: List<Size>, rules_out: Document? }

// The space is the small net's, and the faults are told in the clerk's steps.
pub fn find(net: Net, small: Net, history: History, space: Space) -> List<Fault> {
  claim if succeeds and space.pumps.size > 0 { result.size > 0 }

  retell.each_choice(stuck.find(small, space), history).map(told => told.fault)
    + retell.one_each(leftovers(small, space), history)
    + retell.each_loop(net, small, history, space)
}

// Each example has a leftover document that the earlier ones for its ending don't.
pub fn leftovers(small: Net, space: Space) -> List<SmallFault> {
  var faults = List<SmallFault>(), shown = Set<(Size, Document)>()
  for state in 0..space.states.size {
    holds = space.holds(state)
    if not small.has_leftovers(holds) or not space.is_exact(state) { continue }
    end = small.closed_as(holds) else panic("only a closed shipment has leftovers")
    left = holds.beyond(small.ends[end]).piles.map(pile => (end, pile.document))
    if left.all(pair => shown.has(pair)) { continue }
    shown.extend(left)
    faults.push(SmallFault { route: space.routes.steps_to(state), holds, kind: :left_behind })
  }

  faults
}
