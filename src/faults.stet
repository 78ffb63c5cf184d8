// What can go wrong with a shipment. One mistake can spoil thousands of states, so a fault is one
// short example. They're found by stuck, leftovers, loops and scout, and then go through retell.
import ./bag { Bag, Document }

// The steps of `route` lead from the start to a shipment that `holds` these documents. Every step
// is numbered as the clerk typed it.
pub data Fault { route: List<Size>, holds: Bag, kind: Kind }

// A fault as it's found, with every step numbered as in the simplified net, which is always called
// `small`. Only `History.retold` turns it into a Fault. Documents have the same numbers in both.
pub data SmallFault { route: List<Size>, holds: Bag, kind: Kind }

// Its steps are numbered like those of the route that it goes with.
pub type Kind =
  // The shipment can never close. Only the futile steps can still happen, and `most` has as many of
  // each document as they can ever bring it. That leaves out the documents that were simplified
  // away, for which no step waits.
  | stuck(choice: Choice?, futile: List<Size>, most: Bag)
  // The shipment is closed, but is at no ending exactly.
  | left_behind
  // The cycle can now be repeated forever, and gains these papers each time.
  | endless(cycle: List<Size>, gain: Bag)

// The step at this position in the route rules out closing, or else a document that a later step
// waits for. Its rivals wouldn't have.
pub data Choice { at: Size, rivals: List<Size>, rules_out: Document? }
