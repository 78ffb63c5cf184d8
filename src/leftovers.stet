// Finds the shipments that close with papers left behind.
import ./bag { Document }
import ./faults { SmallFault }
import ./net { Net }
import ./space { Space }

// Each example has a leftover document that the earlier ones for its ending don't.
pub fn find(small: Net, space: Space) -> List<SmallFault> {
  var faults = List<SmallFault>(), shown = Set<(Size, Document)>()
  for state in 0..space.states.size {
    holds = space.holds(state)
    if not small.has_leftovers(holds) or not space.is_exact(state) { continue }
    end = small.closed_as(holds) else panic("only a closed shipment has leftovers")
    left = holds.beyond(small.ends[end]).piles.map(pile => (end, pile.document))
    if left.all(pair => shown.has(pair)) { continue }
    shown.extend(left)
    faults.push(SmallFault { route: space.routes.steps_to(state), holds, kind: :left_behind })
  }

  faults
}
