// Finds how each ending can be reached, and what rules it out.
import ./bag { Bag }
import ./space { Space }

pub data Ending {
  route: List<Size>,    // It leads from the start to a shipment with just the ending's documents.
  lost_by: List<Size>,  // the steps that can put the ending out of reach, in order
}

// Returns none if no shipment can reach it.
pub fn find(space: Space, end: Bag) -> Ending? {
  require space.is_complete()

  state = try space.states.position(end)
  Ending { route: space.route_to(state).map(move => move.step), lost_by: losing_steps(space, end) }
}

fn losing_steps(space: Space, end: Bag) -> List<Size> {
  outlooks = space.outlooks(holds => holds == end)
  var steps = Set<Size>()
  for state, outlook in outlooks {
    if outlook is not :possible { continue }
    for move in space.moves(state) {
      if outlooks[move.to] is :impossible { steps.add(move.step) }
    }
  }

  steps.into_list().sorted()
}
