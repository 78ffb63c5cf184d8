// Finds how each ending can be reached.
import ./bag { Bag }
import ./space { Space }

// The steps of `route` lead from the start to a shipment that holds just the ending's documents.
pub data Ending { route: List<Size> }

// Returns none if no shipment can reach it.
pub fn find(space: Space, end: Bag) -> Ending? {
  require space.is_complete()

  state = try space.states.position(end)
  Ending { route: space.route_to(state).map(move => move.step) }
}
