// Remembers how a search first reached each state, so that it can give the route to any of them.

// A state's position in the order of discovery. The start is 0.
pub type State = Size

pub data Move { from: State, step: Size, to: State }

// The start is its own parent.
data Arrival { parent: State, step: Size, depth: Size }

pub type Routes { arrivals: List<Arrival> }

// It has only the start.
pub fn Routes.new() -> Routes {
  Routes { arrivals: [Arrival { parent: 0, step: 0, depth: 0 }] }
}

// The next state has been discovered, by taking this step in its parent.
pub fn Routes.add(edit self, parent: State, step: Size) {
  @arrivals.push(Arrival { parent, step, depth: @depth(parent) + 1 })
}

pub fn Routes.parent(self, state: State) -> State { @arrivals[state].parent }

// How many steps the route to a state has.
pub fn Routes.depth(self, state: State) -> Size { @arrivals[state].depth }

pub fn Routes.moves_to(self, state: State) -> List<Move> {
  var route = List<Move>(), to = state
  while to != 0 {
    arrival = @arrivals[to]
    route.push(Move { from: arrival.parent, step: arrival.step, to })
    to = arrival.parent
  }

  route.reverse()
  route
}

pub fn Routes.steps_to(self, state: State) -> List<Size> { @moves_to(state).map(move => move.step) }
