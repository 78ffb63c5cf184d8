// Explores the states that a shipment can reach, nearest first.
import graph { Graph }
import ./bag { Bag }
import ./net { Net }

// A state's position in the order of discovery. The start is 0.
pub type State = Size

pub data Move { from: State, step: Size, to: State }

// `to` follows `from`, and holds all that it does and more, so the steps between can repeat
// forever.
pub data Pump { from: State, to: State }

// Whether a goal can be reached from a state. It's unknown if that depends on unexplored states.
pub type Outlook = possible | unknown | impossible

// How a state was first reached. The start is its own parent.
data Arrival { parent: State, step: Size, depth: Size }

pub type Space {
  pub readonly states: Set<Bag>,
  pub readonly graph: Graph = Graph(),
  pub readonly pumps: List<Pump> = [],
  is_explored: List<Bool> = [],
  arrivals: List<Arrival> = [Arrival { parent: 0, step: 0, depth: 0 }],
  edge_steps: List<Size> = [],
}

// How far back a state usually looks for the beginning of a pump.
const short_look = 64

// Doesn't go on from the end of a pump, so this finishes even if the states are endless.
pub fn explore(net: Net, max_states: Int?) -> Space {
  var space = Space { states: Set.of([net.start]) }
  var at: State = 0
  while at < space.states.size {
    pump = space.pump_ending_at(at)
    if pump is some(found) { space.pumps.push(found) }
    should_explore = pump is none and not (max_states is some(limit) and at >= limit)
    if should_explore { space.add_moves(net, at) }
    space.is_explored.push(should_explore)
    space.graph.end_node()
    at += 1
  }

  space
}

fn Space.add_moves(edit self, net: Net, from: State) {
  holds = copy @holds(from)
  for index, step in net.steps {
    next = step.after(holds) else continue
    known = @states.position(next)
    @graph.add(known else @states.size)
    @edge_steps.push(index)
    if known is none {
      @states.put(next)
      @arrivals.push(Arrival { parent: from, step: index, depth: @arrivals[from].depth + 1 })
    }
  }
}

// Looking all the way back from every state would take quadratic time on a long route, so that's
// only done at depths that are powers of two. It's enough: by Dickson's lemma, the states at those
// depths on an endless route include a pump.
fn Space.pump_ending_at(self, to: State) -> Pump? {
  depth = @arrivals[to].depth
  is_power_of_two = (depth & (depth - 1)) == 0
  var from = to
  for _ in 0..if is_power_of_two { depth } else { min(depth, short_look) } {
    from = @arrivals[from].parent
    if @holds(to).covers(@holds(from)) { return Pump { from, to } }
  }

  none
}

pub fn Space.holds(self, state: State) -> read Bag { @states.key_at(state) }

pub fn Space.is_complete(self) -> Bool { not @is_explored.has(false) }

pub fn Space.explored_count(self) -> Int { @is_explored.count(is_explored => is_explored) }

pub fn Space.moves(self, from: State) -> List<Move> {
  first = @graph.first_edge(from)
  targets = @graph.successors(from)
  List.filled_by(targets.size, i => Move { from, step: @edge_steps[first + i], to: targets[i] })
}

// A shortest way from the start to a state.
pub fn Space.route_to(self, state: State) -> List<Move> {
  var route = List<Move>(), to = state
  while to != 0 {
    arrival = @arrivals[to]
    route.push(Move { from: arrival.parent, step: arrival.step, to })
    to = arrival.parent
  }

  route.reverse()
  route
}

pub fn Space.outlooks(self, is_goal: fn(Bag) -> Bool) -> List<Outlook> {
  reaches_goal = @graph.ancestors(@states.map(holds => is_goal(holds)))
  reaches_unexplored = @graph.ancestors(@is_explored.map(is_explored => not is_explored))
  List.filled_by(@states.size, state => {
    if reaches_goal[state] {
      Outlook.possible
    } else if reaches_unexplored[state] {
      Outlook.unknown
    } else {
      Outlook.impossible
    }
  })
}

// The steps that were seen to happen.
pub fn Space.used_steps(self) -> List<Size> { Set.of(@edge_steps).into_list() }

// The fewest steps from each state to the goal, or none if some state can't reach it.
pub fn Space.distances_to(self, goal: Bag) -> List<Size>? {
  backward = @graph.reversed()
  first: State = try @states.position(goal)
  var distances = List<Size?>.filled(@states.size, none), queue = Deque<(State, Size)>()
  distances[first] = 0
  queue.push_back((first, 0))
  while queue.pop_front() is some((state, distance)) {
    for earlier in backward.successors(state) {
      if distances[earlier] is not none { continue }
      distances[earlier] = distance + 1
      queue.push_back((earlier, distance + 1))
    }
  }

  if distances.has(none) { none } else { distances.filter_map(distance => distance) }
}
