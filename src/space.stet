// Explores the states that a shipment can reach, nearest first.
import graph { Edge, Graph }
import ./bag { Bag }
import ./ceilings { Ceiling }
import ./net { Net }
import ./plenty
import ./routes { Move, Routes, State }

// The steps from `first` to `last`, and then `step`, give back all that they take and `gain` too.
// So they can be repeated forever.
pub data Pump { first: State, last: State, step: Size, gain: Bag }

// Whether a goal can be reached from a state. It's unknown if that depends on unexplored states.
pub type Outlook = possible | unknown | impossible

pub type Space {
  pub readonly states: Set<Bag>,
  pub readonly graph: Graph = Graph(),
  pub readonly pumps: List<Pump> = [],
  pub readonly explored_count: Size = 0,   // The moves of the states after these aren't known.
  pub readonly routes: Routes = Routes(),  // Each is as short as any.
  edge_steps: List<Size> = [],
}

// How far back a state usually looks for the beginning of a pump.
const short_look = 64

// A pump settles the verdict, and what follows only looks for other faults. That can take
// astronomically long even in a net of ten steps, so it stops on finding this many more states.
const states_after_pump = 50_000

// Goes on from a pump with plenty of its papers, so this finishes even if the states are endless.
pub fn explore(net: Net, max_states: Int?) -> Space {
  claim if succeeds and max_states is none { result.is_complete() or result.pumps.size > 0 }

  var search = Search(net)
  search.go_on(net, max_states)
  search.finish()
}

// The steps to the nearest real state that's wanted. This doesn't go on from a pump, and gives up
// once it has explored as many states as are left.
pub fn first_route<E>(
  net: Net,
  edit states_left: Int,
  is_wanted: fn(Space, State) -> Bool fails E,
) -> List<Size>? {
  var space = Search(net).space, state: State = 0
  while state < space.states.size and states_left > 0 {
    if space.is_exact(state) {
      if is_wanted(space, state) { return space.routes.steps_to(state) }
      space.add_moves(net, state)
      states_left -= 1
    }

    state += 1
  }

  none
}

// An exploration that can pause. Its graph only has nodes for the states that are explored.
pub type Search { space: Space, max_size: Int = Int.max_value() }

pub fn Search.new(net: Net) -> Search {
  plenty.check_exact(net.start)
  Search { space: Space { states: Set.of([net.start]) } }
}

// Whether what has been explored is enough for a verdict.
pub fn Search.is_settled(self) -> Bool { @space.is_complete() or not @space.pumps.is_empty() }

// The limit includes the states that were explored before.
pub fn Search.go_on(edit self, net: Net, max_states: Int?) {
  claim if succeeds and max_states is none { @is_settled() }

  while not @space.is_complete() {
    if max_states is some(limit) and @space.explored_count >= limit { return }
    if not @space.pumps.is_empty() {
      @max_size = min(@max_size, @space.states.size + states_after_pump)
      if @space.states.size > @max_size { return }
    }

    @space.add_moves(net, @space.explored_count)
    @space.explored_count += 1
    @space.graph.end_node()
  }
}

pub fn Search.finish(take self) -> Space {
  for _ in @space.explored_count..@space.states.size { @space.graph.end_node() }
  @space
}

fn Space.add_moves(edit self, net: Net, from: State) {
  holds = copy @holds(from)
  for index, step in net.steps {
    next = plenty.after(step, holds) else continue
    to = @states.position(next) else @arrive(net, from, index, next)
    @graph.add(to)
    @edge_steps.push(index)
  }
}

// Finds or adds the state for documents that haven't been seen before.
fn Space.arrive(edit self, net: Net, from: State, step: Size, take holds: Bag) -> State {
  if @covered_ancestor(from, holds) is some(first) {
    gain = holds.beyond(@holds(first))

    // A pump that only runs on another's papers is a symptom, and isn't reported.
    if @is_exact(from) { @pumps.push(Pump { first, last: from, step, gain }) }
    holds = plenty.flooded(net, holds, gain)
    if @states.position(holds) is some(known) { return known }
  }

  @routes.add(from, step)
  @states.put(holds)
  @states.size - 1
}

// Looking all the way back from every state would take quadratic time on a long route, so that's
// only done at depths that are powers of two. It's enough: by Dickson's lemma, the states at those
// depths on an endless route include one that covers an earlier one.
fn Space.covered_ancestor(self, parent: State, holds: Bag) -> State? {
  depth = @routes.depth(parent) + 1
  is_power_of_two = (depth & (depth - 1)) == 0
  var ancestor = parent
  for _ in 0..if is_power_of_two { depth } else { min(depth, short_look) } {
    if holds.covers(@holds(ancestor)) { return ancestor }
    ancestor = @routes.parent(ancestor)
  }

  none
}

// Whether this is a real state, and not one with plenty of some document. So are all on its route.
pub fn Space.is_exact(self, state: State) -> Bool { plenty.is_exact(@holds(state)) }

pub fn Space.holds(self, state: State) -> read Bag { @states.key_at(state) }

pub fn Space.is_complete(self) -> Bool { @explored_count == @states.size }

pub fn Space.step_of(self, edge: Edge) -> Size { @edge_steps[edge.index] }

pub fn Space.moves(self, from: State) -> List<Move> {
  first = @graph.first_edge(from)
  targets = @graph.successors(from)
  List.filled_by(targets.size, i => Move { from, step: @edge_steps[first + i], to: targets[i] })
}

pub fn Space.outlooks(self, is_goal: fn(Bag) -> Bool) -> List<Outlook> {
  reaches_goal = @graph.ancestors(@states.map(holds => is_goal(holds)))
  reaches_unexplored =
    @graph.ancestors(List.filled_by(@states.size, state => state >= @explored_count))
  List.filled_by(@states.size, state => {
    if reaches_goal[state] {
      Outlook.possible
    } else if reaches_unexplored[state] {
      Outlook.unknown
    } else {
      Outlook.impossible
    }
  })
}

// These states, and all that can follow them.
fn Space.states_ahead(self, starts: [State]) -> Set<State> {
  graph.reachable(starts, state => @moves(state).map(move => move.to))
}

// Limits on what a shipment can hold, once it has been in one of these states.
pub fn Space.ceilings(self, starts: [Bag]) -> List<Ceiling> {
  ahead = @states_ahead(starts.map(holds => @states.position(holds) else panic("it's a state")))
  ahead.map(state => Ceiling {
    limit: @holds(state),
    next: @moves(state).map(move => ahead.position(move.to) else panic("a move stays ahead")),
  })
}

// The steps that can happen in a state or after it, in order.
pub fn Space.steps_ahead(self, from: State) -> List<Size> {
  var steps = Set<Size>()
  for state in @states_ahead([from]) {
    for move in @moves(state) { steps.add(move.step) }
  }

  steps.into_list().sorted()
}

// The most of each document that's held in a state or after it, though maybe never together.
pub fn Space.most_ahead(self, from: State) -> Bag {
  var most = Bag()
  for state in @states_ahead([from]) {
    holds = @holds(state)
    if not most.covers(holds) { most = most.beyond(holds).plus(holds) }
  }

  most
}

// The steps that were seen to happen.
pub fn Space.used_steps(self) -> List<Size> { Set.of(@edge_steps).into_list() }

// The fewest steps from each state to a goal, with none for each state that can't reach any.
pub fn Space.distances_where_reachable(self, goals: [Bag]) -> List<Size?> {
  backward = @graph.reversed()
  var distances = List<Size?>.filled(@states.size, none), queue = Deque<(State, Size)>()
  for goal in goals {
    first: State = @states.position(goal) else continue
    distances[first] = 0
    queue.push_back((first, 0))
  }

  while queue.pop_front() is some((state, distance)) {
    for earlier in backward.successors(state) {
      if distances[earlier] is not none { continue }
      distances[earlier] = distance + 1
      queue.push_back((earlier, distance + 1))
    }
  }

  distances
}

// The same distances, but only if every state has one.
pub fn Space.distances_if_all_reach(self, goals: [Bag]) -> List<Size>? {
  distances = @distances_where_reachable(goals)
  if distances.has(none) { none } else { distances.filter_map(distance => distance) }
}
