// Looks for stuck shipments where the states are too many to explore. It tries each choice once,
// and follows a bad one straight to a dead end. Finding none doesn't show that there are none.
import ./bag { Bag }
import ./faults { Choice, SmallFault }
import ./net { Net }
import ./optimist { Optimist }
import ./plenty
import ./routes { Routes, State }
import ./space { Space }

// A stuck shipment, and all the states that can follow it.
pub data Sighting { fault: SmallFault, ahead: Space }

// The scout gives up on a walk, and then altogether, once it has seen this many states.
const states_per_walk = 5_000
const states_in_all = 100_000

type Scout { small: read Net, optimist: read Optimist, states_left: Int }

// Some steps, and what a shipment holds after them.
data Walk { route: List<Size>, holds: Bag }

pub fn find(small: Net, max_states: Int = states_in_all) -> List<Sighting> {
  optimist = Optimist(small)
  var scout = Scout { small, optimist, states_left: max_states }, sightings = List<Sighting>()
  if scout.is_hopeless(small.start) {
    sighting = scout.dead_end_after(Walk { route: [], holds: small.start }, none) else return []
    return [sighting]
  }

  for step in 0..small.steps.size {
    if is_contested(small, step) and scout.blame(step) is some(sighting) {
      sightings.push(sighting)
    }
  }

  sightings
}

// Whether a step uses up a document that's wanted elsewhere. No other can rule out closing.
fn is_contested(small: Net, step: Size) -> Bool {
  used_up = small.steps[step].used_up()
  small.ends.any(end => end.overlaps(used_up))
    or small.steps.count(each => each.needs.overlaps(used_up)) > 1
}

fn Scout.is_hopeless(self, holds: Bag) -> Bool {
  @small.ends.all(end => @optimist.distance(holds, end) is none)
}

// An example in which a shipment could have closed, until it took this step.
fn Scout.blame(edit self, step: Size) -> Sighting? {
  before = try @walk_to(@small.start, @small.steps[step].needs)
  holds = try plenty.after(@small.steps[step], before.holds)
  if not @is_hopeless(holds) { return none }
  good_way = try @walk_to_close(before.holds)
  choice = Choice { at: before.route.size, rivals: @rivals(step, before.holds), rules_out: none }

  // The other work goes on as it should have, since a second mistake would blur the example. But
  // there's no point in work that can all be undone.
  chosen = Walk { route: before.route + [step], holds }
  carried_on = @carried_on(chosen, good_way.route)
  if @optimist.open_steps(carried_on.holds) < @optimist.open_steps(holds)
      and @dead_end_after(carried_on, choice) is some(sighting) {
    return sighting
  }

  @dead_end_after(chosen, choice)
}

// The steps that compete with the chosen one for a document, and are seen to lead to closing.
fn Scout.rivals(edit self, chosen: Size, holds: Bag) -> List<Size> {
  var rivals = List<Size>()
  for step in 0..@small.steps.size {
    if not @small.steps[step].needs.overlaps(@small.steps[chosen].needs) { continue }
    next = plenty.after(@small.steps[step], holds) else continue
    if @walk_to_close(next) is not none { rivals.push(step) }
  }

  rivals
}

// Takes those of the steps that can still happen.
fn Scout.carried_on(self, take walk: Walk, steps: [Size]) -> Walk {
  for step in steps {
    next = plenty.after(@small.steps[step], walk.holds) else continue
    walk.route.push(step)
    walk.holds = next
  }

  walk
}

// Takes a hopeless shipment on to where the fewest steps are open, and explores all that's left.
fn Scout.dead_end_after(edit self, take walk: Walk, choice: Choice?) -> Sighting? {
  while @walk_to_fewer_steps(walk.holds) is some(rest) {
    walk.route += rest.route
    walk.holds = rest.holds
  }

  ahead = space.explore(Net { ..@small, start: walk.holds }, min(states_per_walk, @states_left))
  @states_left -= ahead.explored_count
  if not ahead.is_complete() { return none }
  fault = SmallFault {
    route: walk.route,
    holds: walk.holds,
    kind: :stuck(choice, ahead.steps_ahead(0), ahead.most_ahead(0)),
  }

  Sighting { fault, ahead }
}

fn Scout.walk_to(edit self, from: Bag, goal: Bag) -> Walk? {
  optimist = @optimist
  @walk_below(from, 1, holds => optimist.distance(holds, goal))
}

fn Scout.walk_to_close(edit self, from: Bag) -> Walk? {
  for end in 0..@small.ends.size {
    if @walk_to(from, @small.ends[end]) is some(walk) { return walk }
  }

  none
}

fn Scout.walk_to_fewer_steps(edit self, from: Bag) -> Walk? {
  optimist = @optimist
  @walk_below(from, optimist.open_steps(from), holds => optimist.open_steps(holds))
}

// Looks for a state that scores below the target, always going on from the lowest so far. A state
// with no score is passed over.
fn Scout.walk_below(edit self, from: Bag, target: Size, score: fn(Bag) -> Size?) -> Walk? {
  var seen = Set.of([from]), routes = Routes(), queue = Heap<(Size, State)>()
  queue.push((try score(from), 0), (a, b) => a < b)
  while queue.pop((a, b) => a < b) is some((points, state)) {
    holds = copy seen.key_at(state)
    if points < target { return Walk { route: routes.steps_to(state), holds } }
    if seen.size >= states_per_walk or @states_left <= 0 { return none }
    for index, step in @small.steps {
      next = plenty.after(step, holds) else continue
      if seen.has(next) { continue }
      if score(next) is some(next_points) { queue.push((next_points, seen.size), (a, b) => a < b) }
      routes.add(state, index)
      seen.put(next)
      @states_left -= 1
    }
  }

  none
}
