// A slow and obvious checker, written from SPEC.md. It shares no logic with the real one.
import ./bag { Bag }
import ./net { Net }

pub type Counts = List<Int>

pub data Model { start: Counts, ends: List<Counts>, steps: List<(Counts, Counts)> }

pub fn counts(documents: Bag, width: Size) -> Counts {
  var all = List.filled(width, 0)
  for pile in documents.piles { all[pile.document] = pile.count }
  all
}

pub fn Model.new(net: Net, width: Size) -> Model {
  Model {
    start: counts(net.start, width),
    ends: net.ends.map(end => counts(end, width)),
    steps: net.steps.map(step => (counts(step.needs, width), counts(step.gives, width))),
  }
}

pub fn includes(large: Counts, small: Counts) -> Bool {
  for i, count in small {
    if large[i] < count { return false }
  }

  true
}

pub fn Model.after(self, state: Counts, step: Size) -> Counts? {
  (needs, gives) = @steps[step]
  if not includes(state, needs) { return none }
  List.filled_by(state.size, i => state[i] - needs[i] + gives[i])
}

pub fn Model.after_all(self, state: Counts, route: [Size]) -> Counts? {
  var now = copy state
  for step in route { now = try @after(now, step) }
  now
}

const max_states = 400

// Gives up with none if there are too many states, as there are when they're endless.
pub fn Model.reachable(self, from: Counts) -> Set<Counts>? {
  seen = @nearby(from)
  if seen.size > max_states { none } else { seen }
}

// The reachable states, or the nearest of them if there are too many.
pub fn Model.nearby(self, from: Counts) -> Set<Counts> {
  var seen = Set.of([from]), at = 0
  while at < seen.size <= max_states {
    state = copy seen.key_at(at)
    for step in 0..@steps.size {
      if @after(state, step) is some(next) { seen.add(next) }
    }

    at += 1
  }

  seen
}

// If the states are too many, this works backward, to the least holdings that lead to the goal.
// There are only so many of those, even if the states are endless.
pub fn Model.can_come_to_hold(self, from: Counts, goal: Counts) -> Bool {
  if @reachable(from) is some(later) { return later.any(state => includes(state, goal)) }
  var enough: List<Counts> = [goal], pending: List<Counts> = [goal]
  while pending.find_min_by(each => each.sum()) is some(at) {
    next = pending.swap_remove(at)
    if includes(from, next) { return true }
    for (needs, gives) in @steps {
      before = List.filled_by(next.size, i => needs[i] + max(next[i] - gives[i], 0))
      if enough.any(known => includes(before, known)) { continue }
      enough.retain(known => not includes(known, before))
      pending.retain(known => not includes(known, before))
      enough.push(before)
      pending.push(before)
    }
  }

  false
}

pub fn Model.is_closed(self, state: Counts) -> Bool { @ends.any(end => includes(state, end)) }

pub fn Model.can_close(self, from: Counts) -> Bool {
  @ends.any(end => @can_come_to_hold(from, end))
}

// Some ending can always still be reached, and every closed shipment is at one exactly.
pub fn Model.is_sound(self, reachable: Set<Counts>) -> Bool {
  reachable.all(state => @ends.has(state) or not @is_closed(state))
    and reachable.all(
      state => @reachable(state) is some(later) and @ends.any(end => later.has(end))
    )
}

pub fn Model.can_happen(self, step: Size, states: Set<Counts>) -> Bool {
  states.any(state => @after(state, step) is not none)
}

pub fn Model.can_get_stuck(self, reachable: Set<Counts>) -> Bool {
  reachable.any(state => {
    @reachable(state) is some(later) and not later.any(each => @is_closed(each))
  })
}

pub fn Model.can_leave_papers(self, reachable: Set<Counts>) -> Bool {
  reachable.any(state => @is_closed(state) and not @ends.has(state))
}

// The steps that can take a shipment from where it could reach this ending to where it can't.
pub fn Model.losing_steps(self, end: Counts, reachable: Set<Counts>) -> List<Size> {
  hopeful = Set.of(reachable.keys().filter(state => @nearby(state).has(end)))
  @all_steps().filter(step => {
    hopeful.any(state => @after(state, step) is some(next) and not hopeful.has(next))
  })
}

const max_routes = 1000

// The steps that create more of a paper than the rest of their loop uses up. This tries the
// shortest routes, each until it comes round for the first time. So no loop here needs another's
// papers.
pub fn Model.endless_creators(self) -> Set<Size> {
  var creators = Set<Size>(), routes = List.filled(1, List<Size>()), at = 0
  while at < min(routes.size, max_routes) {
    state = @after_all(@start, routes[at]) else panic("the route is real")
    for step in @all_steps().filter(each => @after(state, each) is not none) {
      route = routes[at] + [step]
      rounds = List.filled_by(route.size, first => copy route[first..])
      if rounds.last_where(round => @can_repeat(round)) is some(round) {
        found = @creators(round).filter(each => not creators.has(each))
        if not found.is_empty() and @loop_count(route) == 1 { creators.extend(found) }
      } else {
        routes.push(route)
      }
    }

    at += 1
  }

  creators
}

fn Model.effect(self, step: Size, document: Size) -> Int {
  @steps[step].1[document] - @steps[step].0[document]
}

// Whether these steps give back all that they take.
fn Model.can_repeat(self, round: [Size]) -> Bool {
  for document in 0..@start.size {
    if round.sum(step => @effect(step, document)) < 0 { return false }
  }

  true
}

// In how many ways some of these steps can repeat, with the others left out.
fn Model.loop_count(self, steps: [Size]) -> Int {
  var parts = List.filled(1, List<Size>())
  for step in steps { parts += parts.map(part => part + [step]) }
  parts.count(part => not part.is_empty() and @can_repeat(part))
}

fn Model.creators(self, round: [Size]) -> List<Size> {
  var creators = List<Size>()
  for document in 0..@start.size {
    used_up = round.sum(step => max(-@effect(step, document), 0))
    creators += round.filter(step => @effect(step, document) > used_up)
  }

  creators
}

// Each step that gets a warning, with those on its Blocks line, given the steps that never happen.
// A step that another would list only keeps its warning if it would list that one too, and is the
// earlier.
pub fn Model.warnings(self, dead: [Size]) -> List<(Size, List<Size>)> {
  lines = dead.map(step => (step, @blocks(step, dead)))
  lines.filter(((step, blocks)) => {
    lines.all(((other, listed)) => not listed.has(step) or (blocks.has(other) and step < other))
  })
}

fn Model.blocks(self, warned: Size, dead: [Size]) -> List<Size> {
  var line = List<Size>()
  loop {
    longer = @all_steps().filter(step => {
      step != warned and @sourceless_needs(step).is_empty() and @needs(step).any(document => {
        @is_cut_off(document, dead)
          and @givers(document).any(giver => giver == warned or line.has(giver))
      })
    })

    if longer == line { return line }
    line = longer
  }
}

fn Model.is_cut_off(self, document: Size, dead: [Size]) -> Bool {
  givers = @givers(document)
  @start[document] == 0 and not givers.is_empty() and givers.all(giver => dead.has(giver))
}

// The documents that a step needs, which are neither in the start nor given by any step.
pub fn Model.sourceless_needs(self, step: Size) -> List<Size> {
  @needs(step).filter(document => @start[document] == 0 and @givers(document).is_empty())
}

fn Model.needs(self, step: Size) -> List<Size> {
  List.filled_by(@start.size, each => Size(each)).filter(each => @steps[step].0[each] > 0)
}

fn Model.givers(self, document: Size) -> List<Size> {
  @all_steps().filter(step => @steps[step].1[document] > 0)
}

pub fn Model.all_steps(self) -> List<Size> { List.filled_by(@steps.size, step => Size(step)) }

pub fn Model.all_ends(self) -> List<Size> { List.filled_by(@ends.size, end => Size(end)) }

// The rank of a matrix, by elimination modulo a prime that's above any determinant in these tests.
pub fn rank(take rows: List<List<Int>>) -> Int {
  prime = 1_000_000_007
  var found = 0
  while rows.pop() is some(pivot) {
    column = pivot.find_where(cell => cell != 0) else continue
    found += 1
    for edit row in rows {
      factor = row[column]
      for i in 0..row.size {
        row[i] = (row[i] * pivot[column] - pivot[i] * factor) % prime
      }
    }
  }

  found
}
