// Finds where shipments get stuck, and which choice is to blame.
import graph { Components, Graph }
import ./bag { Bag, Document }
import ./faults { Choice, SmallFault }
import ./net { Net }
import ./routes { Move, State }
import ./space { Outlook, Space }

// A stuck shipment, with what decides its place in the report.
pub data Example {
  fault: SmallFault,
  first_open: State = 0,  // the first state in which its choice rules out closing, if that's known
  is_repeat: Bool = false,  // An earlier one has the same two clashing choices, in the other order.
}

// A dead end is a set of states that can't close, that all lead to each other, and that have no way
// out. Every stuck shipment can reach one. Most are a single state in which nothing can happen.
type DeadEnds {
  small: read Net,
  space: read Space,
  closing: List<Outlook>,
  exact_moves: Graph,  // An example has to stay among these, to be a route that a clerk can follow.
  components: Components,
  has_way_out: List<Bool>,         // for each component
  ahead: Map<u32, Ahead> = Map(),  // for each dead end that has an example so far
}

// The steps that can still happen in a dead end, and the most of each paper that they can bring.
data Ahead { futile: List<Size>, most: Bag }

pub fn find(small: Net, space: Space) -> List<Example> {
  closing = space.outlooks(holds => small.is_closed(holds))
  if not closing.has(:impossible) { return [] }
  exact_moves = space.graph.filter_edges((_, edge) => space.is_exact(edge.target))
  components = exact_moves.strongly_connected_components()
  var has_way_out = List.filled(components.count, false)
  for state, label in components.labels {
    if exact_moves.successors(state).any(next => components.labels[next] != label) {
      has_way_out[label] = true
    }
  }

  var ends = DeadEnds { small, space, closing, exact_moves, components, has_way_out }
  found = ends.after_fatal_choices()
  if not found.is_empty() { return found }
  ends.with_no_good_choice().map(fault => Example { fault })
}

fn DeadEnds.has(self, state: State) -> Bool {
  @closing[state] is :impossible
    and @space.is_exact(state)
    and not @has_way_out[@components.labels[state]]
}

// An example for each step that can take a shipment from where it could close to where it can't.
fn DeadEnds.after_fatal_choices(edit self) -> List<Example> {
  fatal_steps = @fatal_steps()
  safe_moves = @space.graph.filter_edges((_, edge) => {
    @space.is_exact(edge.target) and not fatal_steps.has(@space.step_of(edge))
  })

  // Each step that's blamed, with one that came before it, and the dead end that they led to.
  var examples = List<Example>(), shown = Set<(Size, Size, u32)>()
  for step, Fatal { first_open, move } in fatal_steps {
    before = @space.routes.moves_to(move.from)
    route = before + [move] + @way_to_dead_end(move.to, safe_moves)
    end = route[route.size - 1].to

    // Two choices that clash are one fault, whichever is made first.
    label = @components.labels[end]
    is_repeat = before.any(other => shown.has((other.step, step, label)))
    if not is_repeat {
      for other in before { shown.add((step, other.step, label)) }
    }

    rivals = @rivals(move, @closing).map(rival => rival.step)
    choice = Choice { at: before.size, rivals, rules_out: none }
    examples.push(Example { fault: @fault(route, end, choice), first_open, is_repeat })
  }

  examples
}

// The first state in which a step rules out closing, and the move to show for it.
data Fatal { first_open: State, move: Move }

// They're in the order that they're first open. Each move is the earliest too, but one that has a
// rival explains more, so it's preferred.
fn DeadEnds.fatal_steps(self) -> Map<Size, Fatal> {
  var steps = Map<Size, Fatal>(), has_rival = Set<Size>()
  for state, outlook in @closing {
    if outlook is not :possible or not @space.is_exact(state) { continue }
    for move in @space.moves(state) {
      if @closing[move.to] is not :impossible or has_rival.has(move.step) { continue }
      edit fatal = steps.get_or_insert(move.step, Fatal { first_open: state, move })
      if not @rivals(move, @closing).is_empty() {
        has_rival.add(move.step)
        fatal.move = move
      }
    }
  }

  steps
}

// The moves that compete with this one for a document, and would have kept the goal in reach.
fn DeadEnds.rivals(self, chosen: Move, outlooks: [Outlook]) -> List<Move> {
  needs = @small.steps[chosen.step].needs
  @space.moves(chosen.from).filter(move => {
    outlooks[move.to] is :possible and @small.steps[move.step].needs.overlaps(needs)
  })
}

// It keeps to the safe moves if it can, since a second mistake would blur the example.
fn DeadEnds.way_to_dead_end(self, from: State, safe_moves: Graph) -> List<Move> {
  if @has(from) { return [] }
  path = safe_moves.shortest_path(from, state => @has(state))
    else @exact_moves.shortest_path(from, state => @has(state))
    else panic("a stuck state leads to a dead end")

  List.filled_by(path.size - 1, i => {
    @space.moves(path[i]).first_where(move => move.to == path[i + 1]) else panic("a path has moves")
  })
}

// When no choice is known to close, as when one step needs the results of two alternatives, there's
// an example for each thing that a step waits for. If none waits, it's for each stranded document.
fn DeadEnds.with_no_good_choice(edit self) -> List<SmallFault> {
  var faults = List<SmallFault>(), shown = Set<(Size?, Document)>(), visited = Set<u32>()
  for state in 0..@space.states.size {
    if not @has(state) or not visited.add(@components.labels[state]) { continue }
    holds = @space.holds(state)
    waits = @small.waits(holds, @space.steps_ahead(state))
    var news = List<(Size?, Document)>()
    for wait in waits {
      for pile in wait.missing.piles { news.push((wait.step, pile.document)) }
    }

    if waits.is_empty() {
      for pile in holds.piles { news.push((none, pile.document)) }
    }

    news.retain(item => shown.add(item))
    if news.is_empty() and not faults.is_empty() { continue }
    route = @space.routes.moves_to(state)
    faults.push(@fault(route, state, @first_choice_against(route, news)))
  }

  faults
}

// The choice on a route that put one of these awaited documents out of reach. The waiting step has
// to need what the choice leads to as well, or else it just belongs to the way that wasn't taken.
fn DeadEnds.first_choice_against(self, route: [Move], awaited: [(Size?, Document)]) -> Choice? {
  for (waiting_step, document) in awaited {
    step = waiting_step else continue
    needs = @small.steps[step].needs
    outlooks = @outlooks_for(document, needs)
    at = route.find_where(move => outlooks[move.to] is :impossible) else continue
    rivals = @rivals(route[at], outlooks)
    if rivals.any(rival => @serves_better(route[at], rival, needs)) {
      return Choice { at, rivals: rivals.map(move => move.step), rules_out: document }
    }
  }

  none
}

// Whether the chosen move keeps one of these papers within reach, and its rival rules that out.
fn DeadEnds.serves_better(self, chosen: Move, rival: Move, papers: Bag) -> Bool {
  papers.beyond(@space.holds(rival.to)).piles.any(pile => {
    outlooks = @outlooks_for(pile.document, papers)
    outlooks[chosen.to] is :possible and outlooks[rival.to] is :impossible
  })
}

fn DeadEnds.outlooks_for(self, document: Document, needs: Bag) -> List<Outlook> {
  needed = needs.count_of(document)
  @space.outlooks(holds => holds.count_of(document) >= needed)
}

// The states of a dead end all lead to each other, so what lies ahead is only worked out for one.
fn DeadEnds.fault(edit self, route: [Move], end: State, choice: Choice?) -> SmallFault {
  label = @components.labels[end]
  if not @ahead.has(label) {
    @ahead[label] = Ahead { futile: @space.steps_ahead(end), most: @space.most_ahead(end) }
  }

  Ahead { futile, most } = @ahead[label]
  SmallFault {
    route: route.map(move => move.step),
    holds: @space.holds(end),
    kind: :stuck(choice, futile, most),
  }
}
