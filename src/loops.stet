// Finds the loops of the small net that create papers.
import graph
import ./bag { Bag, Document }
import ./balance { Balance }
import ./confirm
import ./faults { SmallFault }
import ./net { Net, Step, StepsByDocument }
import ./plenty
import ./space { Space }

// The loops that the search came upon. One is left out if it's an earlier one in another order, or
// with detours.
pub fn seen_in(space: Space) -> List<SmallFault> {
  var faults = List<SmallFault>(), shown = List<Set<Size>>()
  for pump in space.pumps {
    route = space.routes.steps_to(pump.first)
    cycle = space.routes.steps_to(pump.last)[route.size..] + [pump.step]
    steps = Set.of(cycle)
    if shown.any(earlier => steps.has_all(earlier)) { continue }
    shown.push(steps)
    holds = space.holds(pump.first)
    faults.push(SmallFault { route, holds, kind: :endless(cycle, pump.gain) })
  }

  faults
}

// Showing that a step has no loop can take far longer than the search did, and the verdict is
// settled by now. So such steps share one allowance, and each gets only a little once that's spent.
const states_in_all = 50_000
const fewest_states = 100

// The search only sees a loop that lies on its first route to each state. This finds the others.
pub type LoopFinder {
  small: read Net,
  explored: read Space,
  makers: StepsByDocument,  // the steps that give more of each document than they need
  allowance: Int = states_in_all,
}

// The space has to be all of the small net's.
pub fn LoopFinder.new(small: Net, explored: Space) -> LoopFinder {
  LoopFinder { small, explored, makers: small.steps_by_document(step => step.made().piles) }
}

// The steps that make a paper of which a shipment can get any number. Some may be in no loop.
pub fn LoopFinder.creators(self) -> List<Size> {
  endless = plenty.plentiful_part(@explored.most_ahead(0))
  steps = List.filled_by(@small.steps.size, step => Size(step))
  steps.filter(step => @small.steps[step].made().overlaps(endless))
}

// A loop can be begun at any of its steps, so this tries each state in which the creator can
// happen.
pub fn LoopFinder.loop_through(edit self, creator: Size) -> SmallFault? {
  var supply = @supply_for(creator)
  var tried = Set<Bag>()
  var states_left = max(@allowance, fewest_states)
  for state in 0..@explored.states.size {
    from = supply.starting_papers(@explored.holds(state)) else continue
    if not tried.add(from) { continue }
    if supply.way_back(from, edit states_left) is some(steps) {
      return from_its_entry(@small, @explored.routes.steps_to(state), [creator] + steps)
    }

    if states_left <= 0 { break }
  }

  // Only a step that has no loop to show for its states is charged for them.
  @allowance = states_left
  none
}

// The part of the small net that can lead back to a creator. A search that keeps to it leaves out
// any parallel work.
type Supply {
  creator: Step,
  documents: Set<Document>,  // what the creator needs, what their makers need, and so on
  part: Net,                 // It has only the makers of those, and each search sets its start.
  positions: List<Size>,     // where each of the part's steps is in the small net
}

fn LoopFinder.supply_for(self, creator: Size) -> Supply {
  steps = @small.steps
  documents = graph.reachable(documents_in(steps[creator].needs), document => {
    @makers_of(document).flat_map(step => documents_in(steps[step].needs))
  })

  makers = Set.of(documents.keys().flat_map(document => @makers_of(document)))
  positions = makers.into_list().sorted()
  part = Net { start: Bag(), ends: [], steps: positions.map(step => steps[step]) }
  Supply { creator: steps[creator], documents, part, positions }
}

fn LoopFinder.makers_of(self, document: Document) -> List<Size> { @makers.get(document) else [] }

// The papers of a state that matter to a round, or none if no real shipment can begin one there.
fn Supply.starting_papers(self, holds: Bag) -> Bag? {
  if not holds.covers(@creator.needs) or not plenty.is_exact(holds) { return none }
  var papers = Bag()
  for pile in holds.piles {
    if @documents.has(pile.document) { papers.add(pile.document, pile.count) }
  }

  papers
}

// The fewest steps that bring back these papers, once the creator has been taken with them.
fn Supply.way_back(edit self, from: Bag, edit states_left: Int) -> List<Size>? {
  @part.start = @creator.after(from) else panic("it has the documents")
  route = try space.first_route(@part, edit states_left, (ahead, last) => {
    if not ahead.holds(last).covers(from) { return false }
    needs_no_other_loop(@creator, ahead.routes.steps_to(last).map(step => @part.steps[step]))
  })

  route.map(step => @positions[step])
}

fn documents_in(papers: Bag) -> List<Document> { papers.piles.map(pile => pile.document) }

// On its way back, a round may go through other loops, and pass their papers off as its own. Say
// that "issue" makes a copy and "void" uses it up again. With a "reject, amend" loop in between
// that makes a copy too, the round gains one, but there's nothing to mend in "issue". So a round
// only counts if it uses up none of the other loops' papers, and on top of those gains one that its
// first step makes. That's about small steps. `retell.makes_extra_paper` then asks which of the
// typed steps in the first one make that paper.
fn needs_no_other_loop(first: Step, rest: [Step]) -> Bool {
  from_others = other_loops(first, rest).gained
  gain = Balance.of([first] + rest).gained
  gain.covers(from_others) and gain.beyond(from_others).overlaps(first.made())
}

// The balance of those steps of a round that could be repeated without its first. Taking that one
// out leaves some papers short, so the steps that use those up go too, and so on until none is
// short.
fn other_loops(first: Step, rest: [Step]) -> Balance {
  var steps = rest.filter(step => step != first)
  var balance = Balance.of(steps)
  while steps.find_where(step => step.used_up().overlaps(balance.lost)) is some(at) {
    balance = balance.without(steps.remove(at))
  }

  balance
}

// Turns the cycle back to where the route entered it.
fn from_its_entry(small: Net, take route: List<Size>, take cycle: List<Size>) -> SmallFault {
  while route.last() is some(step) and cycle.last() == step {
    _ = route.pop()
    cycle = [step] + cycle[..cycle.size - 1]
  }

  holds = confirm.replay(small, route) else panic("the search took this route")
  gain = Balance.of(cycle.map(step => small.steps[step])).gained
  SmallFault { route, holds, kind: :endless(cycle, gain) }
}
