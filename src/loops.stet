// The search only sees a loop that lies on its first route to each state, and simplifying keeps
// just one of the ways that rejoin. This finds a loop for each step that creates papers and was
// missed.
import graph
import ./bag { Bag, Document }
import ./balance { Balance }
import ./confirm
import ./faults { Fault }
import ./history { History }
import ./net { Net, Step, StepsByDocument }
import ./plenty
import ./space { Space }

// Showing that a step has no loop can take far longer than the search did, and the verdict is
// settled by now. So such steps share one allowance, and each gets only a little once that's spent.
const states_in_all = 50_000
const fewest_states = 100

// The shown loops and the result are in the clerk's steps. The space is all of the small net's.
pub fn with_missed(
  take shown: List<Fault>,
  net: Net,
  small: Net,
  history: History,
  explored: Space,
) -> List<Fault> {
  claim if succeeds { result.size >= (old shown).size }

  endless = plenty.plentiful_part(explored.most_ahead(0))
  makers = small.steps_by_document(step => step.made().piles)
  var named = Set.of(shown.flat_map(fault => cycle_of(fault))), allowance = states_in_all
  for index, step in small.steps {
    if not step.made().overlaps(endless) { continue }
    parts = history.parts_of(index)
    if parts.all(part => named.has(part)) { continue }
    var states_left = max(allowance, fewest_states)
    found = loop_through(index, small, makers, explored, edit states_left) else {
      allowance = states_left
      continue
    }

    for part in parts {
      if named.has(part) { continue }
      fault = history.retold(found, via: part)
      if not makes_extra_paper(net, part, fault) { continue }
      named.extend(cycle_of(fault))
      shown.insert(place_for(fault, shown), fault)
    }
  }

  shown
}

fn cycle_of(fault: Fault) -> List<Size> {
  :endless(cycle, _) = fault.kind else panic("it's a loop")
  cycle
}

// A loop comes after the shorter ones that it joins, and then before the first that's longer.
fn place_for(fault: Fault, shown: [Fault]) -> Size {
  cycle = cycle_of(fault)
  others = shown.map(other => cycle_of(other))
  joined =
    others.find_last_where(other => other.size <= cycle.size and other.any(step => cycle.has(step)))
  var at = joined else 0
  while at < others.size and others[at].size <= cycle.size { at += 1 }
  at
}

// A loop is found for a simplified step that creates papers, but some of the typed steps in that
// one may only pass papers on. This picks out those that a clerk has to mend: they make one of the
// loop's extra papers, or one that later steps only turn into those.
fn makes_extra_paper(net: Net, creator: Size, fault: Fault) -> Bool {
  :endless(cycle, gain) = fault.kind else panic("it's a loop")
  var extra = copy gain
  for index in reverse cycle {
    made = net.steps[index].made()
    if index == creator and made.overlaps(extra) { return true }
    if not made.is_empty() and extra.covers(made) {
      extra = extra.beyond(made).plus(net.steps[index].used_up())
    }
  }

  false
}

// A loop can be begun at any of its steps, so this tries each state in which the creator can
// happen. It only takes steps that can lead back to the creator, which leaves any parallel work out
// of it.
fn loop_through(
  creator: Size,
  net: Net,
  makers: StepsByDocument,
  explored: Space,
  edit states_left: Int,
) -> Fault? {
  first = net.steps[creator]
  needed = graph.reachable(documents_in(first.needs), document => {
    (makers.get(document) else []).flat_map(step => documents_in(net.steps[step].needs))
  })

  helpers =
    Set.of(needed.keys().flat_map(document => makers.get(document) else [])).into_list().sorted()
  var rest = Net { start: Bag(), ends: [], steps: helpers.map(step => net.steps[step]) }
  var tried = Set<Bag>()
  for state in 0..explored.states.size {
    if not explored.holds(state).covers(first.needs) or not explored.is_exact(state) { continue }
    from = part_among(explored.holds(state), needed)
    if not tried.add(from) { continue }
    rest.start = first.after(from) else panic("it has the documents")
    way_back = space.first_route(rest, edit states_left, (ahead, last) => {
      ahead.holds(last).covers(from)
        and needs_no_other_loop(first, ahead.routes.steps_to(last).map(step => rest.steps[step]))
    })

    if way_back is some(steps) {
      return from_its_entry(
        net,
        explored.routes.steps_to(state),
        [creator] + steps.map(step => helpers[step]),
      )
    }

    if states_left <= 0 { break }
  }

  none
}

fn documents_in(papers: Bag) -> List<Document> { papers.piles.map(pile => pile.document) }

fn part_among(papers: Bag, documents: Set<Document>) -> Bag {
  var part = Bag()
  for pile in papers.piles {
    if documents.has(pile.document) { part.add(pile.document, pile.count) }
  }

  part
}

// On its way back, a round may go through other loops, and pass their papers off as its own. Say
// that "issue" makes a copy and "void" uses it up again. With a "reject, amend" loop in between
// that makes a copy too, the round gains one, but there's nothing to mend in "issue". So a round
// only counts if it uses up none of the other loops' papers, and on top of those gains one that its
// first step makes.
fn needs_no_other_loop(first: Step, rest: [Step]) -> Bool {
  from_others = other_loops(first, rest).gained
  gain = Balance.of([first] + rest).gained
  gain.covers(from_others) and gain.beyond(from_others).overlaps(first.made())
}

// The balance of those steps of a round that could be repeated without its first. Taking that one
// out leaves some papers short, so the steps that use those up go too, and so on until none is
// short.
fn other_loops(first: Step, rest: [Step]) -> Balance {
  var steps = rest.filter(step => step != first)
  var balance = Balance.of(steps)
  while steps.find_where(step => step.used_up().overlaps(balance.lost)) is some(at) {
    balance = balance.without(steps.remove(at))
  }

  balance
}

// Turns the cycle back to where the route entered it.
fn from_its_entry(net: Net, take route: List<Size>, take cycle: List<Size>) -> Fault {
  while route.last() is some(step) and cycle.last() == step {
    _ = route.pop()
    cycle = [step] + cycle[..cycle.size - 1]
  }

  holds = confirm.replay(net, route) else panic("the search took this route")
  gain = Balance.of(cycle.map(step => net.steps[step])).gained
  Fault { route, holds, kind: :endless(cycle, gain) }
}
