// Decides whether a workflow is sound.
import ./ceilings { Ceilings }
import ./confirm
import ./endings { Ending }
import ./faults { Fault }
import ./history { History }
import ./leftovers
import ./net { Net }
import ./retell
import ./scout { Sighting }
import ./simplify { Simplified, keeps_dead_ends, simplify }
import ./soundness { is_sound }
import ./space { Search, Space }
import ./stuck { Example }
import ./unsoundness { is_real }
import ./warnings { Warning }

pub table Verdict | exit_code: u8 {
  sound           | 0
  unsound         | 1
  undecided       | 3
  incomplete      | 4  // It's sound as typed, but an impossible step or ending may hide a fault.
}

pub data Findings {
  verdict: Verdict,
  faults: List<Fault>,
  simplified_steps: Int,
  explored_states: Int,
  is_complete: Bool,
  dead_steps: List<Size>,   // These can never happen. It's empty unless the search is complete.
  warnings: List<Warning>,  // the same steps, each under the warnings that it stems from

  // For each ending, how to reach it, or none if no shipment can. It's empty unless the endings are
  // named, and the search finished with no fault.
  endings: List<Ending?>,
}

// A workflow that takes no more states than this is never cut short by the scout.
const states_before_scouting = 100_000

pub fn examine(
  net: Net,
  max_states: Int? = none,
  scout_after: Int = states_before_scouting,
  has_named_ends: Bool = false,
) -> Findings {
  claim if succeeds and result.verdict is :sound | :incomplete { is_sound(net) }
  claim if succeeds and result.verdict is :sound {
    result.is_complete
      and result.dead_steps.is_empty()
      and result.warnings.is_empty()
      and not result.endings.has(none)
  }

  claim if succeeds and result.verdict is :incomplete {
    not result.warnings.is_empty() or result.endings.has(none)
  }

  claim if succeeds { warnings.are_folded(net, result.dead_steps, result.warnings) }
  claim if succeeds {
    if has_named_ends and result.verdict is :sound | :incomplete {
      endings.are_true(net, result.endings)
    } else {
      result.endings.is_empty()
    }
  }

  claim if succeeds and result.verdict is :unsound { not is_sound(net) }
  claim if succeeds { (result.verdict is :unsound) == (result.faults.size > 0) }
  claim if succeeds and max_states is none { result.verdict is not :undecided }
  claim if succeeds {
    every fault in result.faults { is_real(net, fault) }
  }

  Simplified { net: small, history } = simplify(net)
  (explored, sightings) = explore_or_scout(small, max_states, scout_after)
  found = if sightings.is_empty() {
    searched_faults(net, small, history, explored)
  } else {
    scouted_faults(net, small, history, explored, sightings)
  }

  prove if found.size > 0 { not is_sound(net) } by {
    unsoundness.real_faults_are_unsound(net, found[0])
  }

  is_complete = explored.is_complete()
  dead_steps = if is_complete { unused_steps(net, history, explored) } else { List<Size>() }

  // A route can be far longer than the workflow, so none is worked out for a plain end.
  shows_endings = has_named_ends and is_complete and found.is_empty()
  traced = if shows_endings { endings.find(net, small, history, explored) } else { List<Ending?>() }
  Findings {
    verdict: verdict(small, explored, found, not dead_steps.is_empty() or traced.has(none)),
    faults: found,
    simplified_steps: small.steps.size,
    explored_states: explored.explored_count,
    is_complete,
    dead_steps,
    warnings: warnings.fold(net, dead_steps),
    endings: traced,
  }
}

// A long search pauses once for the scout, and ends there if that finds a stuck shipment.
fn explore_or_scout(small: Net, max_states: Int?, scout_after: Int) -> (Space, List<Sighting>) {
  claim if succeeds and max_states is none {
    result.0.is_complete() or result.0.pumps.size > 0 or result.1.size > 0
  }

  var search = Search(small), sightings = List<Sighting>()
  if max_states is not some(limit) or limit > scout_after {
    search.go_on(small, scout_after)
    if not search.is_settled() { sightings = scout.find(small) }
  }

  if sightings.is_empty() { search.go_on(small, max_states) }
  (search.finish(), sightings)
}

fn searched_faults(net: Net, small: Net, history: History, explored: Space) -> List<Fault> {
  proved require keeps_dead_ends(net, small)
  claim if succeeds and explored.pumps.size > 0 { result.size > 0 }
  claim if succeeds {
    every fault in result { is_real(net, fault) }
  }

  found = retell.each_choice(stuck.find(small, explored), history).map(told => told.fault)
    + retell.one_each(leftovers.find(small, explored), history)
    + retell.each_loop(net, small, history, explored)
  confirmed(net, small, found, explored)
}

// The search that the scout cut short adds only its leftovers. It has seen no loop, and could only
// show the same stuck shipments again, with less to say.
fn scouted_faults(
  net: Net,
  small: Net,
  history: History,
  explored: Space,
  sightings: [Sighting],
) -> List<Fault> {
  proved require keeps_dead_ends(net, small)
  claim if succeeds { result.size >= sightings.size }
  claim if succeeds {
    every fault in result { is_real(net, fault) }
  }

  var found = List<Fault>()
  examples = sightings.map(sighting => Example { fault: sighting.fault })
  for told in retell.each_choice(examples, history) {
    found += confirmed(net, small, [told.fault], sightings[told.example].ahead)
  }

  left_behind = retell.one_each(leftovers.find(small, explored), history)
  found + confirmed(net, small, left_behind, explored)
}

// Returns the faults, once they have passed the proved check. The space is one of the small net,
// and has to have all that can follow each stuck shipment.
fn confirmed(net: Net, small: Net, take found: List<Fault>, explored: Space) -> List<Fault> {
  proved require keeps_dead_ends(net, small)
  claim if succeeds {
    result == old found and every fault in result { is_real(net, fault) }
  }

  dead_ends = found.filter(fault => fault.kind is :stuck(_, _, _)).map(fault => fault.holds)
  ceilings = Ceilings.of(small, explored.ceilings(dead_ends)) else panic("the search missed a move")
  for fault in found {
    if not confirm.shows_fault(net, fault, ceilings) {
      panic("the search found a fault that isn't there")
    }
  }

  found
}

// The typed steps that weren't seen to happen.
fn unused_steps(net: Net, history: History, explored: Space) -> List<Size> {
  used = Set.of(history.used(explored.used_steps()))
  List.filled_by(net.steps.size, step => Size(step)).filter(step => not used.has(step))
}

fn verdict(small: Net, explored: Space, found: [Fault], has_warning: Bool) -> Verdict {
  claim if succeeds and result is :sound | :incomplete { is_sound(small) }
  claim if succeeds { (result is :unsound) == (found.size > 0) }
  claim if succeeds and explored.is_complete() { result is not :undecided }

  if not found.is_empty() { return :unsound }
  if not explored.is_complete() { return :undecided }
  distances =
    explored.distances_if_all_reach(small.ends) else panic("the search missed a stuck state")
  if not confirm.shows_soundness(small, explored.states, distances) {
    panic("the search missed a fault")
  }

  if has_warning { :incomplete } else { :sound }
}
