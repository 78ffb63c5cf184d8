// Decides whether a workflow is sound.
import ./net { Net }
import ./space

pub table Verdict | exit_code: u8 {
  sound           | 0
  unsound         | 1
  undecided       | 3
}

pub data Findings {
  verdict: Verdict,
  explored_states: Int,
  dead_steps: List<Size>,  // These can never happen. It's empty unless every state was explored.
}

pub fn examine(net: Net, max_states: Int? = none) -> Findings {
  explored = space.explore(net, max_states)
  is_faulty = not explored.pumps.is_empty()
    or explored.states.any(holds => net.has_leftovers(holds))
    or explored.outlooks(holds => net.is_closed(holds)).has(:impossible)

  Findings {
    verdict: if is_faulty {
      :unsound
    } else if explored.is_complete() {
      :sound
    } else {
      :undecided
    },
    explored_states: explored.explored_count(),
    dead_steps: if explored.is_complete() { explored.unused_steps(net) } else { [] },
  }
}
