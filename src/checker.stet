// Decides whether a workflow is sound.
import ./faults { Fault }
import ./net { Net }
import ./space

pub table Verdict | exit_code: u8 {
  sound           | 0
  unsound         | 1
  undecided       | 3
}

pub data Findings {
  verdict: Verdict,
  faults: List<Fault>,
  explored_states: Int,
  dead_steps: List<Size>,  // These can never happen. It's empty unless every state was explored.
}

pub fn examine(net: Net, max_states: Int? = none) -> Findings {
  explored = space.explore(net, max_states)
  found = faults.find(net, explored)
  Findings {
    verdict: if not found.is_empty() {
      :unsound
    } else if explored.is_complete() {
      :sound
    } else {
      :undecided
    },
    faults: found,
    explored_states: explored.explored_count(),
    dead_steps: if explored.is_complete() { explored.unused_steps(net) } else { [] },
  }
}
