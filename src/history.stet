// Remembers which of the clerk's steps each step of a simplified net stands for, so that findings
// can be told in the clerk's terms.
import ./faults { Choice, Fault }

// The numbers are positions in `origins`. Sharing them keeps this small when one step follows many.
type Origin =
  | written  // Its position is the original step's.
  | sequence(first: Size, second: Size)
  | merged(kept: Size, dropped: Size)  // Whenever one can happen, so can the other.

pub type History { origins: List<Origin>, current: List<Size> }

pub fn History.new(step_count: Size) -> History {
  History {
    origins: List.filled(step_count, Origin.written),
    current: List.filled_by(step_count, step => Size(step)),
  }
}

// The follower has become part of each step that's marked in `is_feeder`.
pub fn History.fuse(edit self, follower: Size, is_feeder: [Bool]) {
  for step, is_marked in is_feeder {
    if is_marked {
      @set_origin(step, :sequence(@current[step], @current[follower]))
    }
  }

  _ = @current.remove(follower)
}

pub fn History.merge(edit self, dropped: Size, kept: Size) {
  @set_origin(kept, :merged(@current[kept], @current[dropped]))
  _ = @current.remove(dropped)
}

fn History.set_origin(edit self, step: Size, origin: Origin) {
  @current[step] = @origins.size
  @origins.push(origin)
}

// Original steps that have the same effect as this route.
fn History.expanded(self, route: [Size]) -> List<Size> {
  var steps = List<Size>(), pending = route.reversed().map(step => @current[step])
  while pending.pop() is some(at) {
    match @origins[at] {
      :written => steps.push(at)
      :sequence(first, second) => pending.extend([second, first])
      :merged(kept, _) => pending.push(kept)
    }
  }

  steps
}

// All the original steps that can happen if these can, in order.
pub fn History.covered(self, steps: [Size]) -> List<Size> {
  var is_covered = List.filled(@origins.size, false), written = List<Size>()
  for step in steps { is_covered[@current[step]] = true }

  // An origin only refers to earlier ones.
  for at, origin in reverse @origins {
    if not is_covered[at] { continue }
    match origin {
      :written => written.push(at)
      :sequence(a, b) | :merged(a, b) => {
        is_covered[a] = true
        is_covered[b] = true
      }
    }
  }

  written.reversed()
}

// The same fault, in the original net.
pub fn History.retold(self, fault: Fault) -> Fault {
  Fault {
    route: @expanded(fault.route),
    holds: fault.holds,
    kind: match fault.kind {
      :stuck(choice, futile) => {
        :stuck(choice.map(made => @retold_choice(made, fault.route)), @covered(futile))
      }
      :left_behind => :left_behind
      :endless(cycle, gain) => :endless(@expanded(cycle), gain)
    },
  }
}

// A sequence is chosen by its first step, since the rest always follow.
fn History.retold_choice(self, choice: Choice, route: [Size]) -> Choice {
  Choice {
    at: @expanded(route[..choice.at]).size,
    rivals: choice.rivals.map(rival => @expanded([rival])[0]),
    rules_out: choice.rules_out,
  }
}
