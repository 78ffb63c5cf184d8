// Remembers which of the clerk's steps each step of a simplified net stands for, so that findings
// can be told in the clerk's terms.
import ./faults { Choice, Fault, SmallFault }
import ./net { Step }

// The numbers are positions in `origins`. Sharing them keeps this small when one step follows many.
type Origin =
  | written  // Its position is the original step's.
  | sequence(first: Size, second: Size)
  | either(usual: Size, other: Size)   // The two have the same effect.
  | with_idle(kept: Size, idle: Size)  // Whenever one can happen, so can the other.

pub type History {
  origins: List<Origin>,
  current: List<Size>,       // the origin of each step that's left
  opening: List<Size> = [],  // what leads from the clerk's start to the simplified net's

  // The original steps, apart from those that were typed with the same effect as an earlier one.
  distinct: Set<Size>,

  // For each original step, the one that's left that makes the same choice. A step that always
  // follows, or that changes nothing, makes none.
  pub readonly stand_ins: List<Size?>,
}

pub fn History.new(steps: [Step]) -> History {
  numbers = List.filled_by(steps.size, step => Size(step))
  var seen = Set<Step>()
  History {
    origins: List.filled(steps.size, Origin.written),
    current: numbers,
    distinct: Set.of(numbers.filter(step => seen.add(steps[step]))),
    stand_ins: List.filled_by(steps.size, step => some(Size(step))),
  }
}

// The start has moved to just after this step.
pub fn History.begin_with(edit self, step: Size) { @opening.push(@current[step]) }

// The follower has become part of each step that's marked in `is_feeder`.
pub fn History.fuse(edit self, follower: Size, is_feeder: [Bool]) {
  for step, is_marked in is_feeder {
    if is_marked {
      @set_origin(step, :sequence(@current[step], @current[follower]))
    }
  }

  @remove(follower, none)
}

// The heir is a step that's the same as the dropped one, or none if that changes nothing.
pub fn History.merge(edit self, dropped: Size, kept: Size, heir: Size?) {
  (usual, other) = (@current[kept], @current[dropped])
  @set_origin(kept, if heir is none { :with_idle(usual, other) } else { :either(usual, other) })
  @remove(dropped, heir)
}

// A step's position once one has been removed, and its heir has taken over.
pub spec fn renumbered(step: Size?, removed: Size, heir: Size?) -> Size? {
  at = try if step == removed { heir } else { step }
  if at > removed { at - 1 } else { at }
}

fn History.remove(edit self, step: Size, heir: Size?) {
  claim @stand_ins.size == (old @stand_ins).size
  claim every index, former in old @stand_ins {
    @stand_ins[index] == renumbered(former, step, heir)
  }

  _ = @current.remove(step)
  for edit stand_in in @stand_ins {
    if stand_in == step { stand_in = heir }
    if stand_in is some(at) and at > step { stand_in = at - 1 }
  }
}

fn History.set_origin(edit self, step: Size, origin: Origin) {
  @current[step] = @origins.size
  @origins.push(origin)
}

fn History.origins_of(self, steps: [Size]) -> List<Size> { steps.map(step => @current[step]) }

// The origins of a route from the start, which comes after the opening.
fn History.after_opening(self, route: [Size]) -> List<Size> { @opening + @origins_of(route) }

// The origins that can be done by way of this original step.
fn History.origins_through(self, step: Size) -> Set<Size> {
  var through = Set.of([step])
  for at, origin in @origins {
    is_through = match origin {
      :written => false
      :sequence(a, b) | :either(a, b) => through.has(a) or through.has(b)
      :with_idle(kept, _) => through.has(kept)
    }

    if is_through { through.add(at) }
  }

  through
}

// Original steps that have the same effect as these origins, in turn.
fn History.expanded(self, origins: [Size], preferred: Set<Size> = Set()) -> List<Size> {
  var steps = List<Size>(), pending = origins.reversed()
  while pending.pop() is some(at) {
    match @origins[at] {
      :written => steps.push(at)
      :sequence(first, second) => pending.extend([second, first])
      :either(usual, other) => {
        pending.push(if preferred.has(other) and not preferred.has(usual) { other } else { usual })
      }
      :with_idle(kept, _) => pending.push(kept)
    }
  }

  steps
}

// All the original steps that can ever happen, given those of the simplified net that can.
pub fn History.used(self, steps: [Size]) -> List<Size> { @covered(@after_opening(steps)) }

// The distinct original steps that have gone into this one, in order.
pub fn History.parts_of(self, step: Size) -> List<Size> {
  @covered([@current[step]]).filter(part => @distinct.has(part))
}

// All the original steps that can happen if these origins can, in order.
fn History.covered(self, origins: [Size]) -> List<Size> {
  var is_covered = List.filled(@origins.size, false), written = List<Size>()
  for at in origins { is_covered[at] = true }

  // An origin only refers to earlier ones.
  for at, origin in reverse @origins {
    if not is_covered[at] { continue }
    match origin {
      :written => written.push(at)
      :sequence(a, b) | :either(a, b) | :with_idle(a, b) => {
        is_covered[a] = true
        is_covered[b] = true
      }
    }
  }

  written.reversed()
}

// The original steps that these stand in for, in order.
pub fn History.represented_by(self, steps: Set<Size>) -> List<Size> {
  claim every step, stand_in in @stand_ins {
    result.has(step) == (stand_in is some(at) and steps.has(at))
  }

  var written = List<Size>()
  for step, stand_in in @stand_ins {
    if stand_in is some(at) and steps.has(at) { written.push(step) }
  }

  written
}

// For each step that's left, the distinct original steps that make its choice, in order.
pub fn History.choosers(self) -> List<List<Size>> {
  var choosers = List.filled(@current.size, List<Size>())
  for step in @distinct {
    if @stand_ins[step] is some(at) { choosers[at].push(step) }
  }

  choosers
}

// The same route from the start, in the original net.
pub fn History.retold_route(self, route: [Size]) -> List<Size> { @expanded(@after_opening(route)) }

// The same fault, in the original net. Where ways rejoin, it takes the one that has the step `via`.
pub fn History.retold(self, fault: SmallFault, via: Size? = none) -> Fault {
  preferred = if via is some(step) { @origins_through(step) } else { Set<Size>() }
  Fault {
    route: @expanded(@after_opening(fault.route), preferred),
    holds: fault.holds,
    kind: match fault.kind {
      :stuck(choice, futile, most) => {
        blamed = choice.map(made => @retold_choice(made, fault.route, preferred))
        :stuck(blamed, @covered(@origins_of(futile)), most)
      }
      :left_behind => :left_behind
      :endless(cycle, gain) => :endless(@expanded(@origins_of(cycle), preferred), gain)
    },
  }
}

// A sequence is chosen by its first step, since the rest always follow.
fn History.retold_choice(self, choice: Choice, route: [Size], preferred: Set<Size>) -> Choice {
  Choice {
    at: @expanded(@after_opening(route[..choice.at]), preferred).size,
    rivals: choice.rivals.map(rival => @expanded([@current[rival]])[0]),
    rules_out: choice.rules_out,
  }
}
