// Why the rows stay independent, and between them say all that's conserved.
part of conservation

// A shift in the counts that no row notices isn't noticed by any other conserved weights.
spec fn miss_nothing(rows: [Weights], steps: [Step], size: Size) -> Bool {
  every other: Vector {
    every shift: Vector {
      if conserve(steps, other.items, size) and is_unnoticed(rows, shift.items, size) {
        dot(other.items, shift.items, size) == 0
      }
    }
  }
}

spec fn is_unnoticed(rows: [Weights], shift: [Int], size: Size) -> Bool {
  every row in rows { weighed(row, shift, size) == 0 }
}

proof fn weigh_by_unit(row: Weights, document: Size, counts: [Int], size: Size, end: Size) {
  require is_unit(row, document, size), end <= size
  claim dot(dense(row, size), counts, end)
    == if document < end { item(counts, document) } else { 0 }
  decreases end

  if end > 0 { weigh_by_unit(row, document, counts, size, end - 1) }
}

proof fn units_are_a_basis(rows: [Weights], steps: [Step], size: Size) {
  require rows.size == size, every at in 0..size { is_unit(rows[at], at, size) }
  claim are_independent(rows, size) and miss_nothing(rows, steps, size)

  prove every other: Vector {
    every shift: Vector {
      if is_unnoticed(rows, shift.items, size) { dot(other.items, shift.items, size) == 0 }
    }
  } by {
    prove every at in 0..size { item(shift.items, at) == 0 } by {
      weigh_by_unit(rows[at], at, shift.items, size, size)
    }
  }
}

proof fn elimination_keeps_independence(
  before: [Weights],
  rows: [Weights],
  pivot: Int,
  step: Step,
  size: Size,
) {
  require is_elimination(before, rows, pivot, step, size), are_independent(before, size)
  claim are_independent(rows, size)

  prove every at in 0..rows.size {
    any document in 0..size { is_own(rows, at, document) }
  } by {
    former = if at < pivot { at } else { at + 1 }
    prove any document in 0..size { is_own(before, former, document) }
  }
}

// The right amount of the step hides a shift from the pivot too, and so from all the former rows.
proof fn elimination_misses_nothing(
  before: [Weights],
  rows: [Weights],
  pivot: Int,
  steps: [Step],
  step: Step,
  size: Size,
) {
  require is_elimination(before, rows, pivot, step, size), steps.has(step)
  require miss_nothing(before, steps, size)
  claim miss_nothing(rows, steps, size)

  prove every other: Vector {
    every shift: Vector {
      if conserve(steps, other.items, size) and is_unnoticed(rows, shift.items, size) {
        dot(other.items, shift.items, size) == 0
      }
    }
  } by {
    effect = effects(step, size)
    x = weighed(before[pivot], effect, size)
    y = -weighed(before[pivot], shift.items, size)
    hidden = Vector { items: vectors.mixed(x, shift.items, y, effect, size) }
    vectors.weigh_mix(dense(before[pivot], size), hidden.items, x, shift.items, y, effect, size)
    prove weighed(before[pivot], hidden.items, size) == 0
    prove every former in 0..before.size {
      if former != pivot { weighed(before[former], hidden.items, size) == 0 }
    } by {
      row = rows[if former < pivot { former } else { former - 1 }]
      vectors.weigh_mix(dense(row, size), hidden.items, x, shift.items, y, effect, size)
      prove is_cancelled(row, before[former], before[pivot], step, size)
    }

    prove dot(other.items, hidden.items, size) == 0
    vectors.weigh_mix(other.items, hidden.items, x, shift.items, y, effect, size)
  }
}

proof fn equations_are_complete(net: Net, rows: [Weights], equations: [Equation], size: Size) {
  require miss_nothing(rows, net.steps, size), equations.size == rows.size
  require every at, equation in equations {
    identical(equation.weights, rows[at])
      and is_tidy(rows[at], size)
      and is_conserved(net, equation)
  }

  claim are_complete(net, equations, size)

  start = vectors.counts(net.start, size)
  prove every other: Vector {
    every counts: Vector {
      if conserve(net.steps, other.items, size)
          and every equation in equations { satisfies(counts.items, equation, size) } {
        dot(other.items, counts.items, size) == dot(other.items, start, size)
      }
    }
  } by {
    shift = Vector { items: vectors.mixed(1, counts.items, -1, start, size) }
    prove every at in 0..rows.size { weighed(rows[at], shift.items, size) == 0 } by {
      weigh_bag(rows[at], net.start, size)
      vectors.weigh_mix(dense(rows[at], size), shift.items, 1, counts.items, -1, start, size)
    }

    vectors.weigh_mix(other.items, shift.items, 1, counts.items, -1, start, size)
  }
}
