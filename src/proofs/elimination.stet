// What each round of the elimination keeps true of its rows.
part of conservation

spec fn weighed(row: Weights, counts: [Int], size: Size) -> Int {
  dot(dense(row, size), counts, size)
}

spec fn effect_on(row: Weights, step: Step, size: Size) -> Int {
  weighed(row, effects(step, size), size)
}

spec fn is_unit(row: Weights, document: Int, size: Size) -> Bool {
  is_tidy(row, size) and every each: Document {
    weight_of(row, each) == if each == document { 1 } else { 0 }
  }
}

spec fn are_balanced(rows: [Weights], steps: [Step], size: Size) -> Bool {
  every row in rows {
    is_tidy(row, size) and every step in steps { effect_on(row, step, size) == 0 }
  }
}

// These are the rows before `end` that the step changes, in order.
spec fn are_upsets(upsets: [Upset], rows: [Weights], end: Int, step: Step, size: Size) -> Bool {
  require end <= rows.size

  (every upset in upsets {
    upset.row < end
      and upset.change.value() == effect_on(rows[upset.row], step, size)
      and upset.change.value() != 0
  })
    and (every j in 0..upsets.size {
      every i in 0..j { upsets[i].row < upsets[j].row }
    })
    and every at in 0..end {
      effect_on(rows[at], step, size) == 0 or any upset in upsets { upset.row == at }
    }
}

// The step doesn't change the new row. Whatever the pivot gives no weight to, the new row gives
// none just when the former one did.
spec fn is_cancelled(
  row: Weights,
  former: Weights,
  pivot: Weights,
  step: Step,
  size: Size,
) -> Bool {
  is_tidy(row, size)
    and effect_on(row, step, size) == 0
    and (every counts: Vector {
      if weighed(pivot, counts.items, size) == 0 {
        (weighed(row, counts.items, size) == 0) == (weighed(former, counts.items, size) == 0)
      }
    })
    and every document: Document {
      if weight_of(pivot, document) == 0 {
        (weight_of(row, document) == 0) == (weight_of(former, document) == 0)
      }
    }
}

spec fn is_elimination(
  before: [Weights],
  rows: [Weights],
  pivot: Int,
  step: Step,
  size: Size,
) -> Bool {
  0 <= pivot < before.size
    and rows.size == before.size - 1
    and effect_on(before[pivot], step, size) != 0
    and every at in 0..rows.size {
      is_cancelled(
        rows[at],
        before[if at < pivot { at } else { at + 1 }],
        before[pivot],
        step,
        size,
      )
    }
}

proof fn weigh_by_mix(
  mix: Weights,
  x: Int,
  a: Weights,
  y: Int,
  b: Weights,
  counts: [Int],
  size: Size,
) {
  require every document: Document {
    weight_of(mix, document) == x * weight_of(a, document) + y * weight_of(b, document)
  }

  claim weighed(mix, counts, size) == x * weighed(a, counts, size) + y * weighed(b, counts, size)

  vectors.weigh_mix(counts, dense(mix, size), x, dense(a, size), y, dense(b, size), size)
  vectors.dot_is_symmetric(counts, dense(mix, size), size)
}

proof fn mixing_cancels(
  row: Weights,
  mixed: Weights,
  former: Weights,
  pivot: Weights,
  scale: Int,
  factor: Int,
  divisor: Int,
  step: Step,
  size: Size,
) {
  require is_tidy(row, size), scale != 0, divisor != 0 or row.is_empty()
  require scale * effect_on(former, step, size) + factor * effect_on(pivot, step, size) == 0
  require every document: Document {
    weight_of(mixed, document)
        == scale * weight_of(former, document) + factor * weight_of(pivot, document)
      and weight_of(mixed, document) == divisor * weight_of(row, document)
  }

  claim is_cancelled(row, former, pivot, step, size)

  times = if divisor == 0 { 1 } else { divisor }
  prove every counts: Vector {
    times * weighed(row, counts.items, size)
      == scale * weighed(former, counts.items, size) + factor * weighed(pivot, counts.items, size)
  } by {
    weigh_by_mix(mixed, scale, former, factor, pivot, counts.items, size)
    weigh_by_mix(mixed, times, row, 0, row, counts.items, size)
  }

  prove times * weighed(row, Vector { items: effects(step, size) }.items, size) == 0
}

proof fn elimination_keeps_balance(
  before: [Weights],
  rows: [Weights],
  pivot: Int,
  steps: [Step],
  step: Step,
  size: Size,
) {
  require is_elimination(before, rows, pivot, step, size), are_balanced(before, steps, size)
  claim are_balanced(rows, steps + [step], size)
}
