// Finds the weighted counts of documents that no step changes (the net's place invariants).
import big { Integer, Nat }
import ./bag { Bag, Document, Pile }
import ./net { Net, Step }
import ./soundness { Run, is_run }
import ./vectors { Vector, conserve, dot, effects, holdings, item }

part proofs/conservation, proofs/elimination, proofs/basis

// A document that isn't listed weighs 0. Weights multiply along a workflow, so they outgrow an Int.
pub type Weights = Map<Document, Integer>

// The documents of a shipment always weigh `total`.
pub data Equation { weights: Weights, total: Integer }

pub spec fn weight_of(weights: Weights, document: Document) -> Int {
  weights.get(document)?.value() else 0
}

pub spec fn weight(weights: Weights, documents: Bag) -> Int {
  documents.piles.sum(pile => weight_of(weights, pile.document) * pile.count)
}

pub spec fn dense(weights: Weights, size: Size) -> [Int] {
  claim result.size == size and every at in 0..size { result[at] == weight_of(weights, at) }

  range_list(0, size).map(document => weight_of(weights, document))
}

// It lists only documents that there are, and none that weighs 0.
pub spec fn is_tidy(weights: Weights, size: Size) -> Bool {
  every document, each in weights { document < size and each.value() != 0 }
}

pub spec fn is_conserved(net: Net, equation: Equation) -> Bool {
  equation.total.value() == weight(equation.weights, net.start) and every step in net.steps {
    weight(equation.weights, step.gives) == weight(equation.weights, step.needs)
  }
}

// Whether an equation is true of a shipment that holds this many of each document.
pub spec fn satisfies(counts: [Int], equation: Equation, size: Size) -> Bool {
  dot(dense(equation.weights, size), counts, size) == equation.total.value()
}

pub spec fn always_holds(net: Net, equation: Equation, size: Size) -> Bool {
  every run: Run {
    if is_run(net, run.steps) { satisfies(holdings(net, run.steps, size), equation, size) }
  }
}

// Each row weighs a document that no other does. So none is all zeros, or follows from the rest.
pub spec fn are_independent(rows: [Weights], size: Size) -> Bool {
  every at in 0..rows.size {
    any document in 0..size { is_own(rows, at, document) }
  }
}

pub spec fn is_own(rows: [Weights], at: Int, document: Document) -> Bool {
  every each in 0..rows.size { (weight_of(rows[each], document) != 0) == (each == at) }
}

// Any counts that satisfy these equations also satisfy every other that the steps conserve.
pub spec fn are_complete(net: Net, equations: [Equation], size: Size) -> Bool {
  every other: Vector {
    every counts: Vector {
      if conserve(net.steps, other.items, size)
          and every equation in equations { satisfies(counts.items, equation, size) } {
        dot(other.items, counts.items, size)
          == dot(other.items, vectors.counts(net.start, size), size)
      }
    }
  }
}

pub fn equations(net: Net, document_count: Size) -> List<Equation> {
  claim every equation in result { is_conserved(net, equation) }
  claim every equation in result { always_holds(net, equation, document_count) }
  claim every equation in result { is_tidy(equation.weights, document_count) }
  claim are_independent(result.map(equation => equation.weights), document_count)
  claim are_complete(net, result, document_count)

  rows = balanced_weights(net, document_count)
  found = rows.map(weights => Equation { weights, total: weigh(weights, net.start) })
  prove every equation in found {
    is_conserved(net, equation) and always_holds(net, equation, document_count)
  } by {
    prove every step in net.steps {
      weight(equation.weights, step.gives) == weight(equation.weights, step.needs)
    } by {
      weigh_step(equation.weights, step, document_count)
    }

    conserved_always_holds(net, equation, document_count)
  }

  proof equations_are_complete(net, rows, found, document_count)
  found
}

// Whether a shipment that holds just these documents would satisfy the equation.
pub fn Equation.allows(self, documents: Bag) -> Bool {
  claim result == (weight(@weights, documents) == @total.value())

  weigh(@weights, documents).sub(@total).is_zero()
}

// So if an equation doesn't allow the end documents, no shipment can close cleanly.
pub proof fn only_allowed_is_held(
  net: Net,
  equation: Equation,
  size: Size,
  run: Run,
  documents: Bag,
) {
  require is_tidy(equation.weights, size), always_holds(net, equation, size)
  require is_run(net, run.steps), soundness.holds_exactly(net, run.steps, documents)
  claim equation.allows(documents)

  weigh_bag(equation.weights, documents, size)
}

pub fn weigh(weights: Weights, documents: Bag) -> Integer {
  claim result.value() == weight(weights, documents)

  var total = Integer.from_int(0)
  for pile in documents.piles {
    if weights.get(pile.document) is some(each) { total = total.add(each.mul_int(pile.count)) }
  }

  total
}

fn change(weights: Weights, step: Step) -> Integer {
  claim result.value() == weight(weights, step.gives) - weight(weights, step.needs)

  weigh(weights, step.gives).sub(weigh(weights, step.needs))
}

// A row of the elimination that the current step changes, and by how much.
data Upset { row: Size, change: Integer }

// Gaussian elimination without fractions. There's a row for each document at first. Each step that
// upsets any rows uses up one of them, the pivot, to cancel its effect on the rest.
fn balanced_weights(net: Net, size: Size) -> List<Weights> {
  claim are_balanced(result, net.steps, size)
  claim are_independent(result, size) and miss_nothing(result, net.steps, size)

  var rows = List<Weights>()
  for document in 0..size {
    invariant rows.size == document and every at in 0..document { is_unit(rows[at], at, size) }

    rows.push(Map.of_pairs([(document, Integer.from_int(1))]))
  }

  proof units_are_a_basis(rows, net.steps, size)
  for at, step in net.steps {
    // No step that's done upsets a row.
    invariant are_balanced(rows, net.steps[..at], size)

    // The rows are a basis throughout, so none is spare and no conserved quantity is lost.
    invariant are_independent(rows, size) and miss_nothing(rows, net.steps, size)

    spec before = rows
    upsets = find_upsets(rows, step, size)
    pivot = choose_pivot(upsets, rows) else continue
    eliminate(edit rows, upsets, pivot, step, size)
    proof elimination_keeps_balance(before, rows, pivot.row, net.steps[..at], step, size)
    proof elimination_keeps_independence(before, rows, pivot.row, step, size)
    proof elimination_misses_nothing(before, rows, pivot.row, net.steps, step, size)
  }

  rows
}

fn find_upsets(rows: [Weights], step: Step, size: Size) -> List<Upset> {
  proved require every row in rows { is_tidy(row, size) }
  claim are_upsets(result, rows, rows.size, step, size)

  var upsets = List<Upset>()
  for row, weights in rows {
    proof weigh_step(weights, step, size)
    if not mentions(weights, step.needs) and not mentions(weights, step.gives) { continue }
    upset = Upset { row, change: change(weights, step) }
    if not upset.change.is_zero() { upsets.push(upset) }
  }

  upsets
}

fn mentions(weights: Weights, documents: Bag) -> Bool {
  claim result or weight(weights, documents) == 0

  documents.piles.any(pile => weights.has(pile.document))
}

fn eliminate(edit rows: List<Weights>, upsets: [Upset], pivot: Upset, step: Step, size: Size) {
  proved require (every row in rows { is_tidy(row, size) }) and upsets.has(pivot)
  proved require are_upsets(upsets, rows, rows.size, step, size)
  claim is_elimination(old rows, rows, pivot.row, step, size)

  spec before = rows
  pivot_weights = replace(edit rows[pivot.row], Map())
  for done, upset in upsets {
    invariant every at in 0..rows.size {
      at == pivot.row
        or if done < upsets.size and at >= upsets[done].row {
          identical(rows[at], before[at])
        } else {
          is_cancelled(rows[at], before[at], pivot_weights, step, size)
        }
    }

    if upset.row != pivot.row {
      cancel(edit rows[upset.row], upset.change, pivot_weights, pivot.change, step, size)
    }
  }

  _ = rows.remove(pivot.row)
}

// Any pivot is correct. One from the smaller side of the step keeps the most weights positive, and
// a short one keeps the equations short.
fn choose_pivot(upsets: [Upset], rows: [Weights]) -> Upset? {
  claim if result is some(pivot) { upsets.has(pivot) } else { upsets.is_empty() }

  falling = upsets.count(upset => upset.change.negative)
  upsets.min_by(upset => {
    (if upset.change.negative { falling } else { upsets.size - falling }, rows[upset.row].size)
  })
}

// Mixes the pivot into the row, so that their changes cancel, and leaves it in lowest terms.
fn cancel(
  edit row: Weights,
  row_change: Integer,
  pivot: Weights,
  pivot_change: Integer,
  step: Step,
  size: Size,
) {
  proved require is_tidy(row, size) and is_tidy(pivot, size)
  proved require row_change.value() == effect_on(row, step, size)
  proved require pivot_change.value() == effect_on(pivot, step, size) and pivot_change.value() != 0
  claim is_cancelled(row, old row, pivot, step, size)

  scale = pivot_change.abs()
  factor = if pivot_change.negative { row_change } else { row_change.neg() }
  multiply(edit row, scale)
  add_multiple(edit row, pivot, factor)
  divisor = common_divisor(row).to_integer()
  spec mixed = row
  divide(edit row, divisor)
  proof mixing_cancels(
    row,
    mixed,
    old row,
    pivot,
    scale.value(),
    factor.value(),
    divisor.value(),
    step,
    size,
  )
}

pub fn multiply(edit row: Weights, scale: Integer) {
  claim every document: Document {
    row.has(document) == (old row).has(document)
      and weight_of(row, document) == scale.value() * weight_of(old row, document)
  }

  for _, edit each in row { each = each.mul(scale) }
}

fn add_multiple(edit row: Weights, other: Weights, factor: Integer) {
  claim every document: Document {
    weight_of(row, document)
        == weight_of(old row, document) + factor.value() * weight_of(other, document)
      and row.has(document)
        == if other.has(document) { weight_of(row, document) != 0 } else { (old row).has(document) }
  }

  for document, each in other {
    sum = each.mul(factor).add(row.get(document) else Integer.from_int(0))
    if sum.is_zero() { row.swap_remove(document) } else { row[document] = sum }
  }
}

fn divide(edit row: Weights, divisor: Integer) {
  claim every document: Document {
    row.has(document) == (old row).has(document)
      and divisor.value() * weight_of(row, document) == weight_of(old row, document)
  }

  claim divisor.value() != 0 or row.is_empty()

  for _, edit each in row {
    division = each.div_rem_truncated(divisor) else panic("a weight is never 0")
    if not division.remainder.is_zero() { panic("a common divisor leaves no remainder") }
    each = division.quotient
  }
}

fn common_divisor(weights: Weights) -> Nat {
  var divisor = Nat.zero()
  for _, each in weights { divisor = divisor.gcd(each.magnitude) }
  divisor
}
