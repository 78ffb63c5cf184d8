// Finds the weighted counts of documents that no step changes (the net's place invariants).
import big { Integer, Nat }
import ./bag { Bag, Document, Pile }
import ./net { Net, Step }
import ./soundness { Run, is_run }
import ./vectors { dot, effects, holdings, item }

part proofs/conservation

// A document that isn't listed weighs 0. Weights multiply along a workflow, so they outgrow an Int.
pub type Weights = Map<Document, Integer>

// The documents of a shipment always weigh `total`.
pub data Equation { weights: Weights, total: Integer }

pub spec fn weight_of(weights: Weights, document: Document) -> Int {
  weights.get(document)?.value() else 0
}

pub spec fn weight(weights: Weights, documents: Bag) -> Int {
  documents.piles.sum(pile => weight_of(weights, pile.document) * pile.count)
}

pub spec fn dense(weights: Weights, size: Size) -> [Int] {
  claim result.size == size and every at in 0..size { result[at] == weight_of(weights, at) }

  range_list(0, size).map(document => weight_of(weights, document))
}

// It lists only documents that there are, and none that weighs 0.
pub spec fn is_tidy(weights: Weights, size: Size) -> Bool {
  every document, each in weights { document < size and each.value() != 0 }
}

pub spec fn is_conserved(net: Net, equation: Equation) -> Bool {
  equation.total.value() == weight(equation.weights, net.start) and every step in net.steps {
    weight(equation.weights, step.gives) == weight(equation.weights, step.needs)
  }
}

// Whether an equation is true of a shipment that holds this many of each document.
pub spec fn satisfies(counts: [Int], equation: Equation, size: Size) -> Bool {
  dot(dense(equation.weights, size), counts, size) == equation.total.value()
}

pub spec fn always_holds(net: Net, equation: Equation, size: Size) -> Bool {
  every run: Run {
    if is_run(net, run.steps) { satisfies(holdings(net, run.steps, size), equation, size) }
  }
}

// Returns independent equations, from which every other one follows.
pub fn equations(net: Net, document_count: Size) -> List<Equation> {
  claim every equation in result { is_conserved(net, equation) }
  claim every equation in result { always_holds(net, equation, document_count) }

  var found = List<Equation>()
  for weights in balanced_weights(net, document_count) {
    invariant every equation in found {
      is_conserved(net, equation) and always_holds(net, equation, document_count)
    }

    if not net.steps.all(step => change(weights, step).is_zero()) {
      panic("elimination left weights that a step upsets")
    }

    if not weights.all((document, each) => document < document_count and not each.is_zero()) {
      panic("elimination left a weight of 0")
    }

    equation = Equation { weights, total: weigh(weights, net.start) }
    proof conserved_always_holds(net, equation, document_count)
    found.push(equation)
  }

  found
}

pub fn weigh(weights: Weights, documents: Bag) -> Integer {
  claim result.value() == weight(weights, documents)

  var total = Integer.from_int(0)
  for pile in documents.piles {
    if weights.get(pile.document) is some(each) { total = total.add(each.mul_int(pile.count)) }
  }

  total
}

fn change(weights: Weights, step: Step) -> Integer {
  claim result.value() == weight(weights, step.gives) - weight(weights, step.needs)

  weigh(weights, step.gives).sub(weigh(weights, step.needs))
}

// A row of the elimination that the current step changes, and by how much.
data Upset { row: Size, change: Integer }

// Gaussian elimination without fractions. There's a row for each document at first. Each step that
// upsets any rows uses up one of them, the pivot, to cancel its effect on the rest.
fn balanced_weights(net: Net, document_count: Size) -> List<Weights> {
  var rows = List<Weights>()
  for document in 0..document_count { rows.push(Map.of_pairs([(document, Integer.from_int(1))])) }
  for step in net.steps {
    var upsets = List<Upset>()
    for row, weights in rows {
      if not mentions(weights, step.needs) and not mentions(weights, step.gives) { continue }
      upset = Upset { row, change: change(weights, step) }
      if not upset.change.is_zero() { upsets.push(upset) }
    }

    pivot = choose_pivot(upsets, rows) else continue
    pivot_weights = replace(edit rows[pivot.row], Map())
    for upset in upsets {
      if upset.row != pivot.row {
        cancel(edit rows[upset.row], upset.change, pivot_weights, pivot.change)
      }
    }

    _ = rows.remove(pivot.row)
  }

  rows
}

fn mentions(weights: Weights, documents: Bag) -> Bool {
  documents.piles.any(pile => weights.has(pile.document))
}

// Any pivot is correct. One from the smaller side of the step keeps the most weights positive, and
// a short one keeps the equations short.
fn choose_pivot(upsets: [Upset], rows: [Weights]) -> Upset? {
  falling = upsets.count(upset => upset.change.negative)
  upsets.min_by(upset => {
    (if upset.change.negative { falling } else { upsets.size - falling }, rows[upset.row].size)
  })
}

// Mixes the pivot into the row, so that their changes cancel, and leaves it in lowest terms.
fn cancel(edit row: Weights, row_change: Integer, pivot: Weights, pivot_change: Integer) {
  scale = pivot_change.abs()
  factor = if pivot_change.negative { row_change } else { row_change.neg() }
  for _, edit each in row { each = each.mul(scale) }
  for document, each in pivot {
    sum = each.mul(factor).add(row.get(document) else Integer.from_int(0))
    if sum.is_zero() { row.swap_remove(document) } else { row[document] = sum }
  }

  divisor = common_divisor(row).to_integer()
  for _, edit each in row {
    each = (each.div_rem_truncated(divisor) else panic("a weight is never 0")).quotient
  }
}

fn common_divisor(weights: Weights) -> Nat {
  var divisor = Nat.zero()
  for _, each in weights { divisor = divisor.gcd(each.magnitude) }
  divisor
}
