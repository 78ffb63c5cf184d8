// The code weighs a bag pile by pile, and the claims weigh a count for each document.
part of conservation

proof fn one_pile_counts(documents: Bag, document: Document, each: Int, end: Int) {
  require 0 <= end <= documents.piles.size

  spec piles = documents.piles[..end]
  claim piles.sum(pile => if pile.document == document { each * pile.count } else { 0 })
    == if any pile in piles { pile.document == document } {
      each * documents.count(document)
    } else {
      0
    }

  decreases end

  if end > 0 { one_pile_counts(documents, document, each, end - 1) }
}

spec fn weight_below(weights: Weights, piles: [Pile], end: Int) -> Int {
  piles.sum(pile => if pile.document < end {
    weight_of(weights, pile.document) * pile.count
  } else {
    0
  })
}

proof fn weigh_first_documents(weights: Weights, documents: Bag, size: Size, end: Size) {
  require end <= size
  claim weight_below(weights, documents.piles, end)
    == dot(dense(weights, size), vectors.counts(documents, size), end)
  decreases end

  if end > 0 {
    weigh_first_documents(weights, documents, size, end - 1)
    one_pile_counts(documents, end - 1, weight_of(weights, end - 1), documents.piles.size)
  }
}

pub proof fn weigh_bag(weights: Weights, documents: Bag, size: Size) {
  require is_tidy(weights, size)
  claim weight(weights, documents)
    == dot(dense(weights, size), vectors.counts(documents, size), size)

  weigh_first_documents(weights, documents, size, size)
}

proof fn weigh_step(weights: Weights, step: Step, size: Size) {
  require is_tidy(weights, size)
  claim weight(weights, step.gives) - weight(weights, step.needs)
    == dot(dense(weights, size), effects(step, size), size)

  weigh_bag(weights, step.gives, size)
  (gives, needs) = (vectors.counts(step.gives, size), vectors.counts(step.needs, size))
  vectors.weigh_mix(dense(weights, size), effects(step, size), 1, gives, -1, needs, size)
}

pub proof fn holds_after(net: Net, equation: Equation, size: Size, run: [Step]) {
  require is_tidy(equation.weights, size), is_conserved(net, equation), is_run(net, run)
  claim satisfies(holdings(net, run, size), equation, size)

  weights = dense(equation.weights, size)
  now = holdings(net, run, size)
  if run.last() is some(last) {
    before = run[..run.size - 1]
    holds_after(net, equation, size, before)
    weigh_step(equation.weights, last, size)
    vectors.weigh_mix(weights, now, 1, holdings(net, before, size), 1, effects(last, size), size)
  } else {
    weigh_bag(equation.weights, net.start, size)
  }
}

proof fn conserved_always_holds(net: Net, equation: Equation, size: Size) {
  require is_tidy(equation.weights, size), is_conserved(net, equation)
  claim always_holds(net, equation, size)

  prove every run: Run {
    if is_run(net, run.steps) { satisfies(holdings(net, run.steps, size), equation, size) }
  } by {
    holds_after(net, equation, size, run.steps)
  }
}
