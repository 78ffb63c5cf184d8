// What it means to be a companion, and why a paper that has carriers is one.
part of companions

pub spec fn holds_the_rest(net: Net, run: [Step], documents: Bag, paper: Document) -> Bool {
  every each: Document {
    each == paper or held(net, run, each) >= documents.count(each)
  }
}

pub spec fn holds_just_the_rest(net: Net, run: [Step], documents: Bag, paper: Document) -> Bool {
  every each: Document {
    each == paper or held(net, run, each) == documents.count(each)
  }
}

// No step waits for this paper alone, and it's never all that's left over.
pub spec fn is_companion_after(net: Net, run: [Step], paper: Document) -> Bool {
  (every step in net.steps {
    if holds_the_rest(net, run, step.needs, paper) {
      held(net, run, paper) >= step.needs.count(paper)
    }
  })
    and every end in net.ends {
      if holds_just_the_rest(net, run, end, paper) { held(net, run, paper) == 0 }
    }
}

pub spec fn is_companion(net: Net, paper: Document) -> Bool {
  (every end in net.ends { end.count(paper) == 0 }) and every run: Run {
    if is_run(net, run.steps) { is_companion_after(net, run.steps, paper) }
  }
}

spec fn is_only_negative(weights: Weights, paper: Document) -> Bool {
  weights.has(paper) and every each, number in weights {
    if each == paper { number.value() < 0 } else { number.value() > 0 }
  }
}

// With at least as many of each other document, only the paper can make one count weigh less.
proof fn rest_weighs_more(weights: [Int], less: [Int], more: [Int], paper: Int, size: Int) {
  require paper >= 0,
    every at in 0..size {
      at == paper or (item(weights, at) >= 0 and item(less, at) <= item(more, at))
    }

  claim dot(weights, more, size) - dot(weights, less, size)
    >= if paper < size {
      item(weights, paper) * (item(more, paper) - item(less, paper))
    } else {
      0
    }

  decreases size

  if size > 0 { rest_weighs_more(weights, less, more, paper, size - 1) }
}

proof fn rest_brings_paper(
  net: Net,
  run: [Step],
  documents: Bag,
  paper: Document,
  weights: Weights,
  size: Size,
) {
  require is_tidy(weights, size), is_only_negative(weights, paper)
  require dot(dense(weights, size), holdings(net, run, size), size) == 0
  claim if holds_the_rest(net, run, documents, paper) and weight(weights, documents) >= 0 {
    held(net, run, paper) >= documents.count(paper)
  }

  claim if holds_just_the_rest(net, run, documents, paper) and weight(weights, documents) == 0 {
    held(net, run, paper) == documents.count(paper)
  }

  (wanted, now) = (vectors.counts(documents, size), holdings(net, run, size))
  conservation.weigh_bag(weights, documents, size)
  if holds_the_rest(net, run, documents, paper) {
    rest_weighs_more(dense(weights, size), wanted, now, paper, size)
  }

  if holds_just_the_rest(net, run, documents, paper) {
    rest_weighs_more(dense(weights, size), now, wanted, paper, size)
  }
}

proof fn carried_paper_is_companion(net: Net, paper: Document, equation: Equation, size: Size) {
  spec weights = equation.weights

  require is_tidy(weights, size), is_only_negative(weights, paper)
  require conservation.is_conserved(net, equation), equation.total.value() == 0
  require every step in net.steps { weight(weights, step.needs) >= 0 }
  require every end in net.ends { end.count(paper) == 0 and weight(weights, end) == 0 }

  claim is_companion(net, paper)

  prove every run: Run {
    if is_run(net, run.steps) { is_companion_after(net, run.steps, paper) }
  } by {
    conservation.holds_after(net, equation, size, run.steps)
    prove every step in net.steps {
      if holds_the_rest(net, run.steps, step.needs, paper) {
        held(net, run.steps, paper) >= step.needs.count(paper)
      }
    } by {
      rest_brings_paper(net, run.steps, step.needs, paper, weights, size)
    }

    prove every end in net.ends {
      if holds_just_the_rest(net, run.steps, end, paper) { held(net, run.steps, paper) == 0 }
    } by {
      rest_brings_paper(net, run.steps, end, paper, weights, size)
    }
  }
}
