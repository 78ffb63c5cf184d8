// Finds companions: papers that only go along with others, as a list does that stays with the
// invoice while it's checked. No step ever waits for a companion alone, so simplifying can leave it
// out.
import big { Integer }
import graph
import ./bag { Bag, Document, Pile }
import ./conservation { Equation, Weights, dense, is_tidy, weigh, weight, weight_of }
import ./net { Net, Step, StepsByDocument }
import ./soundness { Run, held, is_run }
import ./vectors { dot, holdings, item }

part proofs/companions

// The paper's own weight is negative, and the others are its carriers. A shipment always weighs 0,
// as in "invoice + checked - list = 0".
pub data Companion { document: Document, weights: Weights }

// For each document, the steps that need or give it.
pub fn handlers_in(net: Net) -> StepsByDocument {
  net.steps_by_document(step => step.needs.piles + step.gives.piles)
}

// The carriers are guessed and then checked, so this may miss a companion but never invents one.
pub fn find(net: Net, document: Document, handlers: StepsByDocument) -> Companion? {
  claim if result is not none { is_companion(net, document) }

  // A paper that only one step needs is in no sequence's way.
  needed = handlers[document].map(step => net.steps[step].needs.count_of(document))
  if needed.count(count => count > 0) < 2 { return none }
  copies = needed.max() else panic("two steps need it")
  companion = try guess(net, document, copies, handlers)
  if shows_companion(net, document, companion.weights) { companion } else { none }
}

// How unsure a step leaves it which of its papers is the carrier. A step that consults the
// companion is the better guide, since one that issues it or hands it in may move other companions
// too.
data Doubt { is_loose: Bool = false, choices: Size = 0 }

Doubt is Ordered

// Adds carriers until no step has a gap, always going on from the step that leaves the least doubt.
fn guess(net: Net, document: Document, copies: Int, handlers: StepsByDocument) -> Companion? {
  var companion = Companion { document, weights: Map.of_pairs([(document, Integer.from_int(-1))]) }
  var queue = Heap<(Doubt, Size)>()
  for step in handlers[document] { queue.push((Doubt {}, step), (a, b) => a < b) }
  while queue.pop((a, b) => a < b) is some((turn, at)) {
    step = net.steps[at]
    gap = companion.gap(step, copies) else continue
    candidates = gap.papers.piles.filter(pile => not companion.weights.has(pile.document))
    is_consulting = step.needs.count_of(document) > 0 and step.gives.count_of(document) > 0
    doubt = Doubt { is_loose: candidates.size > 1 and not is_consulting, choices: candidates.size }
    if doubt > turn {
      queue.push((doubt, at), (a, b) => a < b)
      continue
    }

    carrier = try candidates.first()
    companion.add_carrier(carrier, gap.weight)
    for next in handlers[carrier.document] { queue.push((Doubt {}, next), (a, b) => a < b) }
  }

  companion
}

// One side of a step is too light by this weight, which one of these papers has to make up.
data Gap { weight: Integer, papers: Bag }

fn Companion.gap(self, step: Step, copies: Int) -> Gap? {
  before = weigh(@weights, step.needs)
  change = weigh(@weights, step.gives).sub(before)
  if change.negative {
    Gap { weight: change.neg(), papers: step.made() }
  } else if not change.is_zero() {
    Gap { weight: change, papers: step.used_up() }
  } else if before.negative {
    // The step consults the paper, and needs a carrier for all the copies that lie there.
    Gap { weight: @weights[@document].mul_int(-copies), papers: step.used_up() }
  } else {
    none
  }
}

// The whole pile comes to weigh `total`.
fn Companion.add_carrier(edit self, pile: Pile, total: Integer) {
  count = Integer.from_int(pile.count)
  share = total.div_rem_truncated(count) else panic("a count is never 0")
  if share.remainder.is_zero() {
    @weights[pile.document] = share.quotient
  } else {
    conservation.multiply(edit @weights, count)
    @weights[pile.document] = total
  }
}

// Whether the paper is held just when its carriers are, and no step or ending needs it without
// them.
fn shows_companion(net: Net, document: Document, weights: Weights) -> Bool {
  claim if result { is_companion(net, document) }

  equation = Equation { weights, total: weigh(weights, net.start) }
  last = weights.keys().max() else return false
  size = Size(last + 1)
  is_carried = weights.has(document)
    and weights.all(
      (each, number) => not number.is_zero() and number.negative == (each == document)
    )
    and equation.total.is_zero()
    and net.ends.all(end => end.count_of(document) == 0 and weigh(weights, end).is_zero())
    and net.steps.all(step => keeps_together(weights, step))
  if is_carried {
    proof carried_paper_is_companion(net, document, equation, size)
  }

  is_carried
}

fn keeps_together(weights: Weights, step: Step) -> Bool {
  claim if result {
    0 <= weight(weights, step.needs) == weight(weights, step.gives)
  }

  before = weigh(weights, step.needs)
  not before.negative and weigh(weights, step.gives).sub(before).is_zero()
}

// Of the companions that were left out to make the small net, those that have a carrier in it. Once
// they're put back, the papers that are needed beside them will stay too, so this includes the
// companions of those. They would otherwise come to light one trial at a time.
pub fn still_carried(left_out: [Companion], net: Net, small: Net) -> List<Document> {
  var keeps = Map<Document, List<Document>>()
  handlers = handlers_in(net)
  for companion in left_out {
    paper = companion.document
    for carrier, _ in companion.weights { keeps.get_or_insert(carrier, []).push(paper) }
    for step in handlers[paper] {
      needs = net.steps[step].needs
      if needs.count_of(paper) == 0 { continue }
      beside = needs.piles.map(pile => pile.document).filter(each => companion.weights.has(each))
      keeps[paper].extend(beside)
    }
  }

  staying = graph.reachable(small.documents().keys(), document => keeps.get(document) else [])
  left_out.map(companion => companion.document).filter(paper => staying.has(paper))
}
