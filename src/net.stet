// A workflow as a Petri net. Documents are its places, and a state is a bag of them.
import ./bag { Bag, Document, Pile }
import ./soundness { is_move, mentions }

pub data Step { needs: Bag, gives: Bag }
pub data Net { start: Bag, ends: List<Bag>, steps: List<Step> }

// The state after this step, or none if a document that it needs is missing.
pub fn Step.after(self, state: Bag) -> Bag? {
  claim if succeeds { (result is not none) == state.covers(@needs) }
  claim if succeeds and result is some(next) { is_move(state, self, next) }

  if not state.covers(@needs) { return none }
  state.beyond(@needs).plus(@gives)
}

// These leave out the papers that the step only consults.
pub fn Step.made(self) -> Bag { @gives.beyond(@needs) }
pub fn Step.used_up(self) -> Bag { @needs.beyond(@gives) }

pub fn Net.is_closed(self, state: Bag) -> Bool { @ends.any(end => state.covers(end)) }

pub fn Net.has_leftovers(self, state: Bag) -> Bool { @is_closed(state) and not @ends.has(state) }

// Of the endings that a shipment holds, the first of those that leave the fewest papers over.
pub fn Net.closed_as(self, state: Bag) -> Size? {
  claim (result is not none) == @is_closed(state)
  claim if result is some(at) {
    at < @ends.size and state.covers(@ends[at]) and every index, end in @ends {
      if state.covers(end) {
        end.copies() < @ends[at].copies() or (end.copies() == @ends[at].copies() and index >= at)
      }
    }
  }

  var best: Size? = none
  for index, end in @ends {
    if not state.covers(end) { continue }
    if best is not some(at) or end.copies() > @ends[at].copies() { best = index }
  }

  best
}

pub fn Net.documents(self) -> Set<Document> {
  claim every document in result { mentions(self, document) }

  var known = Set<Document>()
  add_documents(edit known, @start)
  for end in @ends { add_documents(edit known, end) }
  for step in @steps {
    add_documents(edit known, step.needs)
    add_documents(edit known, step.gives)
  }

  known
}

pub fn add_documents(edit known: Set<Document>, documents: Bag) {
  claim every document: Document {
    known.has(document) == ((old known).has(document) or documents.count(document) > 0)
  }

  for pile in documents.piles { known.add(pile.document) }
}

// For each document, the steps that have some part in it, in order. A document with none is absent.
pub type StepsByDocument = Map<Document, List<Size>>

// Lists each step under the documents that `piles_of` picks from it. Those come in the order that
// they're met.
pub fn Net.steps_by_document(self, piles_of: fn(Step) -> List<Pile>) -> StepsByDocument {
  var by_document = Map<Document, List<Size>>()
  for index, step in @steps {
    for pile in piles_of(step) {
      edit steps = by_document.get_or_insert(pile.document, [])
      if steps.last() != index { steps.push(index) }
    }
  }

  by_document
}

pub data Wait { step: Size, missing: Bag }

// The steps that have some of their documents but lack others, apart from the futile ones, which
// can still happen. The copies that every ending has don't count, since that's where they belong.
pub fn Net.waits(self, state: Bag, futile: [Size]) -> List<Wait> {
  claim every wait in result {
    @steps.get(wait.step) is some(step)
      and state.overlaps(step.needs)
      and not futile.has(wait.step)
      and wait.missing.piles.size > 0
      and every document: Document {
        wait.missing.count(document) == max(step.needs.count(document) - state.count(document), 0)
      }
  }

  unfinished = @ends.map(end => state.beyond(end))
  var waits = List<Wait>()
  for step, each in @steps {
    missing = each.needs.beyond(state)
    has_paper = unfinished.any(papers => papers.overlaps(each.needs))
    if has_paper and not missing.is_empty() and not futile.has(step) {
      waits.push(Wait { step, missing })
    }
  }

  waits
}

// The missing papers that are worth chasing, given the most of each that can ever be held. If they
// can each arrive, the trouble is that they never do together, so that's all of them.
pub fn Net.awaited(self, wait: Wait, most: Bag) -> List<Pile> {
  require wait.step < @steps.size
  claim every pile in result { wait.missing.piles.has(pile) }
  claim result.is_empty() == wait.missing.is_empty()

  needs = @steps[wait.step].needs
  hopeless =
    wait.missing.piles.filter(pile => most.count_of(pile.document) < needs.count_of(pile.document))
  if hopeless.is_empty() { wait.missing.piles } else { hopeless }
}
