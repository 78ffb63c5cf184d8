// Folds the steps that can never happen into one warning for each slip.
import ./bag { Document }
import ./net { Net, add_documents }

pub data Warning {
  step: Size,
  blocks: List<Size>,  // the knock-on steps that stem from it, in order
}

// For each document that's cut off, the knock-on steps that need it.
type KnockOns = Map<Document, List<Size>>

// Each step that isn't named yet gets a warning, and loses it if it turns out to stem from a later
// one. So of a circle of steps that only wait for one another, the first keeps its warning.
pub fn fold(net: Net, dead_steps: [Size]) -> List<Warning> {
  knock_ons = find_knock_ons(net, dead_steps)
  var warnings = List<Warning>(), named = Set<Size>()
  for step in dead_steps {
    if named.has(step) { continue }
    stemming = stemming_from(net, knock_ons, step)
    named.add_all(stemming)
    warnings.retain(warning => not stemming.has(warning.step))
    warnings.push(Warning {
      step,
      blocks: dead_steps.filter(other => other != step and stemming.has(other)),
    })
  }

  warnings
}

fn find_knock_ons(net: Net, dead_steps: [Size]) -> KnockOns {
  with_source = supplied(net, Set<Size>())
  with_live_source = supplied(net, Set.of(dead_steps))
  var knock_ons = Map<Document, List<Size>>()
  for step in dead_steps {
    needs = net.steps[step].needs.piles
    if not needs.all(pile => with_source.has(pile.document)) { continue }
    for pile in needs {
      if not with_live_source.has(pile.document) {
        knock_ons.get_or_insert(pile.document, []).push(step)
      }
    }
  }

  knock_ons
}

// The documents that are in the start, or are given by a step that isn't left out.
fn supplied(net: Net, left_out: Set<Size>) -> Set<Document> {
  var documents = Set<Document>()
  add_documents(edit documents, net.start)
  for index, step in net.steps {
    if not left_out.has(index) { add_documents(edit documents, step.gives) }
  }

  documents
}

// A step, and all the knock-on steps that stem from it.
fn stemming_from(net: Net, knock_ons: KnockOns, source: Size) -> Set<Size> {
  var steps = Set.of([source]), followed = Set<Document>(), done: Size = 0
  while done < steps.size {
    for pile in net.steps[steps.key_at(done)].gives.piles {
      if followed.add(pile.document) and knock_ons.get(pile.document) is some(users) {
        steps.extend(users)
      }
    }

    done += 1
  }

  steps
}
