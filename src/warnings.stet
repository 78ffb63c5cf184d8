// Folds the steps that can never happen into one warning for each slip.
import ./bag { Document }
import ./net { Net, Step, add_documents }
import ./soundness { Run, held, holds_at_least, is_run }
import ./unsoundness { never_holds }

part proofs/warnings

pub data Warning {
  step: Size,
  sourceless: List<Document>,  // what it needs that's neither in the start nor given by any step
  blocks: List<Size>,          // the knock-on steps that stem from it, in order
}

// For each document that's cut off, the knock-on steps that need it.
type KnockOns = Map<Document, List<Size>>

// Each step that isn't named yet gets a warning, and loses it if it turns out to stem from a later
// one. So of a circle of steps that only wait for one another, the first keeps its warning.
pub fn fold(net: Net, dead_steps: [Size]) -> List<Warning> {
  claim are_folded(net, dead_steps, result)

  with_source = supplied(net, Set<Size>())
  knock_ons = find_knock_ons(net, dead_steps, with_source)
  var warnings = List<Warning>(), named = Set<Size>()
  for at, step in dead_steps {
    invariant every warning in warnings {
      dead_steps.has(warning.step) and lists_what_stems(net, knock_ons, dead_steps, warning)
    }

    invariant every warning in warnings {
      every each in warning.blocks { named.has(each) }
    }

    invariant every each in named {
      any warning in warnings { stems_from(net, knock_ons, each, warning.step) }
    }

    invariant every each in dead_steps[..at] { named.has(each) }
    invariant none_is_both(warnings)

    if named.has(step) { continue }
    stemming = stemming_from(net, knock_ons, step)
    named.add_all(stemming)
    warnings.retain(warning => not stemming.has(warning.step))
    warnings.push(Warning {
      step,
      sourceless: sourceless_needs(net.steps[step], with_source),
      blocks: dead_steps.filter(other => other != step and stemming.has(other)),
    })
  }

  warnings
}

fn find_knock_ons(net: Net, dead_steps: [Size], with_source: Set<Document>) -> KnockOns {
  proved require every document in with_source { has_source(net, document) }
  claim every _, users in result {
    every step in users { dead_steps.has(step) and is_knock_on(net, dead_steps, step) }
  }

  with_live_source = supplied(net, Set.of(dead_steps))
  var knock_ons = Map<Document, List<Size>>()
  for step in dead_steps {
    if not sourceless_needs(net.steps[step], with_source).is_empty() { continue }
    for pile in net.steps[step].needs.piles {
      if not with_live_source.has(pile.document) {
        knock_ons.get_or_insert(pile.document, []).push(step)
      }
    }
  }

  knock_ons
}

fn sourceless_needs(step: Step, with_source: Set<Document>) -> List<Document> {
  claim if result.is_empty() {
    every pile in step.needs.piles { with_source.has(pile.document) }
  }

  step.needs.piles.filter(pile => not with_source.has(pile.document)).map(pile => pile.document)
}

// The documents that are in the start, or are given by a step that isn't left out.
fn supplied(net: Net, left_out: Set<Size>) -> Set<Document> {
  claim every document: Document {
    result.has(document)
      == (net.start.count(document) > 0 or any index, step in net.steps {
        not left_out.has(index) and step.gives.count(document) > 0
      })
  }

  var documents = Set<Document>()
  add_documents(edit documents, net.start)
  for index, step in net.steps {
    if not left_out.has(index) { add_documents(edit documents, step.gives) }
  }

  documents
}

// A step, and all the knock-on steps that stem from it.
fn stemming_from(net: Net, knock_ons: KnockOns, source: Size) -> Set<Size> {
  claim every step: Size { result.has(step) == stems_from(net, knock_ons, step, source) }
  claim every step in result {
    step == source or any _, users in knock_ons { users.has(step) }
  }

  var steps = Set.of([source]), followed = Set<Document>(), done: Size = 0
  while done < steps.size {
    invariant steps.has(source) and done <= steps.size
    invariant every step in steps { stems_from(net, knock_ons, step, source) }
    invariant every document in followed { has_users(knock_ons, steps, document) }
    invariant every i in 0..done { has_followers(net, knock_ons, steps, steps.key_at(i)) }

    gives = net.steps[steps.key_at(done)].gives.piles
    spec before = steps
    for at, pile in gives {
      invariant before.size <= steps.size
        and every i in 0..before.size { steps.key_at(i) == before.key_at(i) }
      invariant every step in before { steps.has(step) }
      invariant every step in steps { stems_from(net, knock_ons, step, source) }
      invariant every document in followed { has_users(knock_ons, steps, document) }
      invariant every i in 0..at { followed.has(gives[i].document) }

      if followed.add(pile.document) and knock_ons.get(pile.document) is some(users) {
        prove every user in users { stems_from(net, knock_ons, user, source) }
        steps.extend(users)
      }
    }

    done += 1
  }

  steps
}
