// Puts the results into words.
import big { Integer, Nat }
import ./bag { Document, Pile }
import ./checker { Findings, Verdict }
import ./conservation { Equation, weight_of }
import ./endings { Ending }
import ./faults { Choice, Fault }
import ./warnings { Warning }
import ./workflow { Workflow }

pub fn overview(flow: Workflow) -> Text {
  documents = flow.documents.size.with_noun("document", "documents")
  "The workflow has {documents} and {flow.net.steps.size.with_noun("step", "steps")}.\n"
}

pub fn conserved(flow: Workflow, equations: [Equation]) -> Text {
  if equations.is_empty() { return "No quantity is conserved by every step.\n" }
  var text = "Every step conserves:\n"
  for equation in equations {
    text.add("  {spelled_out(flow, equation)}\n")
    for end, documents in flow.net.ends {
      if not equation.allows(documents) { text.add("    {ruled_out(flow, end)}\n") }
    }
  }

  text
}

fn ruled_out(flow: Workflow, end: Size) -> Text {
  if flow.end_names.get(end) is some(name) {
    "The ending \"{name}\" doesn't satisfy this, so no shipment can reach it."
  } else {
    "The end documents don't satisfy this, so no shipment can close cleanly."
  }
}

// So many of a document, or a plain number if there's none.
data Term { number: Nat, document: Document? }

data Sides { left: List<Term> = [], right: List<Term> = [] }

spec fn amount(side: [Term], document: Document?) -> Int {
  side.sum(term => if term.document == document { term.number.value() } else { 0 })
}

// How much more of a document, or of plain numbers, there is on the left than on the right.
spec fn Sides.surplus(self, document: Document?) -> Int {
  amount(@left, document) - amount(@right, document)
}

// Anything negative changes sides, so that the reader sees no minus signs.
fn Sides.add(edit self, number: Integer, document: Document?) {
  claim every each: Document? {
    @surplus(each) == (old self).surplus(each) + if each == document { number.value() } else { 0 }
  }

  term = Term { number: number.magnitude, document }
  if number.negative { @right.push(term) } else if not number.is_zero() { @left.push(term) }
}

fn sides_of(equation: Equation) -> Sides {
  claim every document: Document {
    result.surplus(document) == weight_of(equation.weights, document)
  }

  claim result.surplus(none) == -equation.total.value()

  var sides = Sides {}
  documents = equation.weights.keys().sorted()
  for at, document in documents {
    invariant sides.surplus(none) == 0 and every each: Document {
      sides.surplus(each)
        == if documents[..at].has(each) { weight_of(equation.weights, each) } else { 0 }
    }

    sides.add(equation.weights[document], document)
  }

  sides.add(equation.total.neg(), none)
  sides
}

fn spelled_out(flow: Workflow, equation: Equation) -> Text {
  sides = sides_of(equation)
  "{sum_of(flow, sides.left)} = {sum_of(flow, sides.right)}"
}

fn sum_of(flow: Workflow, side: [Term]) -> Text {
  if side.is_empty() { return "0" }
  side.map(term => term_of(flow, term)).join(" + ")
}

// A name with an equals sign is quoted, or it could pass for the equation's own.
fn term_of(flow: Workflow, term: Term) -> Text {
  document = term.document else return term.number.decimal()
  name = flow.documents[document]
  times(term.number.decimal(), if name.has('=') { "\"{name}\"" } else { name })
}

fn times(number: Str, name: Str) -> Text {
  if number == "1" { name } else { "{number} x {name}" }
}

pub fn outcome(flow: Workflow, findings: Findings) -> List<Text> {
  steps_left = findings.simplified_steps.with_noun("step", "steps")
  states = findings.explored_states.with_noun("state", "states")
  var sections: List<Text> = ["Simplified it to {steps_left}, and explored {states}.\n"]
  for fault in findings.faults { sections.push(explained(flow, fault)) }
  if findings.verdict is :unsound and not findings.is_complete {
    sections.push("The search stopped early, so mending these may bring more faults to light.\n")
  }

  var warnings = findings.warnings.map(warning => dead_step(flow, warning))
  for end, traced in findings.endings {
    name = flow.end_names[end]
    if traced is some(ending) {
      sections.push(reachable_end(flow, name, ending))
    } else {
      warnings.push("Warning: no shipment can reach the ending \"{name}\".\n")
    }
  }

  if not warnings.is_empty() { sections.push(warnings.join("")) }
  sections + ["{conclusion(findings.verdict, not findings.dead_steps.is_empty())}\n"]
}

table conclusion(verdict: Verdict, has_dead_step: Bool) -> Str {
  :sound      | _     => "SOUND: closing always stays possible, and leaves nothing behind."
  :unsound    | _     => "NOT SOUND: this paperwork doesn't always finish cleanly."
  :undecided  | _     => "UNDECIDED: no fault was found before --max-states stopped the search."
  :incomplete | true  => "INCOMPLETE: no fault was found, but not every step can happen."
  :incomplete | false => "INCOMPLETE: no fault was found, but not every ending can be reached."
}

fn reachable_end(flow: Workflow, name: Str, ending: Ending) -> Text {
  var text = "ENDING: a shipment can close as \"{name}\".\n"
  text.add(detail("After", steps(flow, ending.route)))
  if not ending.lost_by.is_empty() { text.add(detail("Lost by", steps(flow, ending.lost_by))) }
  text
}

// A document that has no source is often a misspelling, so it's named.
fn dead_step(flow: Workflow, warning: Warning) -> Text {
  names = warning.sourceless.map(document => flow.documents[document]).join(" or ")
  reason = if warning.sourceless.is_empty() { "" } else { ", since no step gives {names}" }
  var text = "Warning: {quoted(flow, warning.step)} can never happen{reason}.\n"
  if not warning.blocks.is_empty() { text.add(detail("Blocks", steps(flow, warning.blocks))) }
  text
}

fn explained(flow: Workflow, fault: Fault) -> Text {
  after = detail("After", steps(flow, fault.route))
  match fault.kind {
    :stuck(choice, futile, most) => {
      var text = "STUCK: {blame(flow, fault.route, choice)}.\n{after}"
      text.add(detail("Holds", papers(flow, fault.holds.piles)))
      for wait in flow.net.waits(fault.holds, futile) {
        missing = papers(flow, flow.net.awaited(wait, most))
        text.add(detail("Waiting", "{quoted(flow, wait.step)} waits forever for {missing}"))
      }

      if not futile.is_empty() { text.add(detail("Futile", steps(flow, futile))) }
      text
    }
    :left_behind => {
      end = flow.net.closed_as(fault.holds) else panic("only a closed shipment has leftovers")
      left = papers(flow, fault.holds.beyond(flow.net.ends[end]).piles)
      how = if flow.end_names.get(end) is some(name) { " as \"{name}\"" } else { "" }
      "LEFT BEHIND: a shipment can close{how} while it still holds {left}.\n{after}"
    }
    :endless(cycle, gain) => {
      repeat = detail("Repeat", steps(flow, cycle))
      "ENDLESS PAPERS: each round of a loop creates another {papers(flow, gain.piles)}.\n{after}{repeat}"
    }
  }
}

fn blame(flow: Workflow, route: [Size], known: Choice?) -> Text {
  choice = known else return "a shipment comes to a dead end, and can never close"
  rivals = choice.rivals.map(step => quoted(flow, step)).join(" or ")
  step = quoted(flow, route[choice.at])
  cause = if choice.rivals.is_empty() { step } else { "choosing {step} instead of {rivals}" }
  if choice.rules_out is some(document) {
    "{cause} leaves a later step without {flow.documents[document]}"
  } else {
    "{cause} can make closing impossible"
  }
}

fn quoted(flow: Workflow, step: Size) -> Text { "\"{flow.step_names[step]}\"" }

fn detail(label: Str, text: Str) -> Text { "  {"{label}:".pad_end(9)}{text}\n" }

fn steps(flow: Workflow, route: [Size]) -> Text {
  if route.is_empty() { return "(the start)" }
  runs = route.chunks_by(step => step).map(run => {
    name = flow.step_names[run[0]]
    if run.size == 1 { name } else { "{name} ({run.size} times)" }
  })

  runs.join(", ")
}

fn papers(flow: Workflow, piles: [Pile]) -> Text {
  if piles.is_empty() { return "nothing" }
  piles.map(pile => times("{pile.count}", flow.documents[pile.document])).join(" + ")
}
