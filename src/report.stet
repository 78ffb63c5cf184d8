// Puts the results into words.
import ./conservation { Equation }
import ./workflow { Workflow }

pub fn overview(flow: Workflow) -> Text {
  documents = flow.documents.size.with_noun("document", "documents")
  "The workflow has {documents} and {flow.net.steps.size.with_noun("step", "steps")}.\n"
}

pub fn conserved(flow: Workflow, equations: [Equation]) -> Text {
  if equations.is_empty() { return "No quantity is conserved by every step.\n" }
  var text = "Every step conserves:\n"
  for equation in equations {
    text.add("  {spelled_out(flow, equation)}\n")
    if conservation.weigh(equation.weights, flow.net.end) != equation.total {
      text.add("    The end documents don't satisfy this, so no shipment can close cleanly.\n")
    }
  }

  text
}

// Anything negative changes sides, so that the reader sees no minus signs.
fn spelled_out(flow: Workflow, equation: Equation) -> Text {
  var left = List<Text>(), right = List<Text>()
  for document in equation.weights.keys().sorted() {
    weight = equation.weights[document]
    edit side = if weight.negative { right } else { left }
    side.push(times(weight.magnitude.decimal(), flow.documents[document]))
  }

  if not equation.total.is_zero() {
    edit side = if equation.total.negative { left } else { right }
    side.push(equation.total.magnitude.decimal())
  }

  [left, right].map(side => if side.is_empty() { "0" } else { side.join(" + ") }).join(" = ")
}

fn times(number: Str, name: Str) -> Text {
  if number == "1" { name } else { "{number} x {name}" }
}
