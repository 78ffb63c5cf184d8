import ./helpers { SmallSteps, document_count, net_of }
import ./model { rank }
import ./workflow

test "the equations are conserved, independent and complete" (steps: SmallSteps) {
  effects = steps.map(step => List.filled_by(document_count, document => {
    step.gives.count(paper => paper == document) - step.needs.count(paper => paper == document)
  }))

  var rows = List<List<Int>>()
  for equation in equations(net_of(steps), document_count) {
    row = List.filled_by(
      document_count,
      document => equation.weights.get(document)?.to_int() else 0,
    )
    expect equation.total.to_int() == row[0]
    for effect in effects { expect [0, 1, 2, 3, 4].sum(d => row[d] * effect[d]) == 0 }

    var divisor = 0
    for each in row { divisor = divisor.gcd(each) }
    expect divisor == 1
    rows.push(row)
  }

  expect rank(rows) == rows.size
  expect rows.size == document_count - rank(effects)
}

test "weights can be larger than an Int" {
  var text = "start: d0\nend: d3\n"
  for i in 0..3 { text.add("s{i}: d{i} -> 1000000000000 x d{i + 1}\n") }
  [equation] = equations(workflow.parse(text).net, 4) else panic("expected one equation")
  expect equation.total == Integer.from_int(10).pow(36)
}
