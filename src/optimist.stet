// Guesses what lies ahead of a shipment by pretending that no step uses anything up. That takes one
// pass over the net, however many states there are. What it rules out is truly out of reach.
import graph
import ./bag { Bag, Document }
import ./net { Net, StepsByDocument }

pub type Optimist {
  net: read Net,
  users: StepsByDocument,  // the steps that need each document
}

pub fn Optimist.new(net: Net) -> Optimist {
  Optimist { net, users: net.steps_by_document(step => step.needs.piles) }
}

// The steps that may yet happen, and the first of them to gain each document.
data Forecast { open_steps: List<Size>, sources: Map<Document, Size> }

fn Optimist.forecast(self, holds: Bag) -> Forecast {
  var lacking = @net.steps.map(step => {
    Int(step.needs.piles.count(pile => holds.count_of(pile.document) < pile.count))
  })

  var open_steps = List<Size>(), sources = Map<Document, Size>(), done = 0
  for index, count in lacking {
    if count == 0 { open_steps.push(index) }
  }

  while done < open_steps.size {
    index = open_steps[done]
    step = @net.steps[index]
    for pile in step.gives.piles {
      document = pile.document
      if sources.has(document) or pile.count <= step.needs.count_of(document) { continue }
      sources[document] = index
      users = @users.get(document) else continue
      for user in users {
        if holds.count_of(document) >= @net.steps[user].needs.count_of(document) { continue }
        lacking[user] -= 1
        if lacking[user] == 0 { open_steps.push(user) }
      }
    }

    done += 1
  }

  Forecast { open_steps, sources }
}

// How many different steps may yet happen. No move makes this larger.
pub fn Optimist.open_steps(self, holds: Bag) -> Size { @forecast(holds).open_steps.size }

// About how many steps it takes to hold the goal. It's 0 just if that's held already, and none only
// if it never can be.
pub fn Optimist.distance(self, holds: Bag, goal: Bag) -> Size? {
  sources = @forecast(holds).sources
  missing = goal.beyond(holds).piles
  if not missing.all(pile => sources.has(pile.document)) { return none }
  plan = graph.reachable(missing.map(pile => sources[pile.document]), step => {
    @net.steps[step].needs.beyond(holds).piles.map(pile => sources[pile.document])
  })

  plan.size
}
