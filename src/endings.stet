// Finds how each ending can be reached, and what rules it out.
import ./bag { Bag }
import ./chart { Chart }
import ./confirm
import ./history { History }
import ./net { Net }
import ./simplify { keeps_losses }
import ./soundness { leads_to, rules_out }
import ./space { Space }

pub data Ending {
  route: List<Size>,    // It leads from the start to a shipment with just the ending's documents.
  lost_by: List<Size>,  // the steps that can put the ending out of reach, in order
}

spec fn is_true(net: Net, end: Bag, ending: Ending) -> Bool {
  leads_to(net, ending.route, end)
    and every index, step in net.steps { ending.lost_by.has(index) == rules_out(net, step, end) }
}

pub spec fn are_true(net: Net, endings: [Ending?]) -> Bool {
  endings.size == net.ends.size and every index, end in net.ends {
    if endings[index] is some(ending) { is_true(net, end, ending) }
  }
}

// The space is all of the small net's. An ending that no shipment can reach is none.
pub fn find(net: Net, small: Net, history: History, space: Space) -> List<Ending?> {
  proved require keeps_losses(net, small, history.stand_ins)
  claim if succeeds { are_true(net, result) }

  chart = Chart.of(small, space.states) else panic("the search missed a move")
  net.ends.map(end => traced(net, end, history, space, chart))
}

fn traced(net: Net, end: Bag, history: History, space: Space, chart: Chart) -> Ending? {
  proved require net.ends.has(end) and keeps_losses(net, chart.net, history.stand_ins)
  claim if succeeds and result is some(ending) { is_true(net, end, ending) }

  state = try space.states.position(end)
  route = history.retold_route(space.routes.steps_to(state))
  if confirm.replay(net, route) != end { panic("the search found a route that misses its ending") }
  losing = chart.losing_steps(end, space.distances_where_reachable([end]))
    else panic("the search misjudged a distance")
  lost_by = history.represented_by(losing)
  prove every index, step in net.steps { lost_by.has(index) == rules_out(net, step, end) } by {
    cases history.stand_ins[index] is none
  }

  Ending { route, lost_by }
}
