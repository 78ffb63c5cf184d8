import random
import ./checker
import ./helpers { bag_of, detour_count, with_detours }
import ./model { Model }
import ./net { Step }

const stage_count = 5

// Each of two papers moves among its own stages, so the loops often join. Some steps make a copy or
// a memo, and a few use one up or consult the other paper. Returns the number of documents too.
fn looping_net(seed: u64) -> (Net, Size) {
  var rng = random.new(seed), steps = List<Step>()
  (extras, file) = (2 * stage_count, 2 * stage_count + 2)
  for _ in 0..4 + rng.below(8) {
    (own, other) = if rng.below(4) == 0 { (stage_count, 0) } else { (0, stage_count) }
    var needs = bag_of([own + rng.below(stage_count)])
    var gives = bag_of([own + rng.below(stage_count)])
    match rng.below(10) {
      0..=3 => gives.add(extras + rng.below(2), 1 + rng.below(2))
      4 => needs.add(extras + rng.below(2), 1)
      5 => {
        consulted = other + rng.below(stage_count)
        needs.add(consulted, 1)
        gives.add(consulted, 1)
      }
      else => {}
    }

    steps.push(Step { needs, gives })
  }

  net = Net { start: bag_of([0, stage_count]), ends: [bag_of([file])], steps }
  (with_detours(net, file + 1, edit rng), file + 1 + detour_count)
}

test "each step that creates a loop's extra paper is on a Repeat line" {
  set_time_limit(120s)
  var checked_count = 0
  for seed in 0..1000 {
    (net, width) = looping_net(u64(seed))
    findings = checker.examine(net)
    expect findings.is_complete

    var shown = Set<Step>()
    for fault in findings.faults {
      if fault.kind is :endless(cycle, _) { shown.extend(cycle.map(step => net.steps[step])) }
    }

    for step in Model(net, width).endless_creators() {
      expect shown.has(net.steps[step])
      checked_count += 1
    }
  }

  expect checked_count > 1000
}
