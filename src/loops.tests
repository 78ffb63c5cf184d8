import random
import ./checker
import ./helpers { bag_of, detour_count, with_detours }
import ./model { Model }
import ./workflow

// Each loop that's shown, as its route and its cycle.
fn loops_in(steps: [Str]) -> List<Text> {
  flow = workflow.parse("start: draft + pad\nend: file\n{steps.join("\n")}")
  var shown = List<Text>()
  for fault in checker.examine(flow.net).faults {
    :endless(cycle, _) = fault.kind else continue
    lines = [fault.route, cycle].map(line => line.map(step => flow.step_names[step]).join(", "))
    shown.push(lines.join(" | "))
  }

  shown
}

const amendable = "accept: draft -> file\nreject: draft -> notice + copy\namend: notice -> draft"

test "the shorter loop comes first, whether or not simplifying merges the two" {
  query = "query: draft -> question + copy\nescalate: question -> notice"
  way_out = each("", "answer: question -> file\nwaive: notice -> file")
  expect loops_in([query, amendable, way_out]) == [" | reject, amend", " | query, escalate, amend"]
}

test "a missed loop is shown from where the shipment enters it" {
  query = "query: draft -> question\nescalate: question -> notice + copy"
  expect loops_in([amendable, query, "answer: question -> file\nwaive: notice -> file"])
    == [" | reject, amend", " | query, escalate, amend"]
}

test "a step creates the extra paper even if a shared step finishes it" {
  expect loops_in([
    "accept: draft -> file",
    "print: request -> copy",
    "reject: draft -> notice + request",
    "query: draft -> question + request",
    "escalate: question -> notice",
    "amend: notice -> draft",
  ]) == [" | reject, print, amend", " | query, print, escalate, amend"]
}

test "another way round isn't shown if its own steps create nothing" {
  expect loops_in([amendable, "refer: notice -> memo\nredraft: memo -> draft"])
    == [" | reject, amend"]
}

test "a loop isn't shown if it only clears up after itself, or needs another's papers" {
  beside = each(
    "issue: pad -> stub + copy\nvoid: stub + copy -> pad",
    "stamp: pad + copy -> wet\ndry: wet -> pad + stamped\nsmudge: wet -> pad",
  )

  expect loops_in([amendable, "waive: notice -> file\nreturn: pad -> file", beside])
    == [" | reject, amend"]
}

const stage_count = 5

// Each of two papers moves among its own stages, so the loops often join. Some steps make a copy or
// a memo, and a few use one up or consult the other paper. Returns the number of documents too.
fn looping_net(seed: u64) -> (Net, Size) {
  var rng = random.new(seed), steps = List<Step>()
  (extras, file) = (2 * stage_count, 2 * stage_count + 2)
  for _ in 0..4 + rng.below(8) {
    (own, other) = if rng.below(4) == 0 { (stage_count, 0) } else { (0, stage_count) }
    var needs = bag_of([own + rng.below(stage_count)])
    var gives = bag_of([own + rng.below(stage_count)])
    match rng.below(10) {
      0..=3 => gives.add(extras + rng.below(2), 1 + rng.below(2))
      4 => needs.add(extras + rng.below(2), 1)
      5 => {
        consulted = other + rng.below(stage_count)
        needs.add(consulted, 1)
        gives.add(consulted, 1)
      }
      else => {}
    }

    steps.push(Step { needs, gives })
  }

  net = Net { start: bag_of([0, stage_count]), ends: [bag_of([file])], steps }
  (with_detours(net, file + 1, edit rng), file + 1 + detour_count)
}

test "each step that creates a loop's extra paper is on a Repeat line" {
  set_time_limit(120s)
  var checked_count = 0
  for seed in 0..2000 {
    (net, width) = looping_net(u64(seed))
    findings = checker.examine(net)
    expect findings.is_complete

    var shown = Set<Step>()
    for fault in findings.faults {
      if fault.kind is :endless(cycle, _) { shown.extend(cycle.map(step => net.steps[step])) }
    }

    for step in Model(net, width).endless_creators() {
      expect shown.has(net.steps[step])
      checked_count += 1
    }
  }

  expect checked_count > 1000
}
