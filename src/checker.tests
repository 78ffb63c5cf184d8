import random
import ./faults { Choice }
import ./helpers {
  Papers, SmallEnds, SmallSteps, bag_of, document_count, forked_net, grown_net, net_of,
  side_by_side, with_more_ends,
}
import ./model { Counts, Model, counts }
import ./nested { nested_net }
import ./net { Step }
import ./workflow

fn can_get(plain: Model, from: Counts, document: Size, count: Int) -> Bool {
  var goal = List.filled(from.size, 0)
  goal[document] = count
  plain.can_come_to_hold(from, goal)
}

// Whether one step needs this document, which only the rival allows, and one that only the chosen
// step does. The states are those just after each.
fn is_torn(plain: Model, chosen: Counts, rival: Counts, lost: Size) -> Bool {
  for (needs, _) in plain.steps {
    if can_get(plain, chosen, lost, needs[lost]) { continue }
    if not can_get(plain, rival, lost, needs[lost]) { continue }
    for kept, count in needs {
      if can_get(plain, chosen, kept, count) and not can_get(plain, rival, kept, count) {
        return true
      }
    }
  }

  false
}

// The chosen step rules out closing. Each rival could be taken instead, and would keep in reach
// what the choice is blamed for: closing, or else more of the lost document.
fn expect_to_blame(choice: Choice, fault: Fault, plain: Model) {
  before = plain.after_all(plain.start, fault.route[..choice.at]) else panic("the route is real")
  after_choice = plain.after(before, fault.route[choice.at]) else panic("the route is real")
  expect not plain.can_close(after_choice)

  after_rivals = choice.rivals.filter_map(rival => plain.after(before, rival))
  expect after_rivals.size == choice.rivals.size
  if choice.rules_out is some(lost) {
    expect after_rivals.all(state => can_get(plain, state, lost, fault.holds.count_of(lost) + 1))
    expect after_rivals.any(state => is_torn(plain, after_choice, state, lost))
  } else {
    expect after_rivals.all(state => plain.can_close(state))
  }
}

fn expect_real(fault: Fault, plain: Model) {
  width = plain.start.size
  holds = counts(fault.holds, width)
  expect plain.after_all(plain.start, fault.route) == holds
  match fault.kind {
    :stuck(choice, futile, most) => {
      if choice is some(blamed) { expect_to_blame(blamed, fault, plain) }
      later = plain.nearby(holds)
      expect not later.any(state => plain.is_closed(state))
      seen = plain.all_steps().filter(step => plain.can_happen(step, later))
      expect seen.all(step => futile.has(step))
      has_all_states = plain.reachable(holds) is not none
      if has_all_states { expect futile == seen }

      for (needs, _) in plain.steps {
        needed = List.filled_by(width, each => Size(each)).filter(each => needs[each] > 0)
        if needed.all(each => holds[each] == 0) { continue }
        for document in needed {
          most_seen = later.map(state => state[document]).max() else panic("there's a state")
          expect most.count_of(document) >= most_seen
          if has_all_states { expect most.count_of(document) == most_seen }
        }
      }
    }
    :left_behind => { expect plain.is_closed(holds) and not plain.ends.has(holds) }
    :endless(cycle, gain) => {
      gained = counts(gain, width)
      expect gained.sum() > 0
      expect plain.after_all(holds, cycle) == List.filled_by(width, i => holds[i] + gained[i])
    }
  }
}

fn expect_traced(traced: Ending?, end: Counts, plain: Model, states: Set<Counts>) {
  expect (traced is not none) == states.has(end)
  ending = traced else return
  expect plain.after_all(plain.start, ending.route) == end
  expect ending.lost_by == plain.losing_steps(end, states)
}

// Returns the verdict, once all that was found has been compared with the model.
fn compared_with_model(net: Net, width: Size) -> Verdict {
  has_named_ends = net.ends.size > 1
  findings = examine(net, has_named_ends: has_named_ends)
  expect findings.verdict != :undecided

  plain = Model(net, width)
  for fault in findings.faults { expect_real(fault, plain) }
  nearby = plain.nearby(plain.start)
  expect not findings.dead_steps.any(step => plain.can_happen(step, nearby))
  if plain.reachable(plain.start) is some(states) {
    is_all_used = plain.all_steps().all(step => plain.can_happen(step, states))
      and plain.ends.all(end => states.has(end))
    for end, traced in findings.endings { expect_traced(traced, plain.ends[end], plain, states) }
    expect (findings.verdict is :sound) == (plain.is_sound(states) and is_all_used)
    expect (findings.verdict is :unsound) != plain.is_sound(states)
    expect findings.faults.any(fault => fault.kind is :stuck(_, _, _))
      == plain.can_get_stuck(states)
    expect findings.faults.any(fault => fault.kind is :left_behind)
      == plain.can_leave_papers(states)
    expect findings.dead_steps
      == plain.all_steps().filter(step => not plain.can_happen(step, states))
  }

  // The scout may cut the faults short, but has to give real ones and the same verdict.
  scouted = examine(net, scout_after: 2, has_named_ends: has_named_ends)
  expect scouted.verdict == findings.verdict
  if scouted != findings {
    expect not scouted.is_complete and scouted.faults[0].kind is :stuck(_, _, _)
    for fault in scouted.faults { expect_real(fault, plain) }
  }

  // A limit may withhold the verdict, but not change it.
  expect [findings.verdict, :undecided].has(examine(net, 3, has_named_ends: has_named_ends).verdict)
  findings.verdict
}

test "arbitrary nets agree with the model" (steps: SmallSteps, start: Papers, end: Papers) {
  net = net_of(steps, start, end)
  _ = compared_with_model(net_of(steps), document_count)
  _ = compared_with_model(net, document_count)
}

test "arbitrary nets with several endings agree with the model" (
  steps: SmallSteps,
  ends: SmallEnds,
) {
  _ = compared_with_model(with_more_ends(net_of(steps), ends), document_count)
}

test "simplifying doesn't hide a paper that's left over on the way to a larger ending" {
  (order, receipt, request, credit) = (bag_of([0]), bag_of([1]), bag_of([2]), bag_of([3]))
  net = Net {
    start: each(order, receipt.plus(request)),
    ends: [receipt, receipt.plus(credit)],
    steps: [
      Step { needs: order, gives: receipt.plus(request) },
      Step { needs: request, gives: credit },
    ],
  }

  expect examine(net).faults is [fault]
    and fault.kind is :left_behind
    and fault.holds == receipt.plus(request)
}

test "nearly sound nets agree with the model" {
  var sound_count = 0
  for seed in 0..2000 {
    (net, width) = grown_net(u64(seed))
    if compared_with_model(net, width) is :sound { sound_count += 1 }
  }

  expect 500 < sound_count < 1500
}

test "nearly sound nets with several endings agree with the model" {
  set_time_limit(120s)
  var sound_count = 0
  for seed in 0..2000 {
    (net, width) = forked_net(u64(seed))
    if compared_with_model(net, width) is :sound { sound_count += 1 }
  }

  expect 200 < sound_count < 1500
}

test "what the scout finds is real, when a nearly sound net can lose any two documents" {
  var scouted_count = 0
  for seed in 0..500 {
    var rng = random.new(u64(seed))
    var (net, width) = grown_net(u64(seed))
    for _ in 0..2 {
      net.steps.push(Step { needs: bag_of([rng.below(width)]), gives: bag_of([]) })
    }

    findings = examine(net, scout_after: 0)
    for fault in findings.faults { expect_real(fault, Model(net, width)) }
    if findings.explored_states == 0 { scouted_count += 1 }
  }

  expect scouted_count > 250
}

test "blame is fair beside a harmless choice, however early the search stops" {
  set_time_limit(120s)
  for seed in 0..300 {
    var (net, width) = grown_net(u64(seed))
    [booking, bill, waybill, file] =
      List.filled_by(4, i => bag_of([width + i])) else panic("there are four")
    for paper in [bill, waybill] {
      net.steps.push(Step { needs: booking, gives: paper })
      net.steps.push(Step { needs: paper.plus(net.ends[0]), gives: file })
    }

    net.start = net.start.plus(booking)
    net.ends = [file]
    for limit in 1..30 {
      for fault in examine(net, limit).faults {
        if fault.kind is :stuck(some(choice), _, _) {
          expect_to_blame(choice, fault, Model(net, width + 4))
        }
      }
    }
  }
}

test "nested blocks with one slip agree with the model" {
  set_time_limit(120s)
  has_side_papers = each(false, true)
  for seed in 0..1000 {
    var rng = random.new(u64(seed))
    var (net, width) = nested_net(u64(seed), 1 + seed % 2, 1, has_side_papers)
    needs = net.steps[rng.below(net.steps.size)].needs
    gives = bag_of(List.filled_by(rng.below(3), _ => rng.below(width)))
    slip = Step { needs: if rng.below(2) == 0 { needs } else { bag_of([rng.below(width)]) }, gives }
    if rng.below(3) == 0 { _ = net.steps.pop() }
    net.steps.push(slip)
    _ = compared_with_model(net, width)
  }
}

test "nested blocks beside a choice of endings agree with the model" {
  set_time_limit(120s)
  has_side_papers = each(false, true)
  for seed in 0..200 {
    var rng = random.new(u64(seed))
    var (net, width) = nested_net(u64(seed), 1, 1, has_side_papers)
    [form, draft, notice, paid, void] =
      List.filled_by(5, i => bag_of([width + i])) else panic("there are five")
    net.start = net.start.plus(form)
    net.ends = [net.ends[0].plus(paid), net.ends[0].plus(void)]
    pieces = [(form, draft), (draft, notice), (notice, draft), (draft, paid), (draft, void)]
    for (needs, gives) in pieces { net.steps.grow_by(1 + rng.below(2), Step { needs, gives }) }
    rng.shuffle(edit net.steps)
    expect compared_with_model(net, width + 5) is :sound
  }
}

// The workflow is sound and collapses to one step, whichever way round its lines are typed.
fn expect_two_states(text: Str) {
  for lines in [text.lines(), text.lines().reversed()] {
    findings = examine(workflow.parse(lines.join("\n")).net, 100)
    expect findings.verdict is :sound and findings.explored_states == 2
    expect findings.dead_steps.is_empty()
  }
}

test "sixty parallel documents, each with an amendment loop, take two states" {
  expect_two_states(
    side_by_side(
      60,
      "draft N",
      """
        reject N: draft N -> notice N
        amend N: notice N -> draft N
        approve N: draft N -> permit N
        """,
    )
  )
}

test "documents that the shipment starts with are simplified like any others" {
  opened = side_by_side(25, "draft N", "approve N: draft N -> permit N")
  expect_two_states(opened.replace("start: order\n", "").replace("open: order ->", "start:"))
}

test "an amendment loop is simplified even if the next step needs other documents too" {
  expect_two_states(
    side_by_side(
      25,
      "lot N",
      """
        prepare N: lot N -> invoice N + packing list N
        reject N: invoice N -> notice N
        amend N: notice N -> invoice N
        declare N: invoice N + packing list N -> permit N
        """,
    )
  )
}

const consulting_branch = """
  check N: invoice N + list N -> checked N + list N
  submit N: checked N + list N -> permit N
  """

const optional_branch = """
  fill N: form N -> invoice N + list N
  submit N: invoice N + list N -> permit N
  translate N: invoice N -> copy N
  resubmit N: copy N + list N -> permit N
  """

test "branches that consult a paper of their own, or have an optional step, take two states" {
  expect_two_states(side_by_side(14, "invoice N + list N", consulting_branch))
  expect_two_states(side_by_side(14, "form N", optional_branch))
}

test "a branch that gets stuck still shows its list, and the others still collapse" {
  text = side_by_side(14, "invoice N + list N", consulting_branch)
  flow = workflow.parse(text.replace("check 7: ", "check 7: stamp + "))
  findings = examine(flow.net, 100)
  [fault] = findings.faults else panic("there's one slip")
  expect findings.is_complete and findings.explored_states == 2
  expect fault.holds.piles.any(pile => flow.documents[pile.document] == "list 7")
  expect_real(fault, Model(flow.net, flow.documents.size))
}

test "a plain end gets its verdict even if the route there is too long to list" {
  var text = "start: a0\nend: {2.pow(50)} x a50\n"
  for i in reverse 0..50 {
    text.add("left {i}: b{i} -> a{i + 1}\nright {i}: c{i} -> a{i + 1}\n")
    text.add("split {i}: a{i} -> b{i} + c{i}\n")
  }

  expect examine(workflow.parse(text).net).verdict is :sound
}

test "the scout only cuts short a search that needs more states, and keeps its leftovers" {
  net = workflow.parse("""
    start: order
    end: file
    rush: order -> file + memo
    open: order -> form + draft
    grant: form -> permit
    lose: form -> nothing
    bill: draft -> invoice
    shred: draft -> nothing
    close: permit + invoice -> file
    """).net

  whole = examine(net)
  expect whole.is_complete and whole.explored_states == 12
  expect examine(net, scout_after: 12) == whole

  cut = examine(net, scout_after: 11)
  expect not cut.is_complete and cut.explored_states == 11 and cut.faults == whole.faults

  // It isn't sent out once the user's limit is reached.
  expect examine(net, 2, scout_after: 2) == examine(net, 2)
  expect examine(net, 3, scout_after: 2).faults == whole.faults
}

test "bad choices are blamed in typed order, by the scout too, and those typed alike only once" {
  flow = workflow.parse("""
    start: contract
    end: file
    sea: contract -> file
    air: contract -> AWB
    truck: contract -> waybill
    courier: contract -> slip
    express: contract -> slip
    post: contract -> notice
    advise air: AWB -> notice
    advise courier: slip -> notice
    """)

  routes = examine(flow.net, scout_after: each(0, 100)).faults
    .map(fault => { fault.route.map(step => flow.step_names[step]).join(", ") })

  expect routes == ["air, advise air", "truck", "courier, advise courier", "post"]
}
