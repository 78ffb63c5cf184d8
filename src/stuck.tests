import random
import ./checker
import ./helpers { bag_of, detour_count, grown_net, with_detours }
import ./model { Model }
import ./net { Step }

// Each step that can rule out closing is blamed, or else it sets up a choice that is. Of steps that
// are typed alike, that's the first.
fn expect_no_choice_missed(net: Net, width: Size) {
  plain = Model(net, width)
  states = plain.reachable(plain.start) else return
  hopeful = states.filter(state => plain.can_close(state))
  var shown = Set<Size>(), blamed = Set<Size>()
  for fault in checker.examine(net).faults {
    :stuck(some(choice), _, _) = fault.kind else continue
    shown.extend(fault.route[..=choice.at])
    expect blamed.add(fault.route[choice.at]) or choice.rules_out is not none
  }

  for step in plain.all_steps() {
    if plain.steps[..step].has(plain.steps[step]) {
      expect not blamed.has(step)
    } else if hopeful.any(
      state => plain.after(state, step) is some(next) and not hopeful.has(next)
    ) {
      expect shown.has(step)
    }
  }
}

test "no bad choice is missed when a nearly sound net can lose any two documents" {
  for seed in 0..500 {
    var rng = random.new(u64(seed))
    (grown, width) = grown_net(u64(seed))
    var steps = grown.steps
    for _ in 0..2 {
      steps.push(Step { needs: bag_of([rng.below(width)]), gives: Bag() })
    }

    rng.shuffle(edit steps)
    expect_no_choice_missed(Net { ..grown, steps }, width)
    expect_no_choice_missed(
      with_detours(Net { ..grown, steps }, width, edit rng),
      width + detour_count,
    )
  }
}
