// Reports on generated workflows, which a clerk reads and tries on the model.
import server/scenarios { run_command }
import ../clerk
import ../helpers {
  Papers, SmallEnds, SmallSteps, bag_of, bag_of_papers, document_count, forked_net, grown_net,
  net_of, with_more_ends,
}
import ../model { Model }
import ../net { Net, Step }
import ../typist { typed }
import ./command { with_tool }

// Types a net into the tool, and has a clerk try all that its report says. Returns the report.
fn tried_by_clerk(net: Net, width: Size, seed: u64) -> Text {
  run = run_command("", input: typed(net, seed))
  expect run.stderr == ""
  clerk.expect_true(run.stdout, run.exit_code, Model(net, width))
  run.stdout
}

test "the report on an arbitrary workflow is true" (
  steps: SmallSteps,
  start: Papers,
  end: Papers,
  seed: u64,
) with scenarios {
  net = net_of(steps, start, end)
  with_tool(() => { _ = tried_by_clerk(net, document_count, seed) })
}

test "the report on a nearly sound workflow is true" with scenarios {
  set_time_limit(120s)
  with_tool(() => {
    var reports = List<Text>()
    for seed in 0..3000 {
      (net, width) = grown_net(u64(seed))
      reports.push(tried_by_clerk(net, width, u64(seed)))
    }

    // Each kind of line has been tried several times.
    for words in [
      "\nSOUND",
      "INCOMPLETE",
      "STUCK",
      "instead of",
      "later step without",
      "Waiting:",
      "Futile:",
      " times)",
      "LEFT BEHIND",
      "ENDLESS PAPERS",
      "Warning:",
      "since no step gives",
      "Blocks:",
      "don't satisfy",
    ] {
      expect reports.count(report => report.contains(words)) >= 5
    }
  })
}

test "the report is true if closing needs a paper that's lost, and others that come and go" (
  steps: SmallSteps,
  others: Papers,
  seed: u64,
) with scenarios {
  (form, cover, file) = (document_count, document_count + 1, document_count + 2)
  lose = Step { needs: bag_of([form]), gives: bag_of([]) }
  close = Step { needs: bag_of_papers(others).plus(bag_of([form, cover])), gives: bag_of([file]) }
  net = Net {
    start: bag_of([0, 1, form, cover]),
    ends: [bag_of([file])],
    steps: net_of(steps).steps + [lose, close],
  }

  with_tool(() => { _ = tried_by_clerk(net, file + 1, seed) })
}

test "the report on an arbitrary workflow with several endings is true" (
  steps: SmallSteps,
  ends: SmallEnds,
  seed: u64,
) with scenarios {
  with_tool(() => {
    _ = tried_by_clerk(with_more_ends(net_of(steps), ends), document_count, seed)
  })
}

test "the report on a nearly sound workflow with several endings is true" with scenarios {
  set_time_limit(120s)
  with_tool(() => {
    var reports = List<Text>()
    for seed in 0..1000 {
      (net, width) = forked_net(u64(seed))
      reports.push(tried_by_clerk(net, width, u64(seed)))
    }

    for words in [
      "\nSOUND",
      "STUCK",
      "Waiting:",
      "LEFT BEHIND",
      "ENDLESS PAPERS",
      "doesn't satisfy",
      "ENDING",
      "Lost by:",
      "can reach the ending",
    ] {
      expect reports.count(report => report.contains(words)) >= 5
    }
  })
}
