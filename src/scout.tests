import random
import ./helpers { side_by_side }
import ./workflow { Workflow }

// The lines of a workflow with a seal, and twenty forms that can each be lost. Each has these other
// steps too, where N is its number.
fn forms(others: Str) -> List<Text> {
  side_by_side(20, "form N", "lose N: form N -> nothing;{others}")
    .replace("start: order\nend: file", "start: order + seal\nend: file + seal")
    .lines()
    .map(line => copy line)
}

fn names(flow: Workflow, steps: [Size]) -> List<Text> { steps.map(step => flow.step_names[step]) }

const grant = "grant N: form N -> permit N"

test "each lost form gets an example that makes no second mistake" {
  flow = workflow.parse(forms(grant).join("\n"))
  sightings = find(flow.net)
  expect sightings.size == 20

  fault = sightings[0].fault
  :stuck(some(choice), futile, _) = fault.kind else panic("a choice is blamed")
  expect names(flow, fault.route[..2]) == ["open", "lose 1"]
  expect names(flow, fault.route[2..]) == List.filled_by(19, i => "grant {i + 2}")
  expect choice.at == 1 and names(flow, choice.rivals) == ["grant 1"] and futile.is_empty()
}

test "a loss is blamed whatever the amendment loop, and whatever the order of the lines" {
  set_time_limit(120s)
  (from, to) = (each("form", "draft", "permit"), each("form", "draft", "permit"))
  seal = each("", " + seal")
  way_out = each("", "waive N: notice N -> permit N", "lose notice N: notice N -> nothing")
  loop_steps = "reject N: {from} N{seal} -> notice N{seal};amend N: notice N -> {to} N;{way_out}"
  var lines = forms("fill N: form N -> draft N;grant N: draft N -> permit N;{loop_steps}")
  var rng = random.new(u64(loop_steps.bytes.sum(byte => Int(byte))))
  rng.shuffle(edit lines)
  flow = workflow.parse(lines.join("\n"))
  blamed = find(flow.net, 20_000).map(sighting => {
    :stuck(some(choice), _, _) = sighting.fault.kind else panic("a choice is blamed")
    sighting.fault.route[choice.at]
  })

  expect not blamed.is_empty() and names(flow, blamed).all(name => name.starts_with("lose"))
}

test "no choice is blamed if closing was never possible" {
  flow = workflow.parse(forms("grant N: form N -> permt N").join("\n"))
  expect find(flow.net) is [sighting] and sighting.fault.kind is :stuck(none, _, _)
}

test "a form that can be replaced isn't a fault" {
  flow = workflow.parse(forms("{grant};replace N: seal -> seal + form N").join("\n"))
  expect find(flow.net).is_empty()
}

test "any ending will do for the scout, so cancelling is a rival and not a fault" {
  var lines = forms(grant).map(line => line.replace("end:", "end filed:"))
  lines.insert(each(0, lines.size), "end cancelled: void notice + seal")
  lines.push("cancel: order -> void notice\nshred: order -> nothing")
  flow = workflow.parse(lines.join("\n"))
  sightings = find(flow.net)
  expect sightings.size == 21

  fault = sightings[20].fault
  :stuck(some(choice), _, _) = fault.kind else panic("a choice is blamed")
  expect names(flow, fault.route) == ["shred"] and names(flow, choice.rivals) == ["open", "cancel"]
}
