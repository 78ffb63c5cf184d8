import random { Rng }
import ./bag { Bag }
import ./net { Net, Step }
import ./workflow

// A bag with one document for each time that it's listed.
pub fn bag_of(documents: [Int]) -> Bag {
  var bag = Bag()
  for document in documents { bag.add(document, 1) }
  bag
}

// The net that goes from a to z by these steps, which have a line each or ";" between them. The
// documents are numbered a = 0, z = 1, and then in the order that they're met.
pub fn a_to_z(steps: Str) -> Net {
  workflow.parse("start: a\nend: z\n{steps.replace(";", "\n")}").net
}

// A workflow whose branches each open with these papers, and lead by these steps to "permit N". N
// is the branch's number, from 1. The steps have a line each or ";" between them.
pub fn side_by_side(count: Size, papers: Str, steps: Str) -> Text {
  numbers = List.filled_by(count, i => "{i + 1}")
  opened = numbers.map(n => papers.replace("N", n)).join(" + ")
  permits = numbers.map(n => "permit {n}").join(" + ")
  branches = numbers.map(n => steps.replace(";", "\n").replace("N", n)).join("\n")
  "start: order\nend: file\nopen: order -> {opened}\nclose: {permits} -> file\n{branches}\n"
}

// A generated net has five documents and at most seven steps, so that the steps often meet.
pub const document_count = 5

pub type Paper = Int where 0 <= it < document_count
pub type Papers = List<Paper> where it.size <= 3
pub data SmallStep { needs: Papers, gives: Papers }
pub type SmallSteps = List<SmallStep> where it.size <= 7

pub type SmallEnds = List<Papers> where it.size <= 3

pub fn bag_of_papers(papers: [Paper]) -> Bag { bag_of(papers.map(paper => Int(paper))) }

// The same net, with those of these endings that a workflow could have as well.
pub fn with_more_ends(take net: Net, ends: [Papers]) -> Net {
  for papers in ends {
    if not papers.is_empty() { net.ends.push_unique(bag_of_papers(papers)) }
  }

  net
}

// It starts with document 0 and ends with document 1, beside any other papers that are given.
pub fn net_of(steps: [SmallStep], start: [Paper] = [], end: [Paper] = []) -> Net {
  Net {
    start: bag_of([0]).plus(bag_of_papers(start)),
    ends: [bag_of([1]).plus(bag_of_papers(end))],
    steps: steps.map(step => Step {
      needs: bag_of_papers(step.needs),
      gives: bag_of_papers(step.gives),
    }),
  }
}

// A net that's drawn at random is hardly ever sound. So this one grows from a single step, by
// changes that keep it sound, and then gets up to two slips. Returns its number of documents too.
pub fn grown_net(seed: u64) -> (Net, Size) {
  var rng = random.new(seed), width: Size = 2
  var steps = [Step { needs: bag_of([0]), gives: bag_of([1]) }].map(step => step)
  for _ in 0..rng.below(7) {
    Step { needs, gives } = steps.swap_remove(rng.below(steps.size))
    (a, b) = (width, width + 1)
    width += 2
    pieces: List<(Bag, Bag)> = match rng.below(6) {
      0 => [(needs, bag_of([a])), (bag_of([a]), gives)]
      1 => [(needs, gives), (needs, bag_of([a])), (bag_of([a]), gives)]
      2 => [
        (needs, bag_of([a])),
        (bag_of([a]), bag_of([b])),
        (bag_of([b]), bag_of([a])),
        (bag_of([a]), gives),
      ]
      3 => [(needs, bag_of([a, a])), (bag_of([a]), bag_of([b])), (bag_of([b, b]), gives)]
      4 => [(needs, bag_of([a])), (bag_of([a]), bag_of([a])), (bag_of([a]), gives)]
      else => {
        (c, d) = (width, width + 1)
        width += 2
        [
          (needs, bag_of([a, b])),
          (bag_of([a]), bag_of([c])),
          (bag_of([b]), bag_of([d])),
          (bag_of([c, d]), gives),
        ]
      }
    }

    for (before, after) in pieces { steps.push(Step { needs: before, gives: after }) }
  }

  for _ in 0..rng.below(3) {
    var step = steps[rng.below(steps.size)]
    if rng.below(2) == 0 { steps.retain(other => other != step) }
    edit side = if rng.below(3) == 0 { step.needs } else { step.gives }
    if rng.below(2) == 0 and side.piles.first() is some(pile) {
      side = side.beyond(bag_of([pile.document]))
    }

    if rng.below(3) > 0 { side.add(rng.below(width), 1) }
    steps.push(step)
  }

  rng.shuffle(edit steps)
  (Net { start: bag_of([0]), ends: [bag_of([1])], steps }, width)
}

// A grown net with up to three more endings. The way to each forks off beside a step, or after an
// earlier ending, and may have a twin, an amendment loop or a way back. It may include all of an
// earlier ending, whose documents then arrive with its own or before them.
pub fn forked_net(seed: u64) -> (Net, Size) {
  var (net, width) = grown_net(seed)
  var rng = random.new(~seed)
  for _ in 0..=rng.below(3) {
    (request, notice, result) = (bag_of([width]), bag_of([width + 1]), bag_of([width + 2]))
    width += 3
    forks = net.steps.map(step => step.needs) + net.ends
    fork = forks[rng.below(forks.size)]
    earlier = if rng.below(3) == 0 { copy net.ends[rng.below(net.ends.size)] } else { Bag() }
    early = if rng.below(3) == 0 { copy earlier } else { Bag() }
    (begun, end) = (request.plus(early), result.plus(earlier))
    extras: List<(Bag, Bag)> = match rng.below(6) {
      0 => [(fork, begun)]
      1 => [(fork, notice), (notice, begun)]
      2 => [(fork, notice), (notice, fork)]
      3 => [(end, fork)]
      else => []
    }

    for (needs, gives) in extras + [(fork, begun), (request, end.beyond(early))] {
      net.steps.push(Step { needs, gives })
    }

    net.ends.push(end)
  }

  rng.shuffle(edit net.steps)
  rng.shuffle(edit net.ends)
  (net, width)
}

pub const detour_count = 3

// The same net, with a second way to do some of its steps. Each goes by a new document.
pub fn with_detours(take net: Net, width: Size, edit rng: Rng) -> Net {
  for document in width..width + detour_count {
    step = copy net.steps[rng.below(net.steps.size)]
    net.steps.push(Step { needs: step.needs, gives: bag_of([document]) })
    net.steps.push(Step { needs: bag_of([document]), gives: step.gives })
  }

  rng.shuffle(edit net.steps)
  net
}
