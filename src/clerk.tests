// Reads a report as README.md tells a clerk to, and tries each thing that it says on the model.
// It sees only the printed words, and expects the names that the typist gives.
import ./model { Counts, Model, includes, rank }
import ./typist { document_name, end_name, step_name }

type Clerk { plain: Model, states: Set<Counts>, has_all_states: Bool }

pub fn expect_true(report: Str, exit_code: Int, plain: Model) {
  has_all_states = plain.reachable(plain.start) is not none
  clerk = Clerk { plain, states: plain.nearby(plain.start), has_all_states }
  sections = report.split_text("\n\n").map(section => section.lines())
  clerk.expect_overview(sections[0])
  clerk.expect_equations(sections[1])
  expect sections[2][0].starts_with("Simplified it to ")

  var headings = Set<Text>(), leftovers = Set<(Size, Size)>()
  var warned = List<(Size, List<Size>)>(), reached = List<Size>(), unreached = List<Size>()
  for lines in sections[3..sections.size - 1] {
    heading = lines[0].cut(':').0
    headings.add(heading)
    match heading {
      "STUCK" => clerk.expect_stuck(lines)
      "LEFT BEHIND" => clerk.expect_left_behind(lines, edit leftovers)
      "ENDLESS PAPERS" => clerk.expect_endless(lines)
      "ENDING" => reached.push(clerk.reached_end(lines))
      "Warning" => {
        about_steps = lines.count(line => not line.contains("no shipment can reach"))
        warned = clerk.step_warnings(lines[..about_steps])
        unreached = lines[about_steps..].map(line => {
          clerk.end(between(line, "Warning: no shipment can reach the ending ", "."))
        })
      }
      else => {
        expect heading.starts_with("The search stopped early") and not has_all_states
      }
    }
  }

  has_fault = headings.has("STUCK") or headings.has("LEFT BEHIND") or headings.has("ENDLESS PAPERS")
  (verdict, code) = if has_fault {
    ("NOT SOUND", 1)
  } else if warned.is_empty() and unreached.is_empty() {
    ("SOUND", 0)
  } else {
    ("INCOMPLETE", 4)
  }

  expect sections[sections.size - 1][0].cut(':').0 == verdict and exit_code == code
  expect report.ends_with("not every ending can be reached.\n")
    == (warned.is_empty() and not unreached.is_empty())
  listed = plain.all_ends().filter(_ => clerk.has_named_ends() and not has_fault)
  expect (reached + unreached).sorted() == listed
  if has_all_states {
    expect has_fault != plain.is_sound(clerk.states)
    expect headings.has("STUCK") == plain.can_get_stuck(clerk.states)
    expect headings.has("LEFT BEHIND") == plain.can_leave_papers(clerk.states)
    dead = plain.all_steps().filter(step => not plain.can_happen(step, clerk.states))
    expect Set.of(warned.flat_map(((step, blocks)) => blocks + [step])) == Set.of(dead)
    expect warned == plain.warnings(dead)
    expect reached == listed.filter(end => clerk.states.has(plain.ends[end]))
    expect unreached.is_sorted()
  }
}

fn between(line: Str, before: Str, after: Str) -> Text {
  line.strip_prefix(before)?.strip_suffix(after) else panic("can't read: {line}")
}

fn details(lines: [Str], label: Str) -> List<Text> {
  lines.filter_map(line => line.strip_prefix("  {label}:")).map(rest => copy rest.trim())
}

fn minus(a: Counts, b: Counts) -> Counts { List.filled_by(a.size, i => a[i] - b[i]) }

fn Clerk.documents(self) -> List<Size> { List.filled_by(@plain.start.size, each => Size(each)) }

fn Clerk.document(self, name: Str) -> Size {
  @documents().first_where(each => document_name(each) == name.lower_ascii())
    else panic("no document is called {name}")
}

fn Clerk.step(self, name: Str) -> Size {
  @plain.all_steps().first_where(each => step_name(each) == name)
    else panic("no step is called {name}")
}

fn Clerk.has_named_ends(self) -> Bool { @plain.ends.size > 1 }

fn Clerk.end(self, quoted: Str) -> Size {
  @plain.all_ends().first_where(each => "\"{end_name(each)}\"" == quoted)
    else panic("no ending is called {quoted}")
}

// Reads "3 x invoice + order + 2" as a count for each document, and a plain number.
fn Clerk.sum(self, text: Str) -> (Counts, Int) {
  var counts = List.filled(@plain.start.size, 0), number = 0
  for term in text.split_text(" + ") {
    if term.to_u64() is some(digits) {
      number += Int(digits)
    } else if term.cut_text(" x ") is (digits, some(name)) {
      counts[@document(name)] += Int(digits.to_u64() else panic("can't read: {term}"))
    } else if term != "nothing" {
      counts[@document(term)] += 1
    }
  }

  (counts, number)
}

fn Clerk.papers(self, text: Str) -> Counts { @sum(text).0 }

fn Clerk.steps(self, lines: [Str], label: Str) -> List<Size> {
  var steps = List<Size>()
  for text in details(lines, label) {
    if text == "(the start)" { continue }
    for item in text.split_text(", ") {
      (name, repeats) = item.cut_text(" (")
      times =
        between(repeats else "1 times)", "", " times)").to_int() else panic("can't read: {item}")
      steps.grow_by(times, @step(name))
    }
  }

  steps
}

fn Clerk.follow(self, route: [Size]) -> Counts {
  @plain.after_all(@plain.start, route) else panic("a route can't be followed")
}

fn Clerk.mentioned_count(self) -> Int {
  @documents().count(each => {
    @plain.start[each] + @plain.ends.sum(end => end[each]) > 0
      or @plain.steps.any(((needs, gives)) => needs[each] + gives[each] > 0)
  })
}

fn Clerk.expect_overview(self, lines: [Str]) {
  expect lines[0].words().filter_map(word => word.to_int())
    == [@mentioned_count(), @plain.steps.size]
}

fn Clerk.expect_equations(self, lines: [Str]) {
  effects = @plain.steps.map(((needs, gives)) => minus(gives, needs))
  var rows = List<Counts>()
  for at, line in lines {
    (left_text, some(right_text)) = line.trim().cut_text(" = ") else continue
    (left, right) = (@sum(left_text), @sum(right_text))
    (weights, total) = (minus(left.0, right.0), right.1 - left.1)
    expect @states.all(state => @weigh(weights, state) == total)
    expect effects.all(effect => @weigh(weights, effect) == 0)

    rest = lines[at + 1..]
    remarks = rest[..rest.find_where(next => next.contains(" = ")) else rest.size]
    failing = @plain.all_ends().filter(end => @weigh(weights, @plain.ends[end]) != total)
    expect remarks.map(remark => @ruled_out_end(remark.trim())) == failing
    rows.push(weights)
  }

  expect rows.size == rank(rows) and rows.size == @mentioned_count() - rank(effects)
  expect rows.is_empty() == lines[0].starts_with("No quantity")
}

fn Clerk.ruled_out_end(self, remark: Str) -> Size {
  if @has_named_ends() {
    return @end(
      between(remark, "The ending ", " doesn't satisfy this, so no shipment can reach it.")
    )
  }

  expect remark == "The end documents don't satisfy this, so no shipment can close cleanly."
  0
}

fn Clerk.weigh(self, weights: Counts, counts: Counts) -> Int {
  @documents().sum(each => weights[each] * counts[each])
}

fn Clerk.expect_stuck(self, lines: [Str]) {
  route = @steps(lines, "After")
  holds = @follow(route)
  expect details(lines, "Holds").map(text => @papers(text)) == [holds]
  later = @plain.nearby(holds)
  expect not later.any(state => @plain.is_closed(state))
  @expect_blame(between(lines[0], "STUCK: ", "."), route)

  futile = @steps(lines, "Futile")
  seen = @plain.all_steps().filter(step => @plain.can_happen(step, later))
  expect seen.all(step => futile.has(step))
  if @plain.reachable(holds) is not none { expect futile == seen }

  // A step waits if it can never happen, though an unfinished paper is there for it.
  var waits = List<(Size, Counts)>()
  for step, (needs, _) in @plain.steps {
    if not futile.has(step)
        and @documents().any(each => needs[each] > 0 and holds[each] > @finished_copies(each)) {
      waits.push((step, @awaited(needs, holds)))
    }
  }

  expect waits == details(lines, "Waiting").map(text => {
    (name, some(missing)) = text.cut_text("\" waits forever for ") else panic("can't read: {text}")
    (@step(between(name, "\"", "")), @papers(missing))
  })
}

fn Clerk.finished_copies(self, document: Size) -> Int {
  @plain.ends.map(end => end[document]).min() else panic("there's an ending")
}

// What's worth chasing: the missing papers that can never arrive in full, or else all of them.
fn Clerk.awaited(self, needs: Counts, holds: Counts) -> Counts {
  missing = minus(needs, holds).map(count => max(count, 0))
  hopeless = @documents().map(document => {
    pile = @documents().map(each => if each == document { needs[each] } else { 0 })
    if @plain.can_come_to_hold(holds, pile) { 0 } else { missing[document] }
  })

  if hopeless.sum() > 0 { hopeless } else { missing }
}

// The words name a choice, but not where on the route it's made.
fn Clerk.expect_blame(self, blame: Str, route: [Size]) {
  names = blame.split('"').list()
  if names.size == 1 {
    expect blame == "a shipment comes to a dead end, and can never close"
    return
  }

  chosen = @step(names[1])
  rivals = List.filled_by(names.size / 2 - 1, i => @step(names[2 * i + 3]))
  goals = if blame.cut_text(" leaves a later step without ").1 is some(name) {
    lacking = @document(name)
    @plain.steps.map(((needs, _)) => {
      List.filled(1, @documents().map(each => if each == lacking { needs[each] } else { 0 }))
    })
  } else {
    List.filled(1, @plain.ends)
  }

  var is_fair = false
  for at, step in route {
    if step != chosen { continue }
    before = @follow(route[..at])
    if goals.any(goal => {
      @leads_to(before, chosen, goal) != true
        and rivals.all(rival => @leads_to(before, rival, goal) != false)
    }) {
      is_fair = true
    }
  }

  expect is_fair
}

// Whether a step can be taken, and keeps the goal in reach, which is to hold any one of these.
// It's none if the model can't tell.
fn Clerk.leads_to(self, state: Counts, step: Size, goal: [Counts]) -> Bool? {
  next = @plain.after(state, step) else return false
  if @plain.nearby(next).any(later => goal.any(each => includes(later, each))) { return true }
  if @plain.reachable(next) is none { none } else { false }
}

// Each pair of ending and leftover document is added to those shown, and one has to be new.
fn Clerk.expect_left_behind(self, lines: [Str], edit shown: Set<(Size, Size)>) {
  words = between(lines[0], "LEFT BEHIND: a shipment can close", ".")
  (how, some(papers)) = words.cut_text(" while it still holds ") else panic("can't read: {words}")
  expect how.is_empty() != @has_named_ends()
  end = if how.is_empty() { 0 } else { @end(between(how, " as ", "")) }
  (holds, left) = (@follow(@steps(lines, "After")), @papers(papers))
  expect not @plain.ends.has(holds) and minus(holds, left) == @plain.ends[end]
  for index, other in @plain.ends {
    if includes(holds, other) {
      expect (left.sum(), end) <= (minus(holds, other).sum(), index)
    }
  }

  pairs = @documents().filter(each => left[each] > 0).map(each => (Size(end), each))
  expect not pairs.all(pair => shown.has(pair))
  shown.extend(pairs)
}

fn Clerk.expect_endless(self, lines: [Str]) {
  gain = @papers(between(lines[0], "ENDLESS PAPERS: each round of a loop creates another ", "."))
  (route, cycle) = (@steps(lines, "After"), @steps(lines, "Repeat"))
  expect gain.sum() > 0
  expect minus(@follow(route + cycle), @follow(route)) == gain
  expect minus(@follow(route + cycle + cycle), @follow(route + cycle)) == gain
}

fn Clerk.reached_end(self, lines: [Str]) -> Size {
  end = @end(between(lines[0], "ENDING: a shipment can close as ", "."))
  expect @follow(@steps(lines, "After")) == @plain.ends[end]
  if @has_all_states {
    expect @steps(lines, "Lost by") == @plain.losing_steps(@plain.ends[end], @states)
  }

  end
}

// Each step that has a warning, with those on its Blocks line.
fn Clerk.step_warnings(self, lines: [Str]) -> List<(Size, List<Size>)> {
  var warnings = List<(Size, List<Size>)>(), at = 0
  while at < lines.size {
    blocks = @steps(lines[at + 1..].first_items(1), "Blocks")
    warnings.push((@warned_step(lines[at]), blocks))
    at += if blocks.is_empty() { 1 } else { 2 }
  }

  for blocked in warnings.flat_map(warning => warning.1) {
    expect not @plain.can_come_to_hold(@plain.start, @plain.steps[blocked].0)
    expect not warnings.any(warning => warning.0 == blocked)
  }

  warnings
}

fn Clerk.warned_step(self, line: Str) -> Size {
  (name, some(reason)) = between(line, "Warning: \"", ".").cut_text("\" can never happen")
    else panic("can't read: {line}")

  step = @step(name)
  expect not @plain.can_happen(step, @states)
  named = reason.strip_prefix(", since no step gives ")
      ?.split_text(" or ")
      .map(each => @document(each))
    else []
  expect named.sorted() == @plain.sourceless_needs(step)
  step
}
