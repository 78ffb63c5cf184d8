import ./helpers { bag_of }
import ./typist { document_name, end_name, step_name, typed }

test "reads the start, the end and the steps" {
  workflow = parse("""
    # A comment.
    start: order

    ship: Order -> 2 x bill  of lading + invoice + invoice
    shred : invoice -> nothing
    end: Bill of Lading x 2
    """)

  expect workflow.documents == ["order", "bill of lading", "invoice"]
  expect workflow.step_names == ["ship", "shred"]
  expect workflow.net.start == bag_of([0]) and workflow.net.ends == [bag_of([1, 1])]
  expect workflow.net.steps[0] == Step { needs: bag_of([0]), gives: bag_of([1, 1, 2, 2]) }
  expect workflow.net.steps[1] == Step { needs: bag_of([2]), gives: Bag() }
}

test "reads what a Japanese keyboard types" {
  typed = "\u{feff}開始：注文書\r\n船積：注文書　→　船荷証券×３＋ｲﾝﾎﾞｲｽ\r\n破棄：インボイス→なし\r\n終了：３×船荷証券\r\n"
  plain = "start: 注文書\n船積: 注文書 -> 3 x 船荷証券 + インボイス\n破棄: インボイス -> nothing\nend: 3 x 船荷証券"
  expect parse(typed) == parse(plain)
}

type Kind = Int where 0 <= it < 15

// Each document that's on one side of a line, and its count, which may be as large as any.
type Side = Map<Kind, Count> where it.size <= 4

type OtherEnds = List<Side> where it.size <= 2

fn bag_from(side: Side) -> Bag {
  var documents = Bag()
  for kind, count in side { documents.add(kind, count) }
  documents
}

fn expect_side(workflow: Workflow, found: Bag, meant: Bag) {
  by_name = found.piles.map(pile => (workflow.documents[pile.document].lower_ascii(), pile.count))
  expect by_name.sorted()
    == meant.piles.map(pile => (document_name(pile.document), pile.count)).sorted()
}

test "a workflow is read as it was meant, however it's typed" (
  start: Side,
  end: Side,
  other_ends: OtherEnds,
  steps: List<(Side, Side)>,
  seed: u64,
) {
  ends = [end] + other_ends
  meant = Net {
    start: bag_from(start),
    ends: ends.map(each => bag_from(each)),
    steps: steps.map(((needs, gives)) => Step { needs: bag_from(needs), gives: bag_from(gives) }),
  }

  text = typed(meant, seed)
  var mistakes = List<Mistake>()
  if start.is_empty() or ends.any(each => each.is_empty()) { mistakes.push(:misplaced_empty) }
  if meant.ends.any(each => not each.is_empty() and meant.ends.count(other => other == each) > 1) {
    mistakes.push(:same_end)
  }

  workflow = parse(text) catch e {
    expect mistakes.has(e.mistake)
    return
  }

  expect mistakes.is_empty() and workflow.net.ends.size == ends.size
  expect workflow.end_names
    == List.filled_by(if ends.size > 1 { ends.size } else { 0 }, each => end_name(each))
  expect workflow.step_names == List.filled_by(steps.size, step => step_name(step))
  expect workflow.net.steps.size == steps.size
  expect_side(workflow, workflow.net.start, meant.start)
  for index, each in workflow.net.ends { expect_side(workflow, each, meant.ends[index]) }
  var kinds = Set.of(start.keys() + ends.flat_map(each => each.keys()))
  for index, step in workflow.net.steps {
    expect_side(workflow, step.needs, meant.steps[index].needs)
    expect_side(workflow, step.gives, meant.steps[index].gives)
    kinds.extend(steps[index].0.keys() + steps[index].1.keys())
  }

  expect workflow.documents.size == kinds.size
}

test "a comment ends with its line, whatever ends that" {
  end = each("\n", "\r\n", "\r", "\u{b}", "\u{c}", "\u{85}", "\u{2028}", "\u{2029}")
  text = "start: a\nend: z\n# A comment.{end}lose: a -> b{end}"
  expect parse(text).step_names == ["lose"]
  expect parse("{text}oops") fails Invalid { line: 5, mistake: :no_colon }
}

test "a numbered step is read or refused, however it's typed, and never dropped" (seed: u64) {
  step = Step { needs: bag_of([0]), gives: bag_of([1, 1]) }
  lines = lines_of(typed(Net { start: bag_of([0]), ends: [bag_of([1])], steps: [step] }, seed))
  at = lines.find_where(line => normalized(line).starts_with("step")) else panic("it's typed")
  for sign in ["", "No.", "#", "＃", "\u{3000}＃", "#\u{200b}"] {
    for digit in "0123456789０１２３４５６７８９".chars {
      var numbered = copy lines
      numbered[at] = "{sign}{digit}{lines[at]}"
      if sign is "" | "No." {
        expect parse(numbered.join("\n")).net.steps.size == 1
      } else {
        expect parse(numbered.join("\n")) fails Invalid { line: at + 1, .. }
      }
    }
  }
}

test "a comment that doesn't look like a numbered step stays a comment" {
  rest =
    each(" 2 s: a -> b", "\u{3000}２ s：a→b", "s2: a -> b", "① s: a -> b", "2: a", "2 a -> b", "")
  expect parse("start: a\nend: z\n{each("#", "＃")}{rest}") == parse("start: a\nend: z")
}

test "a name may have digits, and a step may be called start" {
  workflow = parse("start: 40ft list\nend: form 3\nstart: 40ft list -> form 3 + x2")
  expect workflow.documents == ["40ft list", "form 3", "x2"] and workflow.step_names == ["start"]
}

test "a count is read or refused, however it's spaced, and never taken for part of a name" {
  name = each("BL", "bill of lading 2", "船荷証券", "B/L (original)")
  sign = "{each("", " ")}{each("x", "ｘ", "×", "✕", "✖")}{each("", " ")}"
  number = each("12", "１２")
  term = each("{number}{sign}{name}", "{name}{sign}{number}")
  workflow = parse("start: {term}\nend: {name}") catch e {
    expect e == Invalid { line: 1, mistake: :unclear_count }
    expect sign != " x " and not sign.contains("×")
    return
  }

  expect workflow.documents == [name] and workflow.net.start.count_of(0) == 12
}

test "a near miss for a count is refused" {
  term = each(
    "3xBL",
    "BLx3",
    "3XBL",
    "BLX3",
    "invoicex3",
    "3x40ft list",
    "BLx 3",
    "BL 3x",
    "x3 BL",
    "×3 BL",
    "BL×3通",
    "BL×三",
    "三×BL",
    "invoice 3 x BL",
    "BL x 1 000",
    "1_000 x BL",
    "−1 x BL",
    "BL x-1",
    "2 x BLx3",
    "FAX一式",
    "box3",
  )

  expect parse("start: {term}\nend: z") fails Invalid { line: 1, mistake: :unclear_count }
}

test "no number of 通 or 枚 ends a document's name, however it's typed" {
  (before, after) = each(("BL ", ""), ("手形第", ""), ("写真（", "）"), ("BL (1", " )"), ("", ""))
  counter = "{each("", " ", "\u{3000}", "\u{200b}")}{each("通", "枚")}"
  for numeral in "0123456789０１２３４５６７８９〇一二三四五六七八九十".chars {
    name = "{before}{numeral}{counter}{after}"
    lines: List<Text> = [
      "start: {name}",
      "end: a + {name}",
      "s: 2 x {name} + a -> z",
      "s: a -> {name}×2",
    ]

    for line in lines {
      expect parse(line) fails Invalid { line: 1, mistake: :unclear_count }
    }

    expect parse("start: a\nend: z\n{name}: a -> z").step_names.size == 1
    expect parse("start: 控え{name}入り\nend: z").documents.size == 2
  }
}

test "a name that only resembles a Japanese count is kept" {
  name = each(
    "営業2部",
    "第2通知",
    "普通",
    "通",
    "(枚)",
    "写真(数枚)",
    "別紙(3)",
    "別紙①通",
    "invoicex 3",
  )
  expect parse("start: {name}\nend: BL×参").documents == [name, "BL x 参"]
}

test "an x that's part of a word isn't a count" {
  name = each("annex 3", "ANNEX 3", "Box 12", "form 3 xerox", "form X", "X-ray 2", "tax", "x")
  expect parse("start: {name}\nend: 2 x {name}").documents == [name]
}

test "a mistake is reported with its line" {
  cases: List<(Str, Mistake)> = [
    ("a -> b", :no_colon),
    ("s: a", :no_arrow),
    ("s: a -> b -> c", :no_arrow),
    (": a -> b", :blank_name),
    ("s: a + -> b", :blank_name),
    ("s: a ->", :blank_name),
    ("s: a, b -> c", :reserved_sign),
    ("s: a -> b*3", :reserved_sign),
    ("s: a -> b # why", :reserved_sign),
    ("s: a -> b\u{1b}[2J", :unprintable),
    ("s: a -> b\u{202e}c", :unprintable),
    ("s: a -> 3 b", :unclear_count),
    ("s: a -> 3x b", :unclear_count),
    ("s: a -> b x3", :unclear_count),
    ("s: a -> 2 x b x 3", :unclear_count),
    ("s: a -> 0 x b", :bad_count),
    ("s: a -> -1 x b", :bad_count),
    ("s: a -> 1.5 x b", :bad_count),
    ("s: a -> 9223372036854775808 x b", :bad_count),
    ("s: a -> 9223372036854775807 x b + b", :bad_count),
    ("s: a -> b + nothing", :misplaced_empty),
    ("end: nothing", :misplaced_empty),
    ("start: b", :repeated),
    ("FIRST: b -> a", :repeated),
  ]

  (line, mistake) = cases[each(0..cases.size)]
  expect parse("start: a\nfirst: a -> b\n{line}") fails Invalid { line: 3, mistake }
}

test "an ending may be named like a step, and a line with an arrow is still a step" {
  workflow = parse("""
    start: a
    End  Paid + 3通 : b
    終了　end：b×2
    paid + 3通: a -> b
    end voyage: b -> a
    """)

  expect workflow.end_names == ["Paid + 3通", "end"]
  expect workflow.net.ends == [bag_of([1]), bag_of([1, 1])]
  expect workflow.step_names == ["paid + 3通", "end voyage"]
}

test "a mistake in the endings is reported with the later line" {
  cases: List<(Str, Str, Mistake)> = [
    ("end: b", "end paid: c", :mixed_ends),
    ("end paid: b", "終了：c", :mixed_ends),
    ("end: b", "end: c", :repeated),
    ("end paid: b", "終了　ＰＡＩＤ：c", :repeated),
    ("end paid: a + 2 x b", "end settled: b + A + b", :same_end),
    ("end paid: b", "end lost: nothing", :misplaced_empty),
    ("end paid: b", "終了　紛失：なし", :misplaced_empty),
    ("end paid: b", "end lost:", :blank_name),
    ("end paid: b", "end lost, stolen: c", :reserved_sign),
    ("end paid: b", "end lost\u{1b}: c", :unprintable),
    ("end paid: b", "終了取消：c", :no_arrow),
    ("end paid: b", "ending lost: c", :no_arrow),
  ]

  (first, second, mistake) = cases[each(0..cases.size)]
  expect parse("start: a\n{first}\n{second}") fails Invalid { line: 3, mistake }
}

expect parse("") fails Invalid { line: none, mistake: :no_start }
expect parse("start: a") fails Invalid { line: none, mistake: :no_end }

test "a character that can't be seen doesn't make another document" {
  plain = parse("start: order\nend: 3 x BL\nlose: order -> 葛飾届")
  expect parse("start: order\nend: 3 x BL\nlose: order\u{200b} -> 葛飾届") == plain
  expect parse("start: order\nend: 3 x BL\nlose: order -> 葛\u{e0100}飾届") == plain

  // A Japanese keyboard offers the times sign as an emoji, which has a selector after it.
  expect parse("start: order\nend: BL✖\u{fe0f}3\nlose: order -> 葛飾届") == plain
}

test "a circled or raised number isn't a plain digit" {
  expect parse("start: 別紙1①\nend: 別紙11").documents == ["別紙1①", "別紙11"]
  expect parse("start: BL×10²\nend: z") fails Invalid { line: 1, mistake: :unclear_count }
}

test "no other sign for a number passes for digits, in a name or in a count" {
  ranges = unicode.category_ranges("No") else panic("it's a category")
  for range in ranges.chunks(2) {
    for code in range[0]..=range[1] {
      sign = "{Char.of(u32(code)) else panic("it's a character")}"
      digits = unicode.nfkc(sign)
      if digits.to_u64() is none { continue }
      names: List<Text> = ["form 1{sign}", "form 1{digits}"]
      expect parse("start: {names[0]}\nend: {names[1]}").documents == names
      for term in ["BL×{sign}", "BL×1{sign}", "{sign}×BL", "1{sign} x BL"].map(each => each) {
        expect parse("start: {term}\nend: z") fails Invalid { line: 1, mistake: :unclear_count }
      }
    }
  }
}

test "a long arrow doesn't leave its tail in a name" {
  expect parse("start: order\nend: file\nlose: order --> nothing") fails Invalid {
    line: 3,
    mistake: :no_arrow,
  }
}

test "an arrow is read or refused, however it's drawn, and never taken for part of a name" {
  name = each("order", "注文書", "オーダー", "grade A-")
  tail = each("", "-", "--", "<", "=", "~", "－", "—", "―", "−", "─", "〜", "←", "ー", "<-")
  gap = each("", " ")
  arrow = "{tail}{each("->", "→")}{each("", ">", "＞", "→", "-")}"

  // This can't be told from a longer word.
  if name == "オーダー" and gap == "" and tail == "ー" { return }
  workflow = parse("start: {name}\nend: z\nship: {name}{gap}{arrow}{gap}z") catch e {
    expect e == Invalid { line: 3, mistake: :no_arrow }
    expect (arrow != "->" and arrow != "→") or (name == "grade A-" and gap == "")
    return
  }

  expect workflow.documents == [name, "z"]
}
