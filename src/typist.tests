// Types a workflow as a clerk might, choosing among all the spellings that README.md allows.
import random { Rng }
import ./bag { Bag }
import ./net { Net }

// Each row has the ways to type one name. None has "," or "+", so a report can be taken apart.
const spellings: List<List<Text>> = [
  ["order", "ORDER", "ｏｒｄｅｒ"],
  ["closed file", "Closed  File", "closed　file"],
  ["インボイス", "ｲﾝﾎﾞｲｽ"],
  ["annex 3", "Annex ３", "ANNEX\t3"],
  ["40ft list", "４０FT list"],
  ["x", "X"],
  ["B/L (original)", "ｂ\u{ff0f}ｌ　（original）"],
  ["form 1", "Form １"],
  ["form 11", "FORM 11"],
  ["船荷証券"],
  ["start"],
  ["nothing to declare", "Nothing to declare"],
  ["x2", "X２"],
]

// A document's name, in lower case.
pub fn document_name(document: Size) -> Text {
  if spellings.get(document) is some(row) { row[0].lower_ascii() } else { "paper {document}" }
}

pub fn step_name(step: Size) -> Text { "step {step}" }

pub fn end_name(end: Size) -> Text { "way {end}" }

// The steps and endings keep their order, but the documents may be met in any. The endings are
// named if there are several.
pub fn typed(net: Net, seed: u64) -> Text {
  var typist = Typist { rng: random.new(seed) }
  typist.workflow(net)
}

type Typist { rng: Rng }

fn Typist.one_of(edit self, choices: [Str]) -> Text { choices[@rng.below(choices.size)] }

fn Typist.spaced(edit self, signs: [Str]) -> Text {
  gaps = ["", " ", "  ", "\u{3000}", "\t"]
  "{@one_of(gaps)}{@one_of(signs)}{@one_of(gaps)}"
}

fn Typist.workflow(edit self, net: Net) -> Text {
  var lines = List<Text>()
  for index, step in net.steps {
    sides = "{@side(step.needs)}{@spaced(["->", "→", "－＞"])}{@side(step.gives)}"
    lines.push("{step_name(index)}{@spaced([":", "："])}{sides}")
  }

  var at = 0
  for index, end in net.ends {
    name = if net.ends.size > 1 { "{@spaced([" ", "\u{3000}"])}{end_name(index)}" } else { "" }
    label = "{@spaced(["end", "END", "終了"])}{name}"
    at += @rng.below(lines.size + 1 - at)
    lines.insert(at, "{label}{@spaced([":", "："])}{@side(end)}")
    at += 1
  }

  others: List<Text> = [
    "{@spaced(["start", "Start", "開始"])}{@spaced([":", "："])}{@side(net.start)}",
    "{@spaced(["#", "＃"])}cancel: order -> 3xBL",
    @spaced([""]),
  ]

  for line in others { lines.insert(@rng.below(lines.size + 1), line) }
  pasted = lines.map(line => @pasted(line))
  @one_of(["", "\u{feff}"]) + pasted.join(@one_of(["\n", "\r\n"])) + @one_of(["", "\n"])
}

// Text from a web page or a mail can have characters that don't show, at any place.
fn Typist.pasted(edit self, line: Str) -> Text {
  unseen = ["\u{ad}", "\u{200b}", "\u{200d}", "\u{2060}", "\u{fe0f}", "\u{feff}", "\u{e0100}"]
  var text = ""
  for c in line.chars {
    if @rng.below(20) == 0 { text.add(@one_of(unseen)) }
    text.push_char(c)
  }

  text
}

// A pile is sometimes typed as several, as in "2 x invoice + invoice".
fn Typist.side(edit self, documents: Bag) -> Text {
  if documents.is_empty() { return @one_of(["nothing", "Nothing", "なし"]) }
  var terms = List<Text>()
  for pile in documents.piles {
    part = if @rng.below(3) == 0 { @rng.below(pile.count) } else { 0 }
    if part > 0 { terms.push(@term(pile.document, part)) }
    terms.push(@term(pile.document, pile.count - part))
  }

  @rng.shuffle(edit terms)
  terms.join(@spaced(["+", "＋"]))
}

fn Typist.term(edit self, document: Size, count: Int) -> Text {
  name = if spellings.get(document) is some(row) {
    row[@rng.below(row.size)]
  } else {
    document_name(document)
  }

  if count == 1 and @rng.below(3) > 0 { return name }
  var number = "{count}"
  if @rng.below(3) == 0 {
    for digit, wide in "０１２３４５６７８９".char_list() {
      number = number.replace("{digit}", "{wide}")
    }
  }

  sign = @one_of([" x ", " X ", "　ｘ　", "×", " × "])
  if @rng.below(2) == 0 { "{number}{sign}{name}" } else { "{name}{sign}{number}" }
}
