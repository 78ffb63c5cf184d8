// Reads a workflow as a clerk writes it. README.md describes the format.
import unicode
import ./bag { Bag, Count, Document }
import ./net { Net, Step }

// A net, with the names of its documents, steps and endings. A plain "end:" has none.
pub data Workflow { net: Net, documents: List<Text>, step_names: List<Text>, end_names: List<Text> }

pub table Mistake | message: Str {
  no_colon        | "expected \"start: ...\", \"end: ...\" or \"step name: needs -> gives\""
  no_arrow        | "a step needs one plain arrow, as in \"step name: needs -> gives\""
  numbered_step   | "remove the # for a step, or put a space after it for a comment"
  blank_name      | "a name is missing (write \"nothing\" for no documents)"
  reserved_sign   | "a name can't contain : , 、 | # * or an arrow (join documents with +)"
  unprintable     | "a name can't contain control characters"
  unclear_count   | "write a count as \"3 x invoice\", and a name with a number as \"40ft list\""
  bad_count       | "a count has to be from 1 to 9,223,372,036,854,775,807"
  misplaced_empty | "\"nothing\" can only be one whole side of a step"
  repeated        | "an earlier line has the same name before its colon"
  mixed_ends      | "a workflow has either one plain \"end:\" or named endings, but not both"
  same_end        | "an earlier ending has the same documents and counts"
  no_start        | "there's no \"start:\" line"
  no_end          | "there's no \"end:\" line"
}

pub data Invalid { line: Int?, mistake: Mistake }

const start_words: List<Text> = ["start", "開始"]
const end_words: List<Text> = ["end", "終了"]
const nothing_words: List<Text> = ["nothing", "なし"]
const line_breaks: List<Text> = ["\r", "\u{b}", "\u{c}", "\u{85}", "\u{2028}", "\u{2029}"]
const times_signs: List<Text> = ["×", "✕", "✖"]
const reserved_signs: List<Text> = [":", ",", "、", "|", "#", "*", "->"]

// What has been read so far. The maps lead from a name's key to the way that it was first spelled.
type Reader {
  documents: Map<Text, Text> = Map(),
  step_names: Map<Text, Text> = Map(),
  steps: List<Step> = [],
  start: Bag? = none,
  end_names: Map<Text, Text> = Map(),
  ends: List<Bag> = [],
}

pub fn parse(text: Str) -> Workflow {
  var reader = Reader {}
  for index, line in lines_of(text) {
    reader.add_line(normalized(line)) catch mistake { fail Invalid { line: index + 1, mistake } }
  }

  start = reader.start else fail Invalid { line: none, mistake: :no_start }
  if reader.ends.is_empty() { fail Invalid { line: none, mistake: :no_end } }
  Workflow {
    net: Net { start, ends: reader.ends, steps: reader.steps },
    documents: reader.documents.values(),
    step_names: reader.step_names.values(),
    end_names: reader.end_names.values(),
  }
}

// A line ends wherever an editor may show a break, or else a comment could swallow the next step.
fn lines_of(text: Str) -> List<Text> {
  var plain = text.replace("\r\n", "\n")
  for sign in line_breaks { plain = plain.replace(sign, "\n") }
  plain.lines().map(line => copy line)
}

// A Japanese keyboard gives full-width signs, digits and spaces, which NFKC makes plain. A number
// sign is kept from it, or it would run together with the digits beside it.
fn normalized(line: Str) -> Text {
  var seen = ""
  for c in line.chars {
    if is_unseen(c) { continue }
    if is_number_sign(c) { seen.push_char(c) } else { seen.add(unicode.nfkd("{c}")) }
  }

  var plain = unicode.nfc(seen).replace("→", "->")
  for sign in times_signs { plain = plain.replace(sign, " x ") }
  unicode.words(plain).join(" ")
}

// Such as a byte-order mark or a zero-width space. A mark that turns the text around does show.
fn is_unseen(c: Char) -> Bool {
  unicode.is_default_ignorable(c) and not c.is_unsafe_to_print()
}

// Such as ①, ² or ½.
fn is_number_sign(c: Char) -> Bool { unicode.category(c) is :other_number }

// A line such as "#2 lose: order -> slip" could be meant as a step or as a comment.
fn looks_like_numbered_step(line: Str) -> Bool {
  line.bytes is ['#', '0'..='9', ..] and line.has(':') and line.contains("->")
}

fn Reader.add_line(edit self, line: Str) {
  if looks_like_numbered_step(line) { fail Mistake.numbered_step }
  if line.is_empty() or line.starts_with("#") { return }
  (label, some(rest)) = line.cut(':') else fail Mistake.no_colon
  key = unicode.name_key(label)
  if rest.cut_text("->") is (needs, some(gives)) {
    if gives.contains("->") or ends_in_stroke(needs) or begins_with_stroke(gives) {
      fail Mistake.no_arrow
    }

    check_name(label.trim())
    if @step_names.put(key, label.trim()) is not none { fail Mistake.repeated }
    step = Step { needs: @read_side(needs), gives: @read_side(gives) }
    @steps.push(step)
  } else if start_words.has(key) {
    if @start is not none { fail Mistake.repeated }
    @start = @read_documents(rest)
  } else if end_words.has(key) {
    if not @end_names.is_empty() { fail Mistake.mixed_ends }
    if not @ends.is_empty() { fail Mistake.repeated }
    @add_end(rest)
  } else if label.trim().cut(' ') is (word, some(name)) and end_words.has(unicode.name_key(word)) {
    if @ends.size > @end_names.size { fail Mistake.mixed_ends }
    check_name(name)
    if @end_names.put(unicode.name_key(name), name) is not none { fail Mistake.repeated }
    @add_end(rest)
  } else {
    fail Mistake.no_arrow
  }
}

fn Reader.add_end(edit self, text: Str) {
  end = @read_documents(text)
  if @ends.has(end) { fail Mistake.same_end }
  @ends.push(end)
}

// The rest of an arrow such as "-->" or "<->" would pass for part of a name. After kana, a "ー" is
// a long vowel, as in "オーダー".
fn ends_in_stroke(needs: Str) -> Bool {
  (stem, vowel) = unicode.split_suffix_where(needs, c => c == 'ー')
  last = stem.char_list().last() else return not vowel.is_empty()
  if vowel.is_empty() { is_stroke(last) or last == '<' } else { not is_kana(last) }
}

fn begins_with_stroke(gives: Str) -> Bool {
  gives.char_list().first() is some(first) and (is_stroke(first) or first == '>')
}

fn is_stroke(c: Char) -> Bool {
  unicode.category(c) is :dash_punctuation or c is '=' | '~' | '−' | '─' | '━' | 'ー' | '←'..='⇿'
}

fn is_kana(c: Char) -> Bool { unicode.script(c) is :hiragana | :katakana }

fn Reader.read_side(edit self, text: Str) -> Bag {
  if nothing_words.has(unicode.name_key(text)) { Bag() } else { @read_documents(text) }
}

fn Reader.read_documents(edit self, text: Str) -> Bag {
  var documents = Bag()
  for term in text.split('+') {
    (count, name) = split_count(term.trim())
    check_name(name)
    key = unicode.name_key(name)
    if nothing_words.has(key) { fail Mistake.misplaced_empty }
    document: Document = @documents.position_or_insert(key, name)
    documents.add(document, count) catch _ { fail Mistake.bad_count }
  }

  documents
}

// Reads "3 x invoice", "invoice x 3" or "invoice". A near miss such as "3 invoice" is refused,
// since it would otherwise pass for one copy of some other document.
fn split_count(term: Str) -> (Count, Str) {
  (digits, name) = match term.words().list() {
    [first, "x" | "X", _, ..] if is_number(first) => (first, term[first.size + 3..])
    [_, .., "x" | "X", last] if is_number(last) => (last, term[..term.size - last.size - 3])
    else => ("1", term)
  }

  if looks_counted(name) or ends_in_counter(name) { fail Mistake.unclear_count }
  number = digits.to_int() else fail Mistake.bad_count
  (Count.of(number) else fail Mistake.bad_count, name)
}

fn looks_counted(name: Str) -> Bool {
  words = name.lower_ascii().words().map(word => copy word)
  if words.first() is some(first) and is_number(first.trim_suffix("x")) { return true }

  // With no other word, "x2" has nothing to count.
  if words.last()?.strip_prefix("x") is some(digits) and is_number(digits) { return words.size > 1 }
  if words is [.., "x", last] and is_number(last) { return true }
  chars = "  {name}  ".char_list()
  for at in 2..chars.size - 2 {
    if is_times_sign(chars[at - 2..=at + 2]) { return true }
  }

  false
}

// Whether the middle one of five characters is an x that goes with a number. It doesn't if there's
// a space between them and it's part of a word, as in "annex 3" or "form 3 xerox".
fn is_times_sign(chars: [Char]) -> Bool {
  [far_before, before, sign, after, far_after] = chars else panic("there are five characters")
  if sign is not 'x' | 'X' { return false }
  ends_word = before is 'a'..='z' or (before is 'A'..='Z' and sign == 'X')
  begins_word = after is 'a'..='z' | 'A'..='Z'
  is_numeral(before)
    or is_numeral(after)
    or (after == ' ' and is_numeral(far_after) and not ends_word)
    or (before == ' ' and is_numeral(far_before) and not begins_word)
}

// Japanese counts papers with 通 or 枚, as in "BL 3通" or "写真(二枚)".
fn ends_in_counter(name: Str) -> Bool {
  chars = name.trim_suffix(")").replace(" ", "").char_list()
  chars is [.., digit, '通' | '枚'] and is_digit(digit)
}

fn is_numeral(c: Char) -> Bool { is_digit(c) or is_number_sign(c) }

fn is_digit(c: Char) -> Bool { c.is_digit() or "〇一二三四五六七八九十".char_list().has(c) }

// Signs and fractions count, so that "-1 x invoice" is a bad count and not a name.
fn is_number(word: Str) -> Bool {
  word.bytes.any(b => b.is_digit()) and word.bytes.all(b => b.is_digit() or b is '-' | '.')
}

fn check_name(name: Str) {
  if name.is_empty() { fail Mistake.blank_name }
  if reserved_signs.any(sign => name.contains(sign)) { fail Mistake.reserved_sign }
  if name.chars.any(c => c.is_unsafe_to_print()) { fail Mistake.unprintable }
}
