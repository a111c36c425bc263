// Whatever the plans, a patch rebuilds the new one. What patches cost is in costs.tests and
// ties.tests, and what happens to bad ones is in tampering.tests.
import ./samples { Few, Sketch, Start, monday }

test "any plan can be turned into any other" (before: Sketch, after: Sketch) {
  (old_text, new_text) = (before.text(), after.text())
  bytes = diff(old_text, new_text)
  expect patch.decode(bytes) == compare(old_text, new_text)
  expect apply(old_text, bytes) == new_text.bytes
}

test "the starts can change in any way at all" (before: Sketch, starts: List<Start>) {
  var after = copy before
  for at, edit line in after.lines { line.start = starts.get(at) else line.start }
  (old_text, new_text) = (before.text(), after.text())
  expect apply(old_text, diff(old_text, new_text)) == new_text.bytes
}

test "a plan that hasn't changed needs nothing, however tangled its links" (sketch: Sketch) {
  changes = compare(sketch.text(), sketch.text())
  has_windows = ["opens:", "during:"].any(word => sketch.text().contains(word))
  format: Format = if sketch.text().contains("/") {
    if has_windows { :sixth } else { :fourth }
  } else {
    if has_windows { :third } else { :first }
  }

  expect changes.edits == Edits {} and changes.surprises == Surprises { format }
  expect changes.encode().size == 11
}

test "windows at the ends of time, that never agree, still give the new plan" {
  far = plan.max_time
  (early, late, length) = (each(-far, far), each(-far, 0, far), each(0, far))
  windows =
    "a {early} {length} opens:a every:{each(1, far - 1)}\nb 1 {length} opens:b every:{far}\n"
  links = "{length} after:x+{far} during:a during:b"
  old_text = "{windows}x -{far} 0\nt 1 {links}\n"
  new_text = "{windows}x {far} {far}\nt {late} {links}\nadded -{far} {links}\n"
  expect apply(old_text, diff(old_text, new_text)) == new_text.bytes
  expect apply(new_text, diff(new_text, old_text)) == old_text.bytes
}

// Names and gaps that a wording might not keep when it's read again on its own.
const odd_names: List<Text> = ["a", "0", "-5", "after:a", "\u{feff}a", "é\u{0}"]
const odd_gaps: List<Text> = [" ", "\t", "  ", "\r", " \t ", " "]
const odd_endings: List<Text> = ["\n", "\r\n", "#\n", " \n\n ", "\n\t# a 0 1\n", "\r\r\n"]

data OddLine { name: Few, gap: Few, start: i8, leader: Few, member: Few, ending: Few }

// The first line is a comment or a byte-order mark, so that a name can begin with one.
fn odd_text(has_mark: Bool, list: [OddLine]) -> Text {
  var text = if has_mark { "\u{feff}" } else { "#\n" }
  for at, line in list {
    if list[..at].any(other => other.name == line.name) { continue }
    links = ["after:{odd_names[line.leader]}", "crew:{odd_names[line.member]}"]
    words = [odd_names[line.name], "{line.start}", "0", links[0], links[1]]
    text.add(words.join(odd_gaps[line.gap]) + odd_endings[line.ending])
  }

  text
}

test "odd names and spacing are rebuilt byte for byte" (
  marks: (Bool, Bool),
  before: List<OddLine>,
  after: List<OddLine>,
) {
  (old_text, new_text) = (odd_text(marks.0, before), odd_text(marks.1, after))
  expect apply(old_text, diff(old_text, new_text)) == new_text.bytes
}

test "a mistake is traced to its plan" {
  expect diff("a 0", monday) fails :old_plan(BadLine { number: 1, mistake: :bad_duration })
  expect diff(monday, "\na") fails :new_plan(BadLine { number: 2, mistake: :bad_start })
}
