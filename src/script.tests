import ./cluster { Cluster }
import ./looks { is_listed_as_unseen }
import ./report { rows_of, status_table }

const five_nodes = Layout { node_count: 5, owner_count: 3 }
const cleaning = Record { reference: "T1", object: "vase", treatment: "Cleaned the glaze" }

test "each kind of step is read" {
  source = """
    # A comment, and then a blank line.

    write 4 T1 vase Cleaned the glaze
    read 3 vase
    crash 0
    restart 0
    cut 1 2
    mend 2 1
    weather 100 0 65535
    wait 4294967295
    recover
    status
    disks
    """
  expected: List<Step> = [
    :write(4, cleaning),
    :read(3, "vase"),
    :upset(:crash(0)),
    :upset(:restart(0)),
    :upset(:cut(1, 2)),
    :upset(:mend(2, 1)),
    :upset(:weather(Weather { loss: 100, repeat: 0, max_delay: 65535 })),
    :wait(4294967295),
    :recover,
    :status,
    :disks,
  ]
  expect parse(source, five_nodes) == expected
}

test "a treatment may be written again, and spacing doesn't make it a different one" {
  source = "write 4 T1 vase Cleaned the glaze\r\n  write\t0 T1 vase Cleaned  the glaze \r\n"
  expect parse(source, five_nodes) == [Step.write(4, cleaning), :write(0, cleaning)]
}

test "a space that was pasted from a document is a space like any other" {
  space = each("\u{a0}", "\u{202f}", "\u{3000}")
  line = "write 4 T1 vase Cleaned the glaze"
  pasted = each(
    "write 4 T1 vase{space}Cleaned the glaze",
    "write 4 T1{space} vase Cleaned the glaze",
    "write 4 T1 vase Cleaned{space}the glaze{space}",
    "{space}\n{space}# A comment.\n{line}",
  )
  expect parse("{pasted}\n{line}", five_nodes) == [Step.write(4, cleaning), :write(4, cleaning)]
  expect parse("write 4 T1 vase {space}", five_nodes) fails BadLine {
    number: 1,
    problem: :bad_write,
  }
}

test "a bad line is refused with its number" {
  (line, problem) = each(
    ("explode 1", Problem.unknown_step),
    ("crash 5", Problem.no_such_node),
    ("crash -1", Problem.no_such_node),
    ("restart", Problem.no_such_node),
    ("cut 1 1", Problem.same_node),
    ("write 0", Problem.bad_write),
    ("write 0 T2", Problem.bad_write),
    ("write 0 T2 vase", Problem.bad_write),
    ("write 0 \u{200b} T2 vase Waxed", Problem.blank_reference),
    ("write 0 T2 \u{200b} vase Waxed", Problem.blank_object),
    ("write 0 T2 vase \u{200b}\u{a0}\u{feff}", Problem.blank_treatment),
    ("read 0 \u{200b} vase", Problem.blank_object),
    ("write 0 T1 vase Waxed the glaze", Problem.reference_taken),
    ("write 0 T1 bowl Cleaned the glaze", Problem.reference_taken),
    ("read 5 vase", Problem.no_such_node),
    ("read vase", Problem.no_such_node),
    ("read 0", Problem.bad_read),
    ("read 0 blue vase", Problem.extra_words),
    ("weather 101 0 1", Problem.bad_weather),
    ("weather 0 0 0", Problem.bad_weather),
    ("weather 0 0 65536", Problem.bad_weather),
    ("wait -1", Problem.bad_ticks),
    ("wait 4294967296", Problem.bad_ticks),
    ("status now", Problem.extra_words),
  )
  source = "write 4 T1 vase Cleaned the glaze\n\n{line}"
  expect parse(source, five_nodes) fails BadLine { number: 3, problem }
}

expect parse([0xff], five_nodes) fails BadLine { number: 1, problem: :not_utf8 }
expect parse("\u{feff}status", five_nodes) == [Step.status]

expect parse("# A comment.\rwrite 4 T1 vase Cleaned the glaze\rstatus\r", five_nodes)
  == [Step.write(4, cleaning), :status]

type Pick = Int where 0 <= it <= 2

test "a script is refused at its first clash, and only if it has one" (
  writes: List<(Pick, Pick, Pick, Bool)>,
) {
  var source = "", expected = List<Step>(), earlier = List<Record>()
  for at, (node, number, vase, is_waxed) in writes {
    treatment = if is_waxed { "Waxed" } else { "Dusted" }
    record = Record { reference: "T{number}", object: "vase-{vase}", treatment }
    source.add("write {node} T{number} vase-{vase} {treatment}\n")
    if earlier.any(other => other.reference == record.reference and other != record) {
      expect parse(source, five_nodes) fails BadLine { number: at + 1, problem: :reference_taken }
      return
    }

    earlier.push(record)
    expected.push(:write(node, record))
    expect parse(source, five_nodes) == expected
  }
}

test "each line is one step with its own number, however the lines end" (
  lines: List<(Pick, Pick)>,
) {
  var source = "", expected = List<Step>()
  for (kind, ending) in lines {
    source.add(["write 4 T1 vase Cleaned the glaze", "# A comment.", " "][kind])
    source.add(["\n", "\r\n", "\r"][ending])
    if kind == 0 { expected.push(:write(4, cleaning)) }
  }

  expect parse(source, five_nodes) == expected
  expect parse("{source}explode", five_nodes) fails BadLine {
    number: lines.size + 1,
    problem: :unknown_step,
  }
}

// What a reference can end in, and what a reader can make out of that.
table Ending      | typed: Str        | legible: Str {
  bare            | ""                | ""
  letter          | "e"               | "e"
  capital         | "E"               | "E"
  accented        | "\u{e9}"          | "\u{e9}"
  letter_and_mark | "e\u{301}"        | "\u{e9}"
  with_joiner     | "e\u{34f}\u{301}" | "\u{e9}"
  direction_mark  | "\u{200e}"        | ""
  zero_width      | "\u{200b}"        | ""
  control         | "\u{1}"           | ""
  replacement     | "\u{fffd}"        | ""
}

test "two references get a row each if a reader can tell them apart, and are otherwise refused" {
  first = each(Ending.all)
  second = each(Ending.all)
  source = "write 4 T{first.typed} a Waxed\nwrite 4 T{second.typed} a Waxed"
  if first != second and first.legible == second.legible {
    expect parse(source, five_nodes) fails BadLine { number: 2, .. }
    return
  }

  var cluster = Cluster.new(five_nodes, 1)
  for step in parse(source, five_nodes) {
    if step is :write(coordinator, record) { cluster.write(coordinator, record) }
  }

  rows = rows_of(status_table(cluster))
  expect rows.size == if first == second { 1 } else { 2 }
  expect Set.of(rows).size == rows.size
}

// The first three look the same.
const spellings: List<Text> = ["\u{e9}tui", "e\u{301}tui", "\u{e9}tui\u{200b}", "etui"]

type Spelling = Int where 0 <= it <= 3

test "a script is refused once an object that's read only looks like one that's written" (
  lines: List<(Bool, Spelling)>,
) {
  var source = ""
  for at, (is_read, spelling) in lines {
    object = spellings[spelling]
    source.add(if is_read { "read 0 {object}\n" } else { "write 0 T{at} {object} Waxed\n" })
    if lines[..at].any(((was_read, other)) => {
      was_read != is_read and other != spelling and max(other, spelling) < 3
    }) {
      expect parse("{source}explode", five_nodes) fails BadLine {
        number: at + 1,
        problem: :lookalike_object,
      }

      return
    }

    expect parse(source, five_nodes).size == at + 1
  }
}

test "a write's reference is judged before its object" {
  (reference, problem) = each(
    ("T1\u{200b}", Problem.lookalike),
    ("T1", Problem.reference_taken),
    ("T2", Problem.lookalike_object),
  )
  source = "write 4 T1 vase Waxed\nread 4 vase\nwrite 4 {reference} vase\u{200b} Waxed"
  expect parse(source, five_nodes) fails BadLine { number: 3, problem }
}

// Every Unicode space but LF and CR. Some editors break a line at the first five.
const spaces = "\u{b}\u{c}\u{85}\u{2028}\u{2029}\t \u{a0}\u{1680}\u{2000}\u{2001}\u{2002}\u{2003}\u{2004}\u{2005}\u{2006}\u{2007}\u{2008}\u{2009}\u{200a}\u{202f}\u{205f}\u{3000}".char_list()
const break_count = 5

type Space = Int where 0 <= it <= 22

// Returns the first bad line's number if the script is refused, and its steps if it isn't.
fn outcome_of(source: Str) -> (Int?, List<Step>) {
  steps = parse(source, five_nodes) catch bad { return (bad.number, []) }
  (none, steps)
}

test "a script is accepted only if it has the same steps in every editor" (
  lines: List<(Pick, List<(Size, Space)>, Pick)>,
) {
  var source = "", expected = List<Step>()
  for at, (kind, pasted, ending) in lines {
    words = ["write 4 T1 vase Cleaned the glaze", "# status", "status"][kind].words().list()

    // There's a gap before each word, and one after the last.
    var gaps: List<Text> = List.filled(words.size + 1, " "), is_broken = false
    for (place, space) in pasted {
      gap = place % gaps.size
      gaps[gap].push_char(spaces[space])
      if space < break_count and 0 < gap < words.size { is_broken = true }
    }

    for gap, word in words { source.add("{gaps[gap]}{word}") }
    source.add("{gaps[words.size]}{["\n", "\r\n", "\r"][ending]}")
    if is_broken {
      expect outcome_of("{source}explode") == (at + 1, [])
      return
    }

    if kind != 1 {
      expected.push(if kind == 0 { :write(4, cleaning) } else { :status })
    }

    expect parse(source, five_nodes) == expected
    for space in spaces[..break_count] {
      expect parse(source.replace("{space}", "\n"), five_nodes) == expected
    }
  }
}

test "each space is a space at the ends of a line, and inside one unless it may be a break" {
  space = each(0..spaces.size)
  line = each("write 4 T1 vase Cleaned the glaze", "read 4 vase", "cut 1 2", "# status")
  steps = parse(line, five_nodes)
  expect parse("{spaces[space]} {line} {spaces[space]}", five_nodes) == steps
  for gap, byte in line.bytes {
    if byte != ' ' { continue }
    outcome = outcome_of("{spaces[space]}\n{line[..gap]}{spaces[space]}{line[gap + 1..]}")
    expect outcome == if space < break_count { (2, []) } else { (none, steps) }
  }
}

// Only the last two can be seen.
const marks = "\u{200b}\u{feff}\u{ad}\u{1b}\u{202e}\u{fffd}\u{e0001}x\u{e000}".char_list()

type Mark = Int where 0 <= it < marks.size
type Word = List<Mark> where 1 <= it.size <= 3
type Treatment = List<Word> where 1 <= it.size <= 3

fn spelled(word: Word) -> Text { word.map(mark => "{marks[mark]}").join("") }

fn can_be_seen(word: Word) -> Bool { word.any(mark => mark >= marks.size - 2) }

test "a write or a read is taken as it's typed, if each part has something to see" (
  reference: Word,
  object: Word,
  treatment: Treatment,
) {
  record = Record {
    reference: spelled(reference),
    object: spelled(object),
    treatment: treatment.map(spelled).join(" "),
  }

  is_legible = can_be_seen(reference) and can_be_seen(object) and treatment.any(can_be_seen)
  expect outcome_of("\nwrite 4 {record.reference} {record.object} {record.treatment}")
    == if is_legible { (none, [:write(4, record)]) } else { (2, []) }
  expect outcome_of("\nread 4 {record.object}")
    == if can_be_seen(object) { (none, [:read(4, record.object)]) } else { (2, []) }
}

test "no unseen character tells names apart or makes one, and the seen ones next to them do" {
  for code in 0..=0x10ffff {
    c = Char.of(u32(code)) else continue
    if c.is_space() or not [code - 1, code, code + 1].any(is_listed_as_unseen) { continue }
    for source in [
      "write 4 T1 vase Waxed\nwrite 3 T{c}1 vase Waxed",
      "write 4 T1 vase{c} Waxed\nread 4 vase",
      "read 4 {c}vase\nwrite 4 T1 vase Waxed",
      "write 4 T1{c} {c}vase {c} Waxed\nwrite 4 T2 vase {c}",
    ] {
      expect outcome_of(source).0 == if is_listed_as_unseen(code) { 2 } else { none }
    }
  }
}
