// Reads a script, which says what happens to the cluster, with one step on each line.
must only panic explicitly

import unicode
import ./cluster { Upset }
import ./layout { Layout, NodeId }
import ./looks { looks_blank }
import ./message { Record, clash }
import ./names { Names }
import ./network { Delay, Percent, Weather }

const byte_order_mark = "\u{feff}"  // Some editors start every file with one.

pub type Step =
  | write(coordinator: NodeId, Record)
  | read(reader: NodeId, object: Text)
  | upset(Upset)
  | wait(ticks: u32)
  | recover
  | status
  | disks

pub table Problem  | message: LogLine {
  not_utf8         | "the line isn't UTF-8"
  doubtful_break   | "some editors would break this line, at a U+000B, U+000C, U+0085, U+2028 or U+2029"
  unknown_step     | "expected write, crash, restart, cut, mend, weather, wait, recover, status, disks or read"
  no_such_node     | "expected a node's number, from 0 to one less than --nodes"
  same_node        | "a link needs two different nodes"
  bad_write        | "expected write NODE REFERENCE OBJECT TREATMENT"
  bad_read         | "expected read NODE OBJECT"
  blank_reference  | "the reference has only invisible characters"
  blank_object     | "the object has only invisible characters"
  blank_treatment  | "the treatment has only invisible characters"
  reference_taken  | "an earlier line uses this reference for a different treatment"
  lookalike        | "this reference looks like an earlier one, but its characters differ"
  lookalike_object | "an object that's read and one that's written look the same, but their characters differ"
  bad_weather      | "expected a loss and a repeat rate from 0 to 100, and a delay from 1 to 65535"
  bad_ticks        | "expected a number of ticks, from 0 to 4294967295"
  extra_words      | "there are too many words for this step"
}

pub data BadLine { number: Int, problem: Problem }

pub spec fn has_no_clash(steps: [Step]) -> Bool {
  every step in steps {
    every other in steps {
      not (step is :write(_, a) and other is :write(_, b) and clash(a, b))
    }
  }
}

spec fn has_nothing_blank(step: Step) -> Bool {
  match step {
    :write(_, record) => {
      not (looks_blank(record.reference)
        or looks_blank(record.object)
        or looks_blank(record.treatment))
    }
    :read(_, object) => not looks_blank(object)
    :upset(_) | :wait(_) | :recover | :status | :disks => true
  }
}

pub fn parse(source: [u8], layout: Layout) -> List<Step> {
  claim if succeeds { has_no_clash(result) }
  claim if succeeds {
    every step in result { has_nothing_blank(step) }
  }

  text = with_plain_line_endings(source.strip_prefix(byte_order_mark) else source)
  may_hide_steps = has_doubtful_break(text)  // One search spares most scripts one for each line.
  var steps = List<Step>(), names = Names.new(), number = 0
  for bytes in text.split('\n') {
    invariant every step in steps {
      if step is :write(_, record) { names.has_record(record) }
    }

    number += 1
    {
      if parse_line(bytes, layout, may_hide_steps) is some(step) {
        names.admit(step)
        steps.push(step)
      }
    } catch problem {
      fail BadLine { number, problem }
    }
  }

  steps
}

fn with_plain_line_endings(text: [u8]) -> List<u8> {
  text.replace("\r\n", "\n").replace("\r", "\n")
}

// Returns none for a blank line or a comment.
fn parse_line(bytes: [u8], layout: Layout, may_hide_steps: Bool) -> Step? {
  line = unicode.trim(bytes.utf8() else fail Problem.not_utf8)
  if may_hide_steps and has_doubtful_break(line) { fail Problem.doubtful_break }
  if line.is_empty() or line.starts_with("#") { return none }
  parse_step(line, layout)
}

// Editors disagree on whether these spaces end a line, so inside a line they could hide a step.
fn has_doubtful_break(text: [u8]) -> Bool {
  ["\u{b}", "\u{c}", "\u{85}", "\u{2028}", "\u{2029}"].any(space => text.contains(space))
}

fn parse_step(line: Str, layout: Layout) -> Step {
  var words = Words { left: unicode.words(line), node_count: layout.node_count }
  words.left.reverse()
  step: Step = match words.left.pop() else "" {
    "write" => :write(words.node(), words.record())
    "read" => :read(words.node(), words.object_to_read())
    "crash" => :upset(:crash(words.node()))
    "restart" => :upset(:restart(words.node()))
    "cut" => {
      (a, b) = words.link()
      :upset(:cut(a, b))
    }
    "mend" => {
      (a, b) = words.link()
      :upset(:mend(a, b))
    }
    "weather" => :upset(:weather(words.weather() else fail Problem.bad_weather))
    "wait" => :wait(words.ticks() else fail Problem.bad_ticks)
    "recover" => :recover
    "status" => :status
    "disks" => :disks
    else => fail Problem.unknown_step
  }

  if not words.left.is_empty() { fail Problem.extra_words }
  step
}

// The words of a line that haven't been read yet, with the next one last.
type Words { left: List<Str>, node_count: Size }

fn Words.number(edit self) -> Int? { (try @left.pop()).to_int() }

fn Words.ticks(edit self) -> u32? { u32.of(try @number()) }

fn Words.node(edit self) -> NodeId {
  if @number() is some(id) and 0 <= id < @node_count { id } else { fail Problem.no_such_node }
}

fn Words.link(edit self) -> (NodeId, NodeId) {
  a = @node()
  b = @node()
  if a == b { fail Problem.same_node }
  (a, b)
}

fn Words.weather(edit self) -> Weather? {
  loss = try Percent.of(try @number())
  repeat = try Percent.of(try @number())
  Weather { loss, repeat, max_delay: try Delay.of(try @number()) }
}

// The treatment is the rest of the line, with one space between its words.
fn Words.record(edit self) -> Record {
  reference = @left.pop() else fail Problem.bad_write
  object = @left.pop() else fail Problem.bad_write
  if @left.is_empty() { fail Problem.bad_write }
  @left.reverse()
  treatment = @left.join(" ")
  @left.clear()
  if looks_blank(reference) { fail Problem.blank_reference }
  if looks_blank(object) { fail Problem.blank_object }
  if looks_blank(treatment) { fail Problem.blank_treatment }
  Record { reference, object, treatment }
}

fn Words.object_to_read(edit self) -> Text {
  object = @left.pop() else fail Problem.bad_read
  if looks_blank(object) { fail Problem.blank_object }
  object
}
