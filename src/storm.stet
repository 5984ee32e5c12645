// Makes up a script in which conservators keep working while nodes and links fail at random.
import random
import ./layout { Layout, NodeId }
import ./message { Record }
import ./network { Weather }
import ./script { Step, has_no_clash }

const objects: List<Text> = ["amphora", "tapestry", "portrait", "astrolabe", "codex", "mask"]

const treatments: List<Text> = [
  "Cleaned the surface",
  "Consolidated flaking areas",
  "Removed an old repair",
  "Treated for pests",
  "Fitted a new mount",
]

type Storm {
  rng: random.Rng,
  up: List<NodeId>,
  down: List<NodeId> = [],
  cut: (NodeId, NodeId)? = none,
  steps: List<Step> = [],
}

pub fn steps(layout: Layout, seed: Int, record_count: Int) -> List<Step> {
  claim has_no_clash(result)

  // The network draws from the same seed, so this takes a stream of its own.
  var storm = Storm { rng: random.stream(seed, 1), up: List.filled_by(layout.node_count, id => id) }
  storm.steps.push(:upset(:weather(Weather { loss: 20, repeat: 20, max_delay: 8 })))
  for index in 0..record_count {
    invariant has_no_clash(storm.steps) and is_numbered_up_to(storm.steps, index)

    storm.upset_something()
    storm.write(numbered_reference(index + 1, "{record_count}".size))
  }

  storm.steps + [Step.status, :recover, :status]
}

// Pads the number, so that references sort in the order in which they were written.
fn numbered_reference(number: Int, width: Int) -> Text {
  claim number_in(result) == number

  // The number can be read back, so different numbers give different references.
  proof int_reads_back(number, width)
  "T{number.zero_pad(width)}"
}

spec fn number_in(reference: [u8]) -> Int { parsed_int(reference[min(1, reference.size)..]) else 0 }

spec fn is_numbered_up_to(steps: [Step], last: Int) -> Bool {
  every step in steps {
    if step is :write(_, record) { number_in(record.reference) <= last }
  }
}

fn Storm.upset_something(edit self) {
  claim every step in @steps { (old @steps).has(step) or step is :upset(_) }

  match @rng.below(3) {
    // One node always stays up, so that a conservator has somewhere to write.
    0 if @up.size > 1 => @steps.push(:upset(:crash(move_one(edit @rng, edit @up, edit @down))))
    1 if @down.size > 0 => @steps.push(:upset(:restart(move_one(edit @rng, edit @down, edit @up))))
    else => if @cut.take() is some((a, b)) {
      @steps.push(:upset(:mend(a, b)))
    } else if @rng.sample(@up, min(2, @up.size)) is [a, b] {
      @steps.push(:upset(:cut(a, b)))
      @cut = (a, b)
    }
  }
}

// Now and then an impatient conservator writes the same record again, at any node.
fn Storm.write(edit self, reference: Str) {
  proved require has_no_clash(@steps), is_numbered_up_to(@steps, number_in(reference) - 1)
  claim has_no_clash(@steps) and is_numbered_up_to(@steps, number_in(reference))

  object = "{objects[@rng.below(objects.size)]}-{@rng.between(1, 99)}"
  record = Record { reference, object, treatment: treatments[@rng.below(treatments.size)] }
  for _ in 0..if @rng.chance(0.2) { 2 } else { 1 } {
    invariant every step in @steps {
      if step is :write(_, written) {
        written == record or number_in(written.reference) < number_in(reference)
      }
    }

    @steps.push(:write(@up[@rng.below(@up.size)], record))
    @steps.push(:wait(u32(@rng.between(5, 40))))
  }
}

fn move_one(edit rng: random.Rng, edit from: List<NodeId>, edit to: List<NodeId>) -> NodeId {
  id = from.swap_remove(rng.below(from.size))
  to.push(id)
  id
}
