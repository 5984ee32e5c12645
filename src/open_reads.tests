// The object "a" is owned by the first few nodes.
const five_nodes = Layout { node_count: 5, owner_count: 3 }
const waxing = Record { reference: "T2", object: "a", treatment: "Waxed" }
const dusting = Record { reference: "T10", object: "a", treatment: "Dusted" }

fn numbered(number: Int) -> Read { Read { number, object: "a" } }

fn started(numbers: [Int]) -> Reads {
  var reads = Reads.new()
  for number in numbers { reads.start(numbered(number), []) }
  reads
}

test "it takes more than half of the owners to end a poll, and later answers are ignored" {
  (owner_count, majority) = each((1, 1), (2, 2), (3, 2), (4, 3), (5, 3))
  var reads = started([1])
  for owner in 0..owner_count {
    poll = reads.note_answer(numbered(1), owner, [], Layout { node_count: 5, owner_count })
    expect (poll is not none) == (owner + 1 == majority)
    expect reads.is_empty() == (owner + 1 >= majority)
  }
}

test "only an owner's first answer to this very read counts" {
  var reads = started([2])
  expect reads.note_answer(numbered(2), 0, [dusting], five_nodes) is none
  for (number, from) in [(2, 0), (2, 3), (1, 1)] {
    expect reads.note_answer(numbered(number), from, [waxing], five_nodes) is none
  }

  expect reads.note_answer(numbered(2), 2, [], five_nodes)
    == Poll { brought: [], answers: Map.of_pairs([(0, Set.of([dusting])), (2, Set())]) }
}

test "the silent owners are listed by read number, and then in the order of place" {
  var reads = started([1, 2, 3])
  for (number, from) in [(1, 0), (1, 1), (3, 1)] {
    _ = reads.note_answer(numbered(number), from, [], five_nodes)
  }

  expect reads.unanswered(five_nodes).map(((read, owner)) => (read.number, owner))
    == [(2, 0), (2, 1), (2, 2), (3, 0), (3, 2)]
}

expect merged(Map.of_pairs([(0, Set.of([dusting])), (1, Set.of([dusting, waxing]))]), [])
  == [waxing, dusting]

expect merged(Map.of_pairs([(0, Set.of([dusting]))]), [waxing, dusting]) == [waxing, dusting]

test "a draft waits for all of its repairs, and those that end together go by number" {
  var reads = started([4])
  histories = [1, 2, 3].map(number => History {
    read: numbered(number),
    records: [waxing, dusting],
    answers: Map(),
  })

  reads.await_repairs(histories[2], [waxing])
  reads.await_repairs(histories[1], [waxing, dusting])
  reads.await_repairs(histories[0], [waxing])
  expect reads.open() == [1, 2, 3, 4].map(numbered)
  expect reads.note_confirmed(waxing) == [histories[0], histories[2]]
  expect reads.note_confirmed(waxing).is_empty() and reads.open() == [2, 4].map(numbered)
  expect reads.note_confirmed(dusting) == [histories[1]]
}
