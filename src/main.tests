// These tests run the real main on a simulated machine, and try its commands and options. Those in
// end_to_end/ use the same helpers to play scripts.
import server/scenarios { CommandResult, run_command, write_file }

pub fn with_tool(scene: fn()) { scenarios.run(main, autostart: false, scene) }

// Plays a script from standard input, and expects this output and no other.
pub fn expect_story(input: Str, stdout: Str, options: Str = "") {
  with_tool(() => {
    expect run_command("run - {options}", input: input) == CommandResult { stdout }
  })
}

// Expects a script to be refused with this complaint, and none of it to be played.
pub fn expect_refusal(input: Str, complaint: Str) {
  stderr = "handoff: {complaint}\n"
  with_tool(() => {
    expect run_command("run -", input: input) == CommandResult { exit_code: 1, stderr }
  })
}

test "place names an object's owners and fallbacks" with scenarios {
  with_tool(() => {
    expect run_command("place a")
      == CommandResult { stdout: "owners: [0, 1, 2]\nfallbacks: [3, 4]\n" }
    expect run_command("place a --nodes 2 --owners 2")
      == CommandResult { stdout: "owners: [0, 1]\nfallbacks: []\n" }
  })
}

test "an impossible cluster is refused" with scenarios {
  with_tool(() => {
    refused = run_command("place a --nodes 2")
    expect refused.exit_code == 2 and refused.stderr.contains("--owners can't be more than --nodes")
    expect run_command("place a --owners 0").exit_code == 2
  })
}

test "a cluster with more nodes than can be numbered is refused" with scenarios {
  with_tool(() => {
    refused = run_command("run - --nodes {Int.max_value()}", input: "crash {Int.max_value() - 1}")
    expect refused.exit_code == 2 and refused.stderr.contains("--nodes")
  })
}

const outage: [u8] = embed "../examples/outage.txt"
const outage_output: [u8] = embed "../examples/outage.out"

test "the example of an outage plays from a file" with scenarios {
  with_tool(() => {
    write_file("outage.txt", outage)
    expect run_command("run outage.txt") == CommandResult { stdout: outage_output.utf8_lossy() }
  })
}

test "a script that's missing is named" with scenarios {
  with_tool(() => {
    expect run_command("run x")
      == CommandResult { exit_code: 2, stderr: "handoff: \"x\": no such file or folder\n" }
  })
}

test "a storm ends with each treatment listed once, and confirmed" with scenarios {
  shape = each("1 --owners 1", "2 --owners 2", "4 --owners 3", "5 --owners 3", "9 --owners 4")
  with_tool(() => {
    played = run_command("storm 9 --nodes {shape}")
    rows = played.stdout.split_text("\nreference ").last()?.lines() else []
    treatments = rows.filter(row => row.starts_with("T")).map(row => row.words().list())
    expect played.exit_code == 0 and treatments.size == 9
    for at, words in treatments { expect words[0] == "T{at + 1}" and words[2] == "confirmed" }
  })
}

test "the seed alone decides a storm" with scenarios {
  with_tool(() => {
    first = run_command("storm 5 --seed 7")
    expect run_command("storm 5 --seed 7") == first and run_command("storm 5 --seed 8") != first
  })
}

test "a script's weather acts on its messages, as the seed decides" with scenarios {
  repeats = "weather 0 100 1\nwrite 4 T1 a Waxed\nwait 2\n"
  delays = "weather 0 0 1000\nwrite 4 T1 a Waxed\nrecover\n"
  with_tool(() => {
    expect run_command("run -", input: repeats).stdout.ends_with("9 sent, 9 repeated, 0 lost\n")
    first = run_command("run - --seed 7", input: delays)
    expect run_command("run - --seed 7", input: delays) == first
    expect run_command("run - --seed 8", input: delays) != first
  })
}
