// These tests run the real main on a simulated machine, and try its commands and options. Those in
// end_to_end/ use the same helpers to play scripts.
import server/scenarios { CommandResult, run_command, write_file }

pub fn with_tool(scene: fn()) { scenarios.run(main, autostart: false, scene) }

// Plays a script from standard input, and expects this output and no other.
pub fn expect_story(input: Str, stdout: Str, options: Str = "") {
  with_tool(() => {
    expect run_command("run - {options}", input: input) == CommandResult { stdout }
  })
}

// Expects a script to be refused with this complaint, and none of it to be played.
pub fn expect_refusal(input: Str, complaint: Str) {
  stderr = "handoff: {complaint}\n"
  with_tool(() => {
    expect run_command("run -", input: input) == CommandResult { exit_code: 1, stderr }
  })
}

test "place names an object's owners and fallbacks" with scenarios {
  with_tool(() => {
    expect run_command("place a")
      == CommandResult { stdout: "owners: [0, 1, 2]\nfallbacks: [3, 4]\n" }
    expect run_command("place a --nodes 2 --owners 2")
      == CommandResult { stdout: "owners: [0, 1]\nfallbacks: []\n" }
    expect run_command("place codex --nodes 7 --owners 4")
      == CommandResult { stdout: "owners: [1, 2, 3, 4]\nfallbacks: [5, 6, 0]\n" }
  })
}

test "an impossible cluster is refused" with scenarios {
  object = each("a", "amphora")
  with_tool(() => {
    refused = run_command("place {object} --nodes 2")
    expect refused.stdout.is_empty()
    expect refused.exit_code == 2 and refused.stderr.contains("--owners can't be more than --nodes")
    expect run_command("place a --owners 0").exit_code == 2
  })
}

test "a cluster with more nodes than can be numbered is refused" with scenarios {
  with_tool(() => {
    refused = run_command("run - --nodes {Int.max_value()}", input: "crash {Int.max_value() - 1}")
    expect refused.exit_code == 2 and refused.stderr.contains("--nodes")
  })
}

const readme: [u8] = embed "../README.md"

// Returns README.md's text from the first `start` up to the next `end`, without either.
fn readme_between(start: Str, end: Str) -> Text {
  after = readme.utf8_lossy().cut_text(start).1 else panic("README.md has lost its first run")
  after.cut_text(end).0
}

test "the first run in README.md prints what it shows" with scenarios {
  expect_story(
    readme_between("tmp/main run - <<'END'\n", "END\n"),
    readme_between("```text\n", "```"),
  )
}

const outage: [u8] = embed "../examples/outage.txt"
const outage_output: [u8] = embed "../examples/outage.out"

test "the example of an outage plays from a file" with scenarios {
  with_tool(() => {
    write_file("outage.txt", outage)
    expect run_command("run outage.txt") == CommandResult { stdout: outage_output.utf8_lossy() }
  })
}

test "a file with a byte-order mark and CR LF line endings is played" with scenarios {
  source = "\u{feff}# Monday\r\ncrash 1\r\nwrite 4 T1 amphora Removed soluble salts\r\nwait 45\r\n"
    + "crash 3\r\ncrash 3\r\nrestart 4\r\ndisks\r\nrecover\r\ndisks\r\n"
  stdout = """
        0  node 1 crashes
        0  node 4 reports T1 provisional (receipts from 0 of 3 owners)
        1  owner 0 stores T1
        1  owner 2 stores T1
        2  node 4 reports T1 confirmed (receipts from 2 of 3 owners)
       41  fallback 3 holds T1 for owner 1
       45  node 3 crashes
       45  node 3 is already down
       45  node 4 is already up

    node  state  owns  holds as a fallback
    0     up     T1    -
    1     down   -     -
    2     up     T1    -
    3     down   -     T1 for 1
    4     up     -     -

       45  all faults end
       61  owner 1 stores T1
       62  fallback 3 drops T1, which owner 1 has acknowledged
       63  every owner has its records, and no hints are left

    node  state  owns  holds as a fallback
    0     up     T1    -
    1     up     T1    -
    2     up     T1    -
    3     up     -     -
    4     up     -     -

       63  messages: 15 sent, 0 repeated, 2 lost

    """
  with_tool(() => {
    write_file("day.txt", source)
    expect run_command("run day.txt") == CommandResult { stdout }
  })
}

test "a script that's missing is named" with scenarios {
  with_tool(() => {
    expect run_command("run x")
      == CommandResult { exit_code: 2, stderr: "handoff: \"x\": no such file or folder\n" }
  })
}

test "a storm prints its story, with a table before and after the recovery" with scenarios {
  stdout = """
        0  the network loses 20%, repeats 20% and takes up to 8 ticks
        0  the link between nodes 2 and 3 is cut
        0  node 3 reports T1 provisional (receipts from 0 of 3 owners)
        1  owner 3 stores T1
        8  owner 4 stores T1
       14  node 3 reports T1 confirmed (receipts from 2 of 3 owners)
       22  the link between nodes 2 and 3 is mended
       22  node 3 reports T2 provisional (receipts from 0 of 3 owners)
       24  owner 0 stores T2
       26  owner 4 stores T2
       30  node 3 reports T2 confirmed (receipts from 2 of 3 owners)
       41  owner 0 stores T1
       48  fallback 1 holds T1 for owner 0
       55  the link between nodes 4 and 0 is cut
       55  node 3 reports T3 provisional (receipts from 0 of 3 owners)
       56  owner 3 stores T3
       60  owner 4 stores T3
       61  node 3 reports T3 confirmed (receipts from 2 of 3 owners)
       67  owner 1 stores T2
       68  fallback 2 holds T2 for owner 1

    reference  object       status     owners   stored on  on fallbacks  treatment
    T1         tapestry-57  confirmed  3, 4, 0  3, 4, 0    1 for 0       Fitted a new mount
    T2         portrait-98  confirmed  4, 0, 1  4, 0, 1    2 for 1       Removed an old repair
    T3         tapestry-31  confirmed  2, 3, 4  3, 4       -             Consolidated flaking areas

       68  all faults end
       71  fallback 1 drops T1, which owner 0 has acknowledged
       81  owner 2 stores T3
       81  fallback 0 holds T3 for owner 2
       82  fallback 2 drops T2, which owner 1 has acknowledged
      102  fallback 0 drops T3, which owner 2 has acknowledged
      103  every owner has its records, and no hints are left

    reference  object       status     owners   stored on  on fallbacks  treatment
    T1         tapestry-57  confirmed  3, 4, 0  3, 4, 0    -             Fitted a new mount
    T2         portrait-98  confirmed  4, 0, 1  4, 0, 1    -             Removed an old repair
    T3         tapestry-31  confirmed  2, 3, 4  2, 3, 4    -             Consolidated flaking areas

      103  messages: 39 sent, 6 repeated, 4 lost

    """
  with_tool(() => {
    expect run_command("storm 3 --seed 7") == CommandResult { stdout }
  })
}

test "a storm ends with each treatment listed once, and confirmed" with scenarios {
  shape = each("1 --owners 1", "2 --owners 2", "4 --owners 3", "5 --owners 3", "9 --owners 4")
  with_tool(() => {
    played = run_command("storm 9 --nodes {shape}")
    rows = played.stdout.split_text("\nreference ").last()?.lines() else []
    treatments = rows.filter(row => row.starts_with("T")).map(row => row.words().list())
    expect played.exit_code == 0 and treatments.size == 9
    for at, words in treatments { expect words[0] == "T{at + 1}" and words[2] == "confirmed" }
  })
}

test "the seed alone decides a storm" with scenarios {
  with_tool(() => {
    first = run_command("storm 5 --seed 7")
    expect run_command("storm 5 --seed 7") == first and run_command("storm 5 --seed 8") != first
  })
}

test "a script's weather acts on its messages, as the seed decides" with scenarios {
  repeats = "weather 0 100 1\nwrite 4 T1 a Waxed\nwait 2\n"
  delays = "weather 0 0 1000\nwrite 4 T1 a Waxed\nrecover\n"
  with_tool(() => {
    expect run_command("run -", input: repeats).stdout.ends_with("9 sent, 9 repeated, 0 lost\n")
    first = run_command("run - --seed 7", input: delays)
    expect run_command("run - --seed 7", input: delays) == first
    expect run_command("run - --seed 8", input: delays) != first
  })
}
