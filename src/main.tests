// These tests run the real main on a simulated machine.
import server/scenarios { CommandResult, run_command, write_file }

fn with_tool(scene: fn()) { scenarios.run(main, autostart: false, scene) }

test "place names an object's owners and fallbacks" with scenarios {
  with_tool(() => {
    expect run_command("place a")
      == CommandResult { stdout: "owners: [0, 1, 2]\nfallbacks: [3, 4]\n" }
    expect run_command("place a --nodes 2 --owners 2")
      == CommandResult { stdout: "owners: [0, 1]\nfallbacks: []\n" }
  })
}

test "an impossible cluster is refused" with scenarios {
  with_tool(() => {
    refused = run_command("place a --nodes 2")
    expect refused.exit_code == 2 and refused.stderr.contains("--owners can't be more than --nodes")
    expect run_command("place a --owners 0").exit_code == 2
  })
}

test "a cluster with more nodes than can be numbered is refused" with scenarios {
  with_tool(() => {
    refused = run_command("run - --nodes {Int.max_value()}", input: "crash {Int.max_value() - 1}")
    expect refused.exit_code == 2 and refused.stderr.contains("--nodes")
  })
}

const outage: [u8] = embed "../examples/outage.txt"
const outage_output: [u8] = embed "../examples/outage.out"

test "the example of an outage plays from a file" with scenarios {
  with_tool(() => {
    write_file("outage.txt", outage)
    expect run_command("run outage.txt") == CommandResult { stdout: outage_output.utf8_lossy() }
  })
}

test "a trace shows each message, and a node that's down takes no record" with scenarios {
  input = "crash 3\ncrash 3\nrestart 4\nwrite 3 T1 a Waxed\nwrite 4 T2 a Dusted\nwait 2\n"
  stdout = """
        0  node 3 crashes
        0  node 3 is already down
        0  node 4 is already up
        0  node 3 is down, so T1 is not recorded there
        0  node 4 reports T2 provisional (receipts from 0 of 1 owners)
        1    4 -> 0: store T2
        1  owner 0 stores T2
        2    0 -> 4: stored T2
        2  node 4 reports T2 confirmed (receipts from 1 of 1 owners)
        2  messages: 2 sent, 0 repeated, 0 lost

    """
  with_tool(() => {
    expect run_command("run - --trace --owners 1", input: input) == CommandResult { stdout }
  })
}

test "a trace follows a copy through a fallback" with scenarios {
  input = "cut 4 0\nwrite 4 T1 a Waxed\nwait 64\n"
  stdout = """
        0  the link between nodes 4 and 0 is cut
        0  node 4 reports T1 provisional (receipts from 0 of 1 owners)
       41    4 -> 1: hold T1 for 0
       41  fallback 1 holds T1 for owner 0
       42    1 -> 4: held T1 for 0
       61    1 -> 0: store T1
       61  owner 0 stores T1
       61    4 -> 1: hold T1 for 0
       62    0 -> 1: stored T1
       62  fallback 1 drops T1, which owner 0 has acknowledged
       62    1 -> 4: held T1 for 0
       63    1 -> 4: handed over T1 to 0
       63  node 4 reports T1 confirmed (receipts from 1 of 1 owners)
       64  messages: 10 sent, 0 repeated, 3 lost

    """
  with_tool(() => {
    expect run_command("run - --trace --owners 1", input: input) == CommandResult { stdout }
  })
}

test "a conservator who writes again hears \"confirmed\" again, even after crashes" with scenarios {
  input = "write 4 T1 a Waxed\nwait 2\ncrash 0\ncrash 1\ncrash 4\nrestart 4\nwrite 4 T1 a Waxed\n"
  ending = """
        2  node 4 restarts
        2  node 4 reports T1 confirmed (receipts from 3 of 3 owners)
        2  messages: 6 sent, 0 repeated, 0 lost

    """
  with_tool(() => {
    expect run_command("run -", input: input).stdout.ends_with(ending)
  })
}

test "a script can't put control characters on the terminal" with scenarios {
  with_tool(() => {
    played = run_command("run -", input: "write 0 T\u{1b}1 a\u{1b} b\u{1b}\nrecover\nstatus\ndisks")
    expect played.stdout.contains("confirmed") and not played.stdout.contains("\u{1b}")
  })
}

test "a reference pasted with an invisible mark doesn't list its treatment twice" with scenarios {
  input = "write 0 T1 a Waxed\nwrite 1 T1\u{200e} a Waxed\nrecover\nstatus\n"
  stderr = "handoff: line 2: this reference looks like an earlier one, but its characters differ\n"
  with_tool(() => {
    expect run_command("run -", input: input) == CommandResult { exit_code: 1, stderr }
  })
}

test "nothing is played if the script is wrong or missing" with scenarios {
  with_tool(() => {
    stderr = "handoff: line 2: a link needs two different nodes\n"
    expect run_command("run -", input: "crash 0\ncut 1 1") == CommandResult { exit_code: 1, stderr }
    expect run_command("run x")
      == CommandResult { exit_code: 2, stderr: "handoff: \"x\": no such file or folder\n" }
  })
}

test "a storm ends with each treatment listed once, and confirmed" with scenarios {
  shape = each("1 --owners 1", "2 --owners 2", "4 --owners 3", "5 --owners 3", "9 --owners 4")
  with_tool(() => {
    played = run_command("storm 9 --nodes {shape}")
    rows = played.stdout.split_text("\nreference ").last()?.lines() else []
    treatments = rows.filter(row => row.starts_with("T")).map(row => row.words().list())
    expect played.exit_code == 0 and treatments.size == 9
    for at, words in treatments { expect words[0] == "T{at + 1}" and words[2] == "confirmed" }
  })
}

test "the seed alone decides a storm" with scenarios {
  with_tool(() => {
    first = run_command("storm 5 --seed 7")
    expect run_command("storm 5 --seed 7") == first and run_command("storm 5 --seed 8") != first
  })
}

test "a script's weather acts on its messages, as the seed decides" with scenarios {
  repeats = "weather 0 100 1\nwrite 4 T1 a Waxed\nwait 2\n"
  delays = "weather 0 0 1000\nwrite 4 T1 a Waxed\nrecover\n"
  with_tool(() => {
    expect run_command("run -", input: repeats).stdout.ends_with("9 sent, 9 repeated, 0 lost\n")
    first = run_command("run - --seed 7", input: delays)
    expect run_command("run - --seed 7", input: delays) == first
    expect run_command("run - --seed 8", input: delays) != first
  })
}
