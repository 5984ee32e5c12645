// What the command prints of reads, their repairs and their histories.
import server/scenarios { run_command }
import /src/main { expect_story, with_tool }

test "histories are listed in order, and may be empty" with scenarios {
  input = """
    write 3 T10 amphora Filled the rim
    write 3 T2 amphora Removed soluble salts
    write 3 T02 amphora Photographed
    write 3 T3 a Dusted
    wait 5
    read 4 amphora
    read 0 a
    read 4 codex
    wait 5
    """
  stdout = """
        0  node 3 reports T10 provisional (receipts from 0 of 3 owners)
        0  node 3 reports T2 provisional (receipts from 0 of 3 owners)
        0  node 3 reports T02 provisional (receipts from 0 of 3 owners)
        0  node 3 reports T3 provisional (receipts from 0 of 3 owners)
        1  owner 0 stores T10
        1  owner 1 stores T10
        1  owner 2 stores T10
        1  owner 0 stores T2
        1  owner 1 stores T2
        1  owner 2 stores T2
        1  owner 0 stores T02
        1  owner 1 stores T02
        1  owner 2 stores T02
        1  owner 0 stores T3
        1  owner 1 stores T3
        1  owner 2 stores T3
        2  node 3 reports T10 confirmed (receipts from 2 of 3 owners)
        2  node 3 reports T2 confirmed (receipts from 2 of 3 owners)
        2  node 3 reports T02 confirmed (receipts from 2 of 3 owners)
        2  node 3 reports T3 confirmed (receipts from 2 of 3 owners)
        5  node 4 starts read 1 of amphora
        5  node 0 starts read 2 of a
        5  node 4 starts read 3 of codex
        7  node 4 finishes read 1 of amphora (3 treatments)

    reference  treatment
    T02        Photographed
    T2         Removed soluble salts
    T10        Filled the rim

        7  node 0 finishes read 2 of a (1 treatment)

    reference  treatment
    T3         Dusted

        7  node 4 finishes read 3 of codex (0 treatments)
       10  messages: 42 sent, 0 repeated, 0 lost

    """
  expect_story(input, stdout)
}

test "a read repairs a record that its crashed coordinator left on one owner" with scenarios {
  input = """
    crash 1
    crash 2
    write 4 T1 amphora Waxed
    wait 2
    crash 4
    restart 1
    restart 2
    read 3 amphora
    wait 5
    status
    """
  stdout = """
        0  node 1 crashes
        0  node 2 crashes
        0  node 4 reports T1 provisional (receipts from 0 of 3 owners)
        1    4 -> 0: store T1
        1  owner 0 stores T1
        2    0 -> 4: stored T1
        2  node 4 crashes
        2  node 1 restarts
        2  node 2 restarts
        2  node 3 starts read 1 of amphora
        3    3 -> 0: ask 1
        3    3 -> 1: ask 1
        3    3 -> 2: ask 1
        4    0 -> 3: answer 1 with T1
        4    1 -> 3: answer 1 with -
        4  node 3 repairs T1 for read 1
        4    2 -> 3: answer 1 with -
        5    3 -> 0: store T1
        5    3 -> 1: store T1
        5  owner 1 stores T1
        5    3 -> 2: store T1
        5  owner 2 stores T1
        6    0 -> 3: stored T1
        6    1 -> 3: stored T1
        6  node 3 reports T1 confirmed (receipts from 2 of 3 owners)
        6  node 3 finishes read 1 of amphora (1 treatment)

    reference  treatment
    T1         Waxed

        6    2 -> 3: stored T1

    reference  object   status     owners   stored on  on fallbacks  treatment
    T1         amphora  confirmed  0, 1, 2  0, 1, 2    -             Waxed

        7  messages: 16 sent, 0 repeated, 2 lost

    """
  expect_story(input, stdout, options: "--trace")
}

test "a read doesn't count fallbacks, and a node that's down starts none" with scenarios {
  input = """
    crash 1
    crash 2
    write 4 T1 amphora Waxed
    wait 50
    read 3 amphora
    read 1 amphora
    wait 30
    """
  stdout = """
        0  node 1 crashes
        0  node 2 crashes
        0  node 4 reports T1 provisional (receipts from 0 of 3 owners)
        1  owner 0 stores T1
       41  fallback 3 holds T1 for owner 2
       41  fallback 3 holds T1 for owner 1
       50  node 3 starts read 1 of amphora
       50  node 1 is down, so read 2 of amphora is not started
       80  node 3 has not finished read 1 of amphora
       80  messages: 32 sent, 0 repeated, 12 lost

    """
  expect_story(input, stdout)
}

test "a history confirms a record whose coordinator is down" with scenarios {
  input = """
    write 4 T1 amphora Waxed
    wait 1
    crash 4
    wait 4
    cut 3 0
    cut 3 1
    read 3 amphora
    wait 5
    status
    mend 3 1
    wait 15
    status
    """
  stdout = """
        0  node 4 reports T1 provisional (receipts from 0 of 3 owners)
        1  owner 0 stores T1
        1  owner 1 stores T1
        1  owner 2 stores T1
        1  node 4 crashes
        5  the link between nodes 3 and 0 is cut
        5  the link between nodes 3 and 1 is cut
        5  node 3 starts read 1 of amphora

    reference  object   status       owners   stored on  on fallbacks  treatment
    T1         amphora  provisional  0, 1, 2  0, 1, 2    -             Waxed

       10  the link between nodes 3 and 1 is mended
       22  node 3 finishes read 1 of amphora (1 treatment)

    reference  treatment
    T1         Waxed


    reference  object   status     owners   stored on  on fallbacks  treatment
    T1         amphora  confirmed  0, 1, 2  0, 1, 2    -             Waxed

       25  messages: 13 sent, 0 repeated, 6 lost

    """
  expect_story(input, stdout)
}

test "a crash abandons a read, and its answers don't count for the next" with scenarios {
  input = """
    write 3 T1 amphora Waxed
    wait 5
    read 4 amphora
    wait 1
    crash 4
    restart 4
    read 4 amphora
    wait 5
    """
  stdout = """
        0  node 3 reports T1 provisional (receipts from 0 of 3 owners)
        1  owner 0 stores T1
        1  owner 1 stores T1
        1  owner 2 stores T1
        2  node 3 reports T1 confirmed (receipts from 2 of 3 owners)
        5  node 4 starts read 1 of amphora
        6  node 4 crashes
        6  node 4 abandons read 1 of amphora
        6  node 4 restarts
        6  node 4 starts read 2 of amphora
        8  node 4 finishes read 2 of amphora (1 treatment)

    reference  treatment
    T1         Waxed

       11  messages: 18 sent, 0 repeated, 0 lost

    """
  expect_story(input, stdout)
}

test "a repeated answer counts once, and recover lets a read finish" with scenarios {
  input = """
    write 4 T1 amphora Waxed
    wait 5
    crash 2
    crash 3
    weather 0 100 1
    read 4 amphora
    wait 5
    recover
    """
  stdout = """
        0  node 4 reports T1 provisional (receipts from 0 of 4 owners)
        1  owner 0 stores T1
        1  owner 1 stores T1
        1  owner 2 stores T1
        1  owner 3 stores T1
        2  node 4 reports T1 confirmed (receipts from 3 of 4 owners)
        5  node 2 crashes
        5  node 3 crashes
        5  the network loses 0%, repeats 100% and takes up to 1 tick
        5  node 4 starts read 1 of amphora
       10  all faults end
       22  node 4 finishes read 1 of amphora (1 treatment)

    reference  treatment
    T1         Waxed

       22  every owner has its records, and no hints are left
       22  messages: 20 sent, 8 repeated, 4 lost

    """
  expect_story(input, stdout, options: "--owners 4")
}

test "a repair goes through a fallback" with scenarios {
  input = """
    crash 1
    crash 2
    write 0 T1 amphora Waxed
    wait 2
    crash 0
    restart 1
    restart 2
    read 4 amphora
    wait 3
    restart 0
    crash 2
    read 4 amphora
    wait 2
    cut 4 1
    wait 60
    status
    """
  stdout = """
        0  node 1 crashes
        0  node 2 crashes
        0  node 0 reports T1 provisional (receipts from 0 of 3 owners)
        1  owner 0 stores T1
        2  node 0 crashes
        2  node 1 restarts
        2  node 2 restarts
        2  node 4 starts read 1 of amphora
        4  node 4 finishes read 1 of amphora (0 treatments)
        5  node 0 restarts
        5  node 2 crashes
        5  node 4 starts read 2 of amphora
        7  node 4 repairs T1 for read 2
        7  the link between nodes 4 and 1 is cut
       41  fallback 3 holds T1 for owner 2
       41  owner 1 stores T1
       41  fallback 3 holds T1 for owner 1
       42  node 0 reports T1 confirmed (receipts from 2 of 3 owners)
       62  fallback 3 drops T1, which owner 1 has acknowledged
       63  node 4 reports T1 confirmed (receipts from 2 of 3 owners)
       63  node 4 finishes read 2 of amphora (1 treatment)

    reference  treatment
    T1         Waxed


    reference  object   status     owners   stored on  on fallbacks  treatment
    T1         amphora  confirmed  0, 1, 2  0, 1       3 for 2       Waxed

       67  messages: 44 sent, 0 repeated, 13 lost

    """
  expect_story(input, stdout)
}

test "open reads are named by number, at a crash and when the script ends" with scenarios {
  input = """
    crash 1
    crash 2
    write 0 T1 a Waxed
    wait 2
    restart 1
    cut 4 0
    read 4 a
    read 3 a
    wait 2
    crash 1
    read 4 a
    read 3 a
    read 0 a
    wait 5
    crash 3
    crash 3
    """
  stdout = """
        0  node 1 crashes
        0  node 2 crashes
        0  node 0 reports T1 provisional (receipts from 0 of 3 owners)
        1  owner 0 stores T1
        2  node 1 restarts
        2  the link between nodes 4 and 0 is cut
        2  node 4 starts read 1 of a
        2  node 3 starts read 2 of a
        4  node 3 repairs T1 for read 2
        4  node 1 crashes
        4  node 4 starts read 3 of a
        4  node 3 starts read 4 of a
        4  node 3 includes its own T1 in read 4
        4  node 0 starts read 5 of a
        4  node 0 includes its own T1 in read 5
        9  node 3 crashes
        9  node 3 abandons read 2 of a
        9  node 3 abandons read 4 of a
        9  node 3 is already down
        9  node 4 has not finished read 1 of a
        9  node 4 has not finished read 3 of a
        9  node 0 has not finished read 5 of a
        9  messages: 28 sent, 0 repeated, 14 lost

    """
  expect_story(input, stdout)
}

test "an answer is traced in a history's order, and so are its repairs" with scenarios {
  input = """
    crash 1
    crash 2
    write 4 T10 a Dusted
    write 4 T2 a Waxed
    wait 2
    restart 1
    read 3 a
    read 3 a
    wait 4
    """
  with_tool(() => {
    lines = run_command("run - --trace", input: input).stdout.lines().map(line => copy line.trim())
    expect lines.has("4    0 -> 3: answer 1 with T2, T10")
    expect lines.filter(line => line.contains("node 3")) == [
      "2  node 3 starts read 1 of a",
      "2  node 3 starts read 2 of a",
      "4  node 3 repairs T2 for read 1",
      "4  node 3 repairs T10 for read 1",
      "4  node 3 repairs T2 for read 2",
      "4  node 3 repairs T10 for read 2",
      "6  node 3 reports T2 confirmed (receipts from 2 of 3 owners)",
      "6  node 3 reports T10 confirmed (receipts from 2 of 3 owners)",
      "6  node 3 finishes read 1 of a (2 treatments)",
      "6  node 3 finishes read 2 of a (2 treatments)",
    ]
  })
}

test "a read can't put control characters on the terminal" with scenarios {
  input = "write 0 T\u{1b}1 a\u{1b} b\u{1b}\nwait 2\nread 0 a\u{1b}\nrecover\nread 0 a\u{1b}"
  with_tool(() => {
    played = run_command("run - --trace", input: input)
    expect played.stdout.contains("(1 treatment)") and not played.stdout.contains("\u{1b}")
  })
}

test "an object is one word, and is compared exactly" with scenarios {
  input = """
    write 4 T1 Greek vase Waxed
    wait 5
    read 3 vase
    read 3 greek
    read 3 Greek
    wait 5
    """
  stdout = """
        0  node 4 reports T1 provisional (receipts from 0 of 3 owners)
        1  owner 1 stores T1
        1  owner 2 stores T1
        1  owner 3 stores T1
        2  node 4 reports T1 confirmed (receipts from 2 of 3 owners)
        5  node 3 starts read 1 of vase
        5  node 3 starts read 2 of greek
        5  node 3 starts read 3 of Greek
        7  node 3 finishes read 1 of vase (0 treatments)
        7  node 3 finishes read 2 of greek (0 treatments)
        7  node 3 finishes read 3 of Greek (1 treatment)

    reference  treatment
    T1         vase Waxed

       10  messages: 24 sent, 0 repeated, 0 lost

    """
  expect_story(input, stdout)
}
