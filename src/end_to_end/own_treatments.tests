// What the command prints when a node reads an object whose records it has taken itself.
import server/scenarios { run_command }
import /src/main { expect_story, with_tool }

test "a read includes its node's own treatment, with no extra messages" with scenarios {
  input = """
    write 4 T1 amphora Coated with wax
    read 4 amphora
    wait 5
    """
  stdout = """
        0  node 4 reports T1 provisional (receipts from 0 of 3 owners)
        0  node 4 starts read 1 of amphora
        0  node 4 includes its own T1 in read 1
        1    4 -> 0: store T1
        1  owner 0 stores T1
        1    4 -> 1: store T1
        1  owner 1 stores T1
        1    4 -> 2: store T1
        1  owner 2 stores T1
        1    4 -> 0: ask 1
        1    4 -> 1: ask 1
        1    4 -> 2: ask 1
        2    0 -> 4: stored T1
        2    1 -> 4: stored T1
        2  node 4 reports T1 confirmed (receipts from 2 of 3 owners)
        2    2 -> 4: stored T1
        2    0 -> 4: answer 1 with T1
        2    1 -> 4: answer 1 with T1
        2  node 4 finishes read 1 of amphora (1 treatment)

    reference  treatment
    T1         Coated with wax

        2    2 -> 4: answer 1 with T1
        5  messages: 12 sent, 0 repeated, 0 lost

    """
  expect_story(input, stdout, options: "--trace")
}

test "a read doesn't name what its node has confirmed, another object's, or another node's"
    with scenarios {
  input = """
    write 4 T1 amphora Dusted
    wait 5
    write 4 T2 codex Rebound
    write 3 T3 amphora Waxed
    read 4 amphora
    wait 5
    """
  stdout = """
        0  node 4 reports T1 provisional (receipts from 0 of 3 owners)
        1  owner 0 stores T1
        1  owner 1 stores T1
        1  owner 2 stores T1
        2  node 4 reports T1 confirmed (receipts from 2 of 3 owners)
        5  node 4 reports T2 provisional (receipts from 0 of 3 owners)
        5  node 3 reports T3 provisional (receipts from 0 of 3 owners)
        5  node 4 starts read 1 of amphora
        6  owner 1 stores T2
        6  owner 2 stores T2
        6  owner 3 stores T2
        6  owner 0 stores T3
        6  owner 1 stores T3
        6  owner 2 stores T3
        7  node 4 reports T2 confirmed (receipts from 2 of 3 owners)
        7  node 3 reports T3 confirmed (receipts from 2 of 3 owners)
        7  node 4 finishes read 1 of amphora (2 treatments)

    reference  treatment
    T1         Dusted
    T3         Waxed

       10  messages: 24 sent, 0 repeated, 0 lost

    """
  expect_story(input, stdout)
}

test "own treatments are named once each, in a history's order, and a later write isn't one"
    with scenarios {
  input = """
    write 0 T10 amphora Waxed
    write 0 T2 amphora Dusted
    write 0 T02 amphora Washed
    write 0 T2 amphora Dusted
    read 0 amphora
    write 0 T11 amphora Mounted
    wait 5
    """
  stdout = """
        0  node 0 reports T10 provisional (receipts from 0 of 3 owners)
        0  node 0 reports T2 provisional (receipts from 0 of 3 owners)
        0  node 0 reports T02 provisional (receipts from 0 of 3 owners)
        0  node 0 reports T2 provisional (receipts from 0 of 3 owners)
        0  node 0 starts read 1 of amphora
        0  node 0 includes its own T02 in read 1
        0  node 0 includes its own T2 in read 1
        0  node 0 includes its own T10 in read 1
        0  node 0 reports T11 provisional (receipts from 0 of 3 owners)
        1  owner 0 stores T10
        1  owner 1 stores T10
        1  owner 2 stores T10
        1  owner 0 stores T2
        1  owner 1 stores T2
        1  owner 2 stores T2
        1  owner 0 stores T02
        1  owner 1 stores T02
        1  owner 2 stores T02
        1  owner 0 stores T11
        1  owner 1 stores T11
        1  owner 2 stores T11
        2  node 0 reports T10 confirmed (receipts from 2 of 3 owners)
        2  node 0 reports T2 confirmed (receipts from 2 of 3 owners)
        2  node 0 reports T02 confirmed (receipts from 2 of 3 owners)
        2  node 0 finishes read 1 of amphora (3 treatments)

    reference  treatment
    T02        Washed
    T2         Dusted
    T10        Waxed

        2  node 0 reports T11 confirmed (receipts from 2 of 3 owners)
        5  messages: 30 sent, 0 repeated, 0 lost

    """
  expect_story(input, stdout)
}

test "an own treatment that's in every answer is listed without waiting for receipts"
    with scenarios {
  input = """
    cut 4 0
    cut 4 1
    cut 4 2
    write 3 T1 amphora Waxed
    write 4 T1 amphora Waxed
    wait 5
    mend 4 0
    mend 4 1
    read 4 amphora
    wait 5
    write 4 T1 amphora Waxed
    """
  stdout = """
        0  the link between nodes 4 and 0 is cut
        0  the link between nodes 4 and 1 is cut
        0  the link between nodes 4 and 2 is cut
        0  node 3 reports T1 provisional (receipts from 0 of 3 owners)
        0  node 4 reports T1 provisional (receipts from 0 of 3 owners)
        1  owner 0 stores T1
        1  owner 1 stores T1
        1  owner 2 stores T1
        2  node 3 reports T1 confirmed (receipts from 2 of 3 owners)
        5  the link between nodes 4 and 0 is mended
        5  the link between nodes 4 and 1 is mended
        5  node 4 starts read 1 of amphora
        5  node 4 includes its own T1 in read 1
        7  node 4 finishes read 1 of amphora (1 treatment)

    reference  treatment
    T1         Waxed

       10  node 4 reports T1 provisional (receipts from 0 of 3 owners)
       10  messages: 14 sent, 0 repeated, 4 lost

    """
  expect_story(input, stdout)
}

test "a treatment is still a node's own after a crash, and a read that isn't started names none"
    with scenarios {
  input = """
    crash 0
    crash 1
    crash 2
    write 4 T1 amphora Waxed
    crash 4
    write 4 T2 amphora Dusted
    read 4 amphora
    restart 4
    read 4 amphora
    wait 10
    """
  stdout = """
        0  node 0 crashes
        0  node 1 crashes
        0  node 2 crashes
        0  node 4 reports T1 provisional (receipts from 0 of 3 owners)
        0  node 4 crashes
        0  node 4 is down, so T2 is not recorded there
        0  node 4 is down, so read 1 of amphora is not started
        0  node 4 restarts
        0  node 4 starts read 2 of amphora
        0  node 4 includes its own T1 in read 2
       10  node 4 has not finished read 2 of amphora
       10  messages: 6 sent, 0 repeated, 6 lost

    """
  expect_story(input, stdout)
}

test "a fallback's copy isn't its own" with scenarios {
  input = """
    crash 0
    crash 1
    crash 2
    write 4 T1 amphora Waxed
    wait 45
    crash 4
    restart 0
    restart 1
    read 3 amphora
    wait 5
    status
    """
  stdout = """
        0  node 0 crashes
        0  node 1 crashes
        0  node 2 crashes
        0  node 4 reports T1 provisional (receipts from 0 of 3 owners)
       41  fallback 3 holds T1 for owner 0
       41  fallback 3 holds T1 for owner 1
       41  fallback 3 holds T1 for owner 2
       45  node 4 crashes
       45  node 0 restarts
       45  node 1 restarts
       45  node 3 starts read 1 of amphora
       47  node 3 finishes read 1 of amphora (0 treatments)

    reference  object   status       owners   stored on  on fallbacks               treatment
    T1         amphora  provisional  0, 1, 2  -          3 for 0, 3 for 1, 3 for 2  Waxed

       50  messages: 17 sent, 0 repeated, 7 lost

    """
  expect_story(input, stdout)
}

test "a record that a node is repairing is its own in the next read" with scenarios {
  input = """
    cut 3 1
    cut 3 2
    write 3 T1 amphora Waxed
    wait 5
    crash 3
    read 4 amphora
    wait 2
    read 4 amphora
    wait 5
    status
    """
  stdout = """
        0  the link between nodes 3 and 1 is cut
        0  the link between nodes 3 and 2 is cut
        0  node 3 reports T1 provisional (receipts from 0 of 3 owners)
        1  owner 0 stores T1
        5  node 3 crashes
        5  node 4 starts read 1 of amphora
        7  node 4 repairs T1 for read 1
        7  node 4 starts read 2 of amphora
        7  node 4 includes its own T1 in read 2
        8  owner 1 stores T1
        8  owner 2 stores T1
        9  node 4 reports T1 confirmed (receipts from 2 of 3 owners)
        9  node 4 finishes read 1 of amphora (1 treatment)

    reference  treatment
    T1         Waxed

        9  node 4 finishes read 2 of amphora (1 treatment)

    reference  treatment
    T1         Waxed


    reference  object   status     owners   stored on  on fallbacks  treatment
    T1         amphora  confirmed  0, 1, 2  0, 1, 2    -             Waxed

       12  messages: 22 sent, 0 repeated, 2 lost

    """
  expect_story(input, stdout)
}

test "a read repairs an own treatment that no owner has, and lists it only then" with scenarios {
  input = """
    weather 100 0 1
    write 4 T10 a Waxed
    write 0 T2 a Dusted
    wait 1
    weather 0 0 1
    read 4 a
    wait 40
    status
    wait 1
    """
  with_tool(() => {
    lines = run_command("run -", input: input).stdout.lines().map(line => copy line.trim())
    expect lines.filter(line => line.contains("node 4") or line.starts_with("T")) == [
      "0  node 4 reports T10 provisional (receipts from 0 of 3 owners)",
      "1  node 4 starts read 1 of a",
      "1  node 4 includes its own T10 in read 1",
      "3  node 4 repairs T2 for read 1",
      "3  node 4 repairs T10 for read 1",
      "5  node 4 reports T2 confirmed (receipts from 2 of 3 owners)",
      "T10        a       provisional  0, 1, 2  0, 1, 2    3 for 0, 3 for 1, 3 for 2  Waxed",
      "T2         a       confirmed    0, 1, 2  0, 1, 2    3 for 1, 3 for 2           Dusted",
      "42  node 4 reports T10 confirmed (receipts from 2 of 3 owners)",
      "42  node 4 finishes read 1 of a (2 treatments)",
      "T2         Dusted",
      "T10        Waxed",
    ]
  })
}
