// What the command prints of writes, handoffs and retries.
import server/scenarios { run_command }
import /src/main { expect_story, with_tool }

test "a trace shows each message, and a node that's down takes no record" with scenarios {
  input = "crash 3\ncrash 3\nrestart 4\nwrite 3 T1 a Waxed\nwrite 4 T2 a Dusted\nwait 2\n"
  stdout = """
        0  node 3 crashes
        0  node 3 is already down
        0  node 4 is already up
        0  node 3 is down, so T1 is not recorded there
        0  node 4 reports T2 provisional (receipts from 0 of 1 owners)
        1    4 -> 0: store T2
        1  owner 0 stores T2
        2    0 -> 4: stored T2
        2  node 4 reports T2 confirmed (receipts from 1 of 1 owners)
        2  messages: 2 sent, 0 repeated, 0 lost

    """
  expect_story(input, stdout, options: "--trace --owners 1")
}

test "a trace follows a copy through a fallback" with scenarios {
  input = "cut 4 0\nwrite 4 T1 a Waxed\nwait 64\n"
  stdout = """
        0  the link between nodes 4 and 0 is cut
        0  node 4 reports T1 provisional (receipts from 0 of 1 owners)
       41    4 -> 1: hold T1 for 0
       41  fallback 1 holds T1 for owner 0
       42    1 -> 4: held T1 for 0
       61    1 -> 0: store T1
       61  owner 0 stores T1
       61    4 -> 1: hold T1 for 0
       62    0 -> 1: stored T1
       62  fallback 1 drops T1, which owner 0 has acknowledged
       62    1 -> 4: held T1 for 0
       63    1 -> 4: handed over T1 to 0
       63  node 4 reports T1 confirmed (receipts from 1 of 1 owners)
       64  messages: 10 sent, 0 repeated, 3 lost

    """
  expect_story(input, stdout, options: "--trace --owners 1")
}

test "a conservator who writes again hears \"confirmed\" again, even after crashes" with scenarios {
  input = "write 4 T1 a Waxed\nwait 2\ncrash 0\ncrash 1\ncrash 4\nrestart 4\nwrite 4 T1 a Waxed\n"
  ending = """
        2  node 4 restarts
        2  node 4 reports T1 confirmed (receipts from 3 of 3 owners)
        2  messages: 6 sent, 0 repeated, 0 lost

    """
  with_tool(() => {
    expect run_command("run -", input: input).stdout.ends_with(ending)
  })
}

test "a script can't put control characters on the terminal" with scenarios {
  with_tool(() => {
    played = run_command("run -", input: "write 0 T\u{1b}1 a\u{1b} b\u{1b}\nrecover\nstatus\ndisks")
    expect played.stdout.contains("confirmed") and not played.stdout.contains("\u{1b}")
  })
}

test "a coordinator goes on retrying while every message is lost" with scenarios {
  input = "weather 100 0 1\nwrite 4 T1 amphora Waxed\nwait 45\n"
  stdout = """
        0  the network loses 100%, repeats 0% and takes up to 1 tick
        0  node 4 reports T1 provisional (receipts from 0 of 3 owners)
       45  messages: 9 sent, 0 repeated, 9 lost

    """
  expect_story(input, stdout)
}

test "a coordinator, a fallback and an open read all retry while every message is lost"
    with scenarios {
  input = """
    crash 0
    write 4 T1 amphora Waxed
    wait 45
    restart 0
    weather 100 0 1
    read 3 amphora
    wait 40
    """
  stdout = """
        0  node 0 crashes
        0  node 4 reports T1 provisional (receipts from 0 of 3 owners)
        1  owner 1 stores T1
        1  owner 2 stores T1
        2  node 4 reports T1 confirmed (receipts from 2 of 3 owners)
       41  fallback 3 holds T1 for owner 0
       45  node 0 restarts
       45  the network loses 100%, repeats 0% and takes up to 1 tick
       45  node 3 starts read 1 of amphora
       85  node 3 has not finished read 1 of amphora
       85  messages: 23 sent, 0 repeated, 17 lost

    """
  expect_story(input, stdout)
}

test "a coordinator moves on from a fallback that's down" with scenarios {
  input = """
    crash 2
    crash 3
    crash 4
    write 1 T1 amphora Waxed
    wait 65
    status
    """
  stdout = """
        0  node 2 crashes
        0  node 3 crashes
        0  node 4 crashes
        0  node 1 reports T1 provisional (receipts from 0 of 3 owners)
        1  owner 1 stores T1
       61  fallback 5 holds T1 for owner 3
       61  fallback 5 holds T1 for owner 2

    reference  object   status       owners   stored on  on fallbacks      treatment
    T1         amphora  provisional  1, 2, 3  1          5 for 2, 5 for 3  Waxed

       65  messages: 14 sent, 0 repeated, 8 lost

    """
  expect_story(input, stdout, options: "--nodes 6")
}

test "a cluster with no fallbacks confirms a record by retrying its owners" with scenarios {
  input = """
    crash 1
    crash 2
    write 0 T1 amphora Waxed
    wait 65
    status
    restart 1
    wait 20
    status
    """
  stdout = """
        0  node 1 crashes
        0  node 2 crashes
        0  node 0 reports T1 provisional (receipts from 0 of 3 owners)
        1  owner 0 stores T1

    reference  object   status       owners   stored on  on fallbacks  treatment
    T1         amphora  provisional  1, 2, 0  0          -             Waxed

       65  node 1 restarts
       81  owner 1 stores T1
       82  node 0 reports T1 confirmed (receipts from 2 of 3 owners)

    reference  object   status     owners   stored on  on fallbacks  treatment
    T1         amphora  confirmed  1, 2, 0  1, 0       -             Waxed

       85  messages: 11 sent, 0 repeated, 7 lost

    """
  expect_story(input, stdout, options: "--nodes 3")
}
