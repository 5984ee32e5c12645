// The scripts that the command refuses, and what it says about them.
import server/scenarios
import /src/main { expect_refusal, expect_story }

test "nothing is played if a later line is wrong" with scenarios {
  expect_refusal("crash 0\ncut 1 1", "line 2: a link needs two different nodes")
}

test "a reference may be used again only for the same treatment" with scenarios {
  input = """
    write 4 T1 amphora Waxed twice
    write 3 T1 amphora Waxed   twice
    write 4 T1 amphora Glued
    """
  expect_refusal(input, "line 3: an earlier line uses this reference for a different treatment")
}

test "a step doesn't vanish into the treatment or the comment before it" with scenarios {
  (input, number) = each(
    ("write 4 T1 amphora Waxed\u{2028}write 4 T2 amphora Glued\nwait 5\nstatus\n", 1),
    ("wait 1\u{2028}\n# note\u{85}write 4 T2 amphora Glued\nwait 5\nstatus\n", 2),
  )
  problem = "some editors would break this line, at a U+000B, U+000C, U+0085, U+2028 or U+2029"
  expect_refusal(input, "line {number}: {problem}")
}

test "an invisible word doesn't become a record's object" with scenarios {
  input = "write 4 T1 \u{200b} amphora Waxed\nwait 5\nread 4 amphora\nwait 5\n"
  expect_refusal(input, "line 1: the object has only invisible characters")
}

test "a treatment may have an unseen word, but is refused if it has nothing else" with scenarios {
  input = "write 4 T1 amphora Waxed \u{200b}\nwrite 4 T2 amphora \u{2800} \u{fffc}\nwait 5\n"
  expect_refusal(input, "line 2: the treatment has only invisible characters")
}

test "a reference pasted with an invisible mark doesn't list its treatment twice" with scenarios {
  input = "write 0 T1 a Waxed\nwrite 1 T1\u{200e} a Waxed\nrecover\nstatus\n"
  complaint = "line 2: this reference looks like an earlier one, but its characters differ"
  expect_refusal(input, complaint)
}

test "a read of a lookalike object is refused, and shows no empty history" with scenarios {
  input = "write 0 T1 \u{e9}tui Waxed\nwait 5\nread 4 e\u{301}tui\nwait 5\n"
  complaint = "line 3: an object that's read and one that's written look the same, but their characters differ"
  expect_refusal(input, complaint)
}

test "a rare unseen character doesn't hide a treatment, or make two that look like one"
    with scenarios {
  (input, complaint) = each(
    (
      "write 4 T1 amphora\u{fff9} Waxed\nwait 5\nread 4 amphora\nwait 5\n",
      "line 3: an object that's read and one that's written look the same, but their characters differ",
    ),
    (
      "write 4 T1 amphora Waxed\nwrite 3 T1\u{2800} amphora Waxed\nwait 5\nread 4 amphora\nwait 5\n",
      "line 2: this reference looks like an earlier one, but its characters differ",
    ),
  )
  expect_refusal(input, complaint)
}

test "a page break at the end of a line, and a name with something to see, are accepted"
    with scenarios {
  input = "\u{c}\n# Page two\u{2029}\n\u{c}write 4 T1 amphora Waxed\u{a0}twice \u{2028}\r\n"
    + "write 4 T1\u{e000} amphora Glued\u{85}\nwrite 4 T2\u{fff9} codex Rebound\u{b}\nwait 5\n"
  stdout = """
        0  node 4 reports T1 provisional (receipts from 0 of 3 owners)
        0  node 4 reports T1\u{e000} provisional (receipts from 0 of 3 owners)
        0  node 4 reports T2\u{fff9} provisional (receipts from 0 of 3 owners)
        1  owner 0 stores T1
        1  owner 1 stores T1
        1  owner 2 stores T1
        1  owner 0 stores T1\u{e000}
        1  owner 1 stores T1\u{e000}
        1  owner 2 stores T1\u{e000}
        1  owner 1 stores T2\u{fff9}
        1  owner 2 stores T2\u{fff9}
        1  owner 3 stores T2\u{fff9}
        2  node 4 reports T1 confirmed (receipts from 2 of 3 owners)
        2  node 4 reports T1\u{e000} confirmed (receipts from 2 of 3 owners)
        2  node 4 reports T2\u{fff9} confirmed (receipts from 2 of 3 owners)
        5  messages: 18 sent, 0 repeated, 0 lost

    """
  expect_story(input, stdout)
}
