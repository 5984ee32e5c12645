# handoff
Museum conservators keep a permanent record of every treatment that they give an object. This program
simulates a cluster of storage nodes that keeps those records while nodes crash and messages get lost. You
write a script of treatments and outages, and it prints what the nodes do and what each conservator is told.
It uses no real network, and saves nothing between runs.

- Each object has a fixed set of **owners**, which are the nodes that are meant to store its records.
- The **coordinator** of a record is the node that a conservator hands it to, which can be any node. It
  sends the record to the owners, and each owner that stores it sends back a **receipt**.
- A record is **provisional** until its coordinator has receipts from a majority of the owners, and then it
  is **confirmed**.
- A **fallback** is any node that isn't one of the object's owners. When an owner doesn't answer, a fallback
  holds that owner's copy and delivers it later, which is the **handoff**. Its copy never counts toward the majority.
- A **hint** is the note that a fallback keeps with the copy, to say which owner it's for.
- A **tick** is the unit of simulated time. A message takes one tick unless the script delays it, and every
  20 ticks each node **retries**, by sending again whatever hasn't been answered.

## A first run
There are 5 nodes, numbered from 0, and the amphora's owners are nodes 0, 1 and 2. In this script two of them
are down when node 4 is handed a treatment with the reference T1. Later they come back, and node 3 is asked
for the amphora's **history**, which is the list of its treatments. `stet build` writes the program to tmp/main.

```sh
stet build
tmp/main run - <<'END'
crash 1
crash 2
write 4 T1 amphora Removed soluble salts
wait 50
status
restart 1
restart 2
wait 20
read 3 amphora
wait 5
END
```

The run prints this story, in which each event begins with its tick.

```text
    0  node 1 crashes
    0  node 2 crashes
    0  node 4 reports T1 provisional (receipts from 0 of 3 owners)
    1  owner 0 stores T1
   41  fallback 3 holds T1 for owner 2
   41  fallback 3 holds T1 for owner 1

reference  object   status       owners   stored on  on fallbacks      treatment
T1         amphora  provisional  0, 1, 2  0          3 for 1, 3 for 2  Removed soluble salts

   50  node 1 restarts
   50  node 2 restarts
   61  owner 2 stores T1
   61  owner 1 stores T1
   62  fallback 3 drops T1, which owner 2 has acknowledged
   62  fallback 3 drops T1, which owner 1 has acknowledged
   62  node 4 reports T1 confirmed (receipts from 2 of 3 owners)
   70  node 3 starts read 1 of amphora
   72  node 3 finishes read 1 of amphora (1 treatment)

reference  treatment
T1         Removed soluble salts

   75  messages: 30 sent, 0 repeated, 4 lost
```

At tick 50, node 3 holds the two missing copies, but only one owner has T1, so it's still provisional. The
retry at tick 60 delivers them. Node 3 then drops its copies, the record is confirmed, and the read lists it.

## Writing a script
A script has one step on each line, and a line that starts with `#` is a comment. Time passes only in `wait`
and `recover`, so put one of those after a `write` or a `read` to see how it ends.

| Step | What happens |
|-|-|
| `write NODE REFERENCE OBJECT TREATMENT...` | A conservator hands a record to a node. |
| `read NODE OBJECT` | A conservator asks a node for the object's history, which is printed when the read finishes. |
| `crash NODE` | The node goes down. It keeps its disk, but loses its memory and its unfinished reads. |
| `restart NODE` | The node comes back. |
| `cut A B`, `mend A B` | The link between two nodes fails, or works again. |
| `weather LOSS REPEAT DELAY` | From now on, LOSS% of messages are lost, REPEAT% of the rest come twice, and each takes 1 to DELAY ticks. The weather starts as `0 0 1`. |
| `wait TICKS` | That many ticks pass. |
| `recover` | Every fault ends, and time passes until nothing is left to deliver and no read is waiting. |
| `status` | A table of the records is printed. |
| `disks` | A table of what each node holds is printed. |

**A reference and an object are one word each, and are compared exactly.** So `Amphora` and `amphora` are two
objects. The program can't tell when a `write` has a word missing or added, and files it under the wrong object:
- `write 4 T1 Greek vase Waxed` records the treatment "vase Waxed" for the object `Greek`, so a read of `vase`
  doesn't list it. Write `Greek-vase` instead.
- `write 4 amphora Removed salts` has no reference, so it records "salts" for the object `Removed`.

A reference names one treatment. You may write the same record again, at any node, and it's still listed once.
But a script that uses one reference for two different treatments is refused, and so is one that breaks the
[limits on characters](#limits-on-characters). If any line is refused, none of the script is played.

## Commands and options
| Command | What it does |
|-|-|
| `tmp/main run examples/outage.txt` | It plays a script from a file, or from standard input for `-`. This one prints examples/outage.out. |
| `tmp/main storm 8` | It writes 8 records while nodes and links fail at random, and then recovers. |
| `tmp/main place amphora` | It names an object's owners and fallbacks. |

There are 5 nodes and 3 owners for each object, unless you say otherwise, as in `--nodes 7 --owners 5`. The
same seed always gives the same run, and `--seed 7` picks another. `--trace` also prints each message that arrives.

The exit code is 1 for a mistake in a script, and 2 for a bad option or a file that can't be read. It's 101 if
the output can't be written, and 102 if memory runs out.

On 5 nodes, a storm of a million records takes about 30 seconds and 2 GB. Large clusters are much slower: on
100 nodes, 8,000 records take about 20 seconds. A wait takes time in proportion to its ticks, unless nothing is
left to deliver and no read is waiting.

## How it works
An object's name picks its owners from a ring of the nodes. A coordinator saves each record that it takes, and
keeps sending it until every owner has sent a receipt. If an owner has been silent from one retry to the next,
the coordinator also asks a fallback to hold that copy, and moves to the next fallback if that one is silent
too. The fallback sends the copy until the owner acknowledges it, and then passes the receipt on.

A read asks the object's owners for their records. Its history is every record in the first majority of
answers, together with its node's **own** treatments, which are all those of the object that the node had taken
as a coordinator when the read started. As it starts, the read names the ones that are still provisional there.

If one of those answers lacks a record of the history, own or not, and the node hasn't confirmed that record,
the node **repairs** it. It becomes one of the record's coordinators, if it isn't already, and holds the history
back until it has confirmed the record. So no later history can leave it out.

## What's proved
The compiler proves these for any size of cluster, and any order of losses, delays, repeats, cuts and crashes.
The numbers are those of the rules in NOTES.md.
- **Confirming (1, 2).** A record is confirmed only if more than half of its distinct owners really have
  it on their disks. Copies on fallbacks don't count. A coordinator confirms it as soon as it has that
  many receipts, and not before.
- **Hints (3).** A fallback takes each copy that it's asked to hold for an owner. It drops the copy and
  its hint only on a receipt from that very owner, and by then the owner has the record. Until then, each of
  its retries sends the copy again, and afterward it passes the receipt on to the coordinator that last asked it.
- **No duplicates (4).** The first delivery of a record to an owner adds one record to its disk, and a repeat
  changes nothing. Every copy on an owner or a fallback is, word for word, a record that some node was handed.
  No script that's accepted, and no storm, uses one reference for two different records. The `status` table
  has exactly one row for each record.
- **Nothing is taken back (5).** No stored record is ever lost, and no coordinator takes a confirmation
  back. A row of the `status` table says confirmed exactly when one of the record's coordinators does or a
  finished read has listed it, so no later table takes that back either.
- **The work gets done (6).** A coordinator may let one retry go by after it takes a record or restarts.
  At every later retry, it sends the record to each owner whose receipt it lacks. It also asks a fallback
  to hold that copy, if there's one besides itself.
  - Say that the weather loses and delays nothing, so LOSS is 0 and DELAY is 1. After `wait 43` or longer, an
    owner has every copy that a coordinator or a fallback owed it when the wait began, provided that the two
    are up and linked. A coordinator has the receipts too. Other nodes may still be down.
  - If there are no faults left at all, then after that wait each record that a node had taken when the wait
    began is on all of its owners, and that node has confirmed it. A repair that starts during the wait may
    take longer.
  - If `recover` finishes, every record is on all of its owners and is confirmed by all of its
    coordinators, and no hints are left.
- **Histories (7, 8).** A finished history lists every record of the object that a majority of its owners
  had stored when the read started, and so all that had been confirmed or listed by then. It lists only
  records of that object that a majority has stored, and no reference twice. From then on, the `status`
  table calls them all confirmed.
- **Own treatments (10).** A finished history lists every record of the object that its node had taken,
  from a `write` or a repair, when the read started, even if it had crashed in between. Besides those it
  lists just what the owners answered, so a fallback's copy or a later write gets in only through an answer.
- **Unfinished reads (part of 9).** An owner answers a read with just the records of that object that it has
  stored. Until a majority has answered, each retry asks every owner that hasn't. A node's rules drop a read
  only when it finishes or the node crashes. If `recover` finishes, no node has an unfinished read.
- **Nothing blank (12).** In a script that's accepted, every reference, object and treatment has a character
  that's neither a space nor one of the unseen characters below. Which characters those are is only tested.
- **Retries (14).** Whatever the weather, the clock passes no 20th tick until every node that's up has given
  the network its retries: a coordinator's copies and requests to fallbacks, as in 6, a fallback's copies, and
  a read's questions to the owners that it's still waiting for.
- **Faults.** A crash, a restart, a cut, a mend or a change of weather starts or ends no other fault, and
  touches no disk. A crash wipes the node's memory, which ends its unfinished reads, and none of the others
  changes a node at all. Nothing is delivered to a node that's down, or over a link that's cut.

The proofs have these limits:
- Where a node is said to send, ask or answer, what's proved is that it makes the message, and for a retry that
  the network is given it. That messages really arrive is proved only as far as the promises about `wait 43` go,
  which is for copies sent to owners and for their receipts, in weather that loses and delays nothing.
- They take it that nodes don't lie and that disks don't fail, as the simulation does.
- They're about steps that finish, so they don't rule out that the program stops with an internal error, runs
  for ever or runs out of memory.
- They don't cover the printing.

## What's only tested
The tests try these on fixed cases and on random ones, so a rare case could still go wrong.
- `wait` and `recover` finish. After random faults with delays of up to 90 ticks, the cluster has nothing left
  to do within 200 ticks of their end. Those tests check every disk after every event.
- Once the outages end, every read finishes, unless a crash has ended it (9). After the same faults that takes
  at most 42 ticks, and a read finishes as soon as its repairs are confirmed.
- The simulation loses none of a node's unfinished reads while time passes, or at a `write` or another `read`.
- A retry sends no more than it has to. The tests count the messages of every 20th tick.
- A read repairs no more than it has to, and only an owner's first answer counts. A history, a read's
  questions, and reads that end together all come in the order that NOTES.md gives.
- As it starts, a read names each own treatment that's still provisional, once and in order.
- A handoff works from end to end while a coordinator can't reach an owner: its request gets to a fallback, it
  moves on from a silent fallback, and the receipt gets back to it. Random crashes and cuts try this on 6 nodes.
- Each node is either an owner or a fallback of an object, and objects are spread evenly over the nodes.
- The network loses, delays and repeats as much as it's told to, and a node that's down sends nothing.
- A line is refused if some editor would break it between two words (11). Every Unicode space is tried
  inside steps and comments, and at their ends.
- A script is refused if two of its names look the same in the ways given below (13). Every character is
  checked against the list of unseen ones.
- A good script is accepted, and is read and played as written. A storm writes as many records as it's asked to.
- The story and the tables are printed correctly, including the first run on this page. The largest tests are
  a storm of 50,000 records, 50,000 reads at once, and 100,000 reads of objects that have just been written to.

## Limits on characters
Pasted text can have characters that hide a step, or that make two different names look the same. So a script
is refused if:
- a line, even a comment, has U+000B, U+000C, U+0085, U+2028 or U+2029 between two words, since some editors
  would show it as two lines
- a reference, an object or a whole treatment has nothing but spaces and **unseen** characters
- two references, or an object that's read and one that's written, differ only in unseen characters or in how
  an accent was typed.

Fonts differ, so the unseen characters are a fixed list, by Unicode 17:
- every control character, format character, default ignorable character and noncharacter. The format
  characters include U+0600 to U+0605, although fonts may draw those
- U+2800, U+FFFC and U+FFFD
- U+10FE80 to U+10FEFF, which are for private use, but which this program prints as U+FFFD.

Any other character counts as seen, including any other for private use, even if your font draws nothing for it.

## Finding your way in the code
`stet prove` checks the proofs, and `stet test --scripts` runs the tests. NOTES.md has the rules that a change
has to keep, and the finer points of the program's behavior. These are the main files in src/.

| Files | What they hold |
|-|-|
| script.stet, names.stet, looks.stet | They read a script, check its names, and say which characters are unseen. |
| node.stet, read_rules.stet, open_reads.stet | They have a node's rules for writes, its rules for reads, and what it remembers of unfinished reads. |
| roles.stet | It says what a node promises as an owner, a coordinator, a fallback and a reader. |
| network.stet, cluster.stet | They simulate the network, and join it to the nodes and a clock. |
| progress.stet, quorum.stet | They prove that the work gets done in time, and that a history is right. |
| session.stet, report.stet | They play the steps, and print the story and the tables. |
