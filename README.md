# handoff
A simulated cluster that keeps museum conservation records. While an owner of a record is
unreachable, a fallback node holds its copy and delivers it later. The record is reported as
provisional until a majority of its owners have stored it. Any node can read an object's treatment history.

## Running it
    stet build                               # writes tmp/main
    tmp/main run examples/outage.txt         # plays a script, and prints examples/outage.out
    tmp/main storm 8 --seed 7                # writes 8 records while things fail at random
    tmp/main storm 3 --nodes 7 --owners 5 --trace
    tmp/main place amphora                   # names an object's owners and fallbacks

There are 5 nodes, numbered from 0, and 3 owners for each record, unless you say otherwise. The same
seed gives the same run, and `--trace` prints each message that arrives. `run -` reads standard input.
The exit code is 1 for a mistake in a script, and 2 for a bad option or a file that can't be read.
It's 101 if the output can't be written, and 102 if memory runs out.

A script has one step on each line, and a line that starts with `#` is a comment. A line is refused if it has
U+000B, U+000C, U+0085, U+2028 or U+2029 between two words, since some editors would show it as two lines.

| Step | What happens |
|-|-|
| `write NODE REFERENCE OBJECT TREATMENT...` | A conservator hands a record to a node |
| `read NODE OBJECT` | A conservator asks a node for the object's history, which is printed when the read finishes |
| `crash NODE`, `restart NODE` | The node loses its memory and its open reads, and keeps its disk, or comes back |
| `cut A B`, `mend A B` | The link between two nodes fails, or works again |
| `weather LOSS REPEAT DELAY` | LOSS% of messages are lost, REPEAT% of the rest come twice, and each takes 1 to DELAY ticks. It starts as `0 0 1` |
| `wait TICKS` | Time passes |
| `recover` | Every fault ends, and time passes until nothing is left to deliver and no read is open |
| `status`, `disks` | Prints a table of the records, or of the nodes |

A script is also refused if a reference, an object or a whole treatment has nothing but *unseen* characters and
spaces, or if two references, or an object that's read and one that's written, differ only in unseen characters.
Fonts differ, so those are a fixed list, by Unicode 17:
- every control character, format character, default ignorable character and noncharacter
- U+2800, U+FFFC and U+FFFD
- U+10FE80 to U+10FEFF, which are for private use, but which this program prints as U+FFFD

Any other character counts as seen, including any other for private use, even if your font draws nothing for it.

## How it works
An object's name picks its owners from a ring of the nodes, and the other nodes are its fallbacks.
The node that takes a record is its *coordinator*. It saves the record, sends it to the owners and
collects their receipts. Every 20 ticks, each node sends again what hasn't been acknowledged. If an
owner has been silent for a whole interval, the coordinator also asks a fallback to hold that copy,
and moves to the next fallback if that one is silent too. The fallback sends the copy until the owner
acknowledges it, and then passes the receipt on.

A read asks the object's owners for their records, and its history is every record in the first majority
of answers, together with its *own* treatments: those of the object that the node coordinated when the
read started. The read names the ones that the node hasn't confirmed yet. If one of those answers lacks a
record, own or not, the node *repairs* it: it becomes a coordinator, if it isn't one, and holds the history
back until it has confirmed that record. So no later history can leave it out.

The nodes' rules are in src/node.stet and src/read_rules.stet, the network is in src/network.stet, and
src/cluster.stet joins them. src/progress.stet has the proof that the work gets done in time, and
src/quorum.stet the proof that a history is right.

## What's proved
These hold for any size of cluster, and any order of losses, delays, repeats, cuts and crashes. The
numbers are those of the rules in NOTES.md.
- **Confirming (1, 2).** A record is confirmed only if more than half of its distinct owners really have
  it on their disks. Copies on fallbacks don't count. A coordinator confirms it as soon as it has that
  many receipts, and not before.
- **Hints (3).** A fallback takes each copy that it's asked to hold for an owner. It drops the copy and
  its hint only on that owner's own receipt, and by then the owner has the record. Until then, each of
  its retries sends the copy again, and afterward it passes the receipt on to the coordinator that
  the hint names.
- **No duplicates (4).** An owner's first delivery of a record adds one record to its disk, and a repeat
  changes nothing. Every stored or hinted copy is, word for word, a record that some node was handed.
  No script that's accepted, and no storm, uses one reference for two different records.
  The `status` table has exactly one row for each record.
- **Nothing is taken back (5).** No stored record is ever lost, and no coordinator takes a confirmation
  back. A row of the `status` table says confirmed exactly when one of its coordinators does or a
  finished read has listed it, so no later table takes that back either.
- **The work gets done (6).** A coordinator may let one retry go by after it takes a record or restarts.
  At every later retry, it sends the record to each owner whose receipt it lacks. It also asks a fallback
  to hold that copy, if there's one besides itself.
  - Say that the weather is *calm*: a LOSS of 0 and a DELAY of 1. After `wait 43` or longer, an owner has
    every copy that a coordinator or a fallback owed it when the wait began, provided that the two are up
    and linked. A coordinator has the receipts too. Other nodes may still be down.
  - If there are no faults left at all, then after that wait every record is on all of its owners, and
    is confirmed by each node that had taken it when the wait began.
  - If `recover` finishes, every record is on all of its owners and is confirmed by all of its
    coordinators, and no hints are left.
- **Histories (7, 8).** A finished history lists every record of the object that a majority of its owners
  had stored when the read started, and so all that had been confirmed or listed by then. It lists only
  records of that object that a majority has stored, and no reference twice. From then on, the `status`
  table calls them all confirmed.
- **Own treatments (10).** A finished history lists every record of the object that its node had taken,
  from a `write` or a repair, when the read started, even if it had crashed in between. Besides those it
  lists just what's in the answers, so a fallback's copy or a later write gets in only through an answer.
- **Open reads (part of 9).** An owner answers each question with just the records of that object that it
  has stored. Until a majority has answered, each retry asks every owner that hasn't. A node keeps a read
  open until it finishes or the node's memory is wiped. If `recover` finishes, no read is open.
- **Retries (14).** Whatever the weather, the clock passes no 20th tick until every node that's up has given
  the network its retries: a coordinator's copies and requests to fallbacks, as in 6, a fallback's copies, and
  an open read's questions to the owners that it's still waiting for.
- **Nothing blank (12).** In a script that's accepted, every reference, object and treatment has a character
  that's neither a space nor unseen. Which characters are unseen is only tested.
- **Faults.** A crash, a restart, a cut, a mend or a change of weather starts or ends no other fault, and
  touches no disk. A crash wipes the node's memory, which ends its open reads, and none of the others changes
  a node at all. Nothing is delivered to a node that's down, or over a link that's cut.

Where a node is said to send, ask or answer, what's proved is that it makes the message, and for a retry that
the network is given it. That messages really arrive is proved only as far as the promises about `wait 43` go:
in calm weather, for copies sent to owners and for the owners' receipts.

The proofs take it that nodes don't lie and that disks don't fail, as the simulation does. They're about
steps that finish, so they don't rule out a panic, an endless loop or running out of memory. They don't cover
the printing.

## What's only tested
- That `wait` and `recover` finish. Generated faults test that the cluster settles within 200 ticks of
  their end, when delays are at most 90, with every disk audited after every event.
- That every open read finishes once the outages end (9). The same generated faults test that it takes at
  most 42 ticks, and that a read finishes as soon as its repairs are confirmed.
- That a node loses no open read while time passes, or at a `write` or another `read`.
- That a retry sends no more than it has to. The generated faults count the messages of every 20th tick.
- That a read repairs no more than it has to, that only an owner's first answer counts, and the order of
  a history, of the questions, and of reads that end together.
- That a read names each unconfirmed own treatment once, in order, as it starts.
- The whole of a handoff, while a coordinator can't reach an owner: that its request gets to a
  fallback, that it moves on from a silent fallback, and that the receipt gets back to it. Generated
  crashes and cuts test this on 6 nodes.
- That each node is either an owner or a fallback of an object, and that objects are spread evenly.
- That the network loses, delays and repeats as much as it's told to, and that a node that's down
  sends nothing.
- That a line is refused if some editor would break it between two words (11). Every Unicode space is tried
  inside steps and comments, and at their ends.
- That a script is refused if two of its references differ only in unseen characters, or in how an
  accent was typed, or if an object that's read and one that's written do (13). Every character is
  checked against the list of unseen ones.
- That a good script is accepted, and is read and played as written, and that a storm writes as many
  records as it's asked to.
- The printed story, the tables of disks and of a history, and the `status` table's layout and its columns of nodes.
  test/run.sh audits the story and the tables of a storm of 50,000 records. It also makes 50,000 reads at
  once, and 100,000 at a node that has just written to each of their objects.

On 5 nodes, a storm of a million records takes about 30 seconds and 2 GB. Large clusters are much
slower: on 100 nodes, 8,000 records take about 20 seconds. A wait takes time in proportion to its ticks,
unless nothing is left to deliver and no read is open.
