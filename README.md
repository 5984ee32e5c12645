# handoff
A simulated cluster that keeps museum conservation records. While an owner of a record is
unreachable, a fallback node holds its copy and delivers it later. The record is reported as
provisional until a majority of its owners have stored it.

## Running it
    stet build                               # writes tmp/main
    tmp/main run examples/outage.txt         # plays a script, and prints examples/outage.out
    tmp/main storm 8 --seed 7                # writes 8 records while things fail at random
    tmp/main storm 3 --nodes 7 --owners 5 --trace
    tmp/main place amphora                   # names an object's owners and fallbacks

There are 5 nodes, numbered from 0, and 3 owners for each record, unless you say otherwise. The same
seed gives the same run, and `--trace` prints each message that arrives. `run -` reads standard input.
The exit code is 1 for a mistake in a script, and 2 for a bad option or a file that can't be read.

A script has one step on each line, and a line that starts with `#` is a comment.

| Step | What happens |
|-|-|
| `write NODE REFERENCE OBJECT TREATMENT...` | A conservator hands a record to a node |
| `crash NODE`, `restart NODE` | The node loses its memory and keeps its disk, or comes back |
| `cut A B`, `mend A B` | The link between two nodes fails, or works again |
| `weather LOSS REPEAT DELAY` | LOSS% of messages are lost, REPEAT% of the rest come twice, and each takes 1 to DELAY ticks. It starts as `0 0 1` |
| `wait TICKS` | Time passes |
| `recover` | Every fault ends, and time passes until nothing is left to deliver |
| `status`, `disks` | Prints a table of the records, or of the nodes |

## How it works
An object's name picks its owners from a ring of the nodes, and the other nodes are its fallbacks.
The node that takes a record is its *coordinator*. It saves the record, sends it to the owners and
collects their receipts. Every 20 ticks, each node sends again what hasn't been acknowledged. If an
owner has been silent for a whole interval, the coordinator also asks a fallback to hold that copy,
and moves to the next fallback if that one is silent too. The fallback sends the copy until the owner
acknowledges it, and then passes the receipt on.

The nodes' rules are in src/node.stet, the network is in src/network.stet, and src/cluster.stet joins them.

## What's proved
For any size of cluster, and any order of losses, delays, repeats, cuts and crashes:
- A record is confirmed only if more than half of its distinct owners really have it on their disks.
  Copies on fallbacks don't count.
- A fallback drops a copy and its hint only on the intended owner's own receipt, and by then that
  owner has the record. Until then, each of the fallback's retries sends it again.
- An owner's first delivery of a record adds one record to its disk, and a repeat changes nothing.
- No stored record is ever lost, and no coordinator takes a confirmation back.
- If `recover` finishes, every record that was accepted is on all of its owners, and no hints are left.

The proofs take it that nodes don't lie and that disks don't fail, as the simulation does.

## What's only tested
- That the work gets done: coordinators retry, fallbacks are asked and take copies, a record is
  confirmed as soon as a majority's receipts arrive, and `recover` finishes. Generated faults test
  this, with every disk audited after every event.
- That the network loses, delays and repeats as much as it's told to.
- Reading scripts, and the printed story and tables, including that each treatment has one row.
  test/run.sh audits the story of a storm of 50,000 records.

A storm of a million records takes about 25 seconds and 2 GB.
