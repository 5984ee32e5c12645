# Notes

## Rules that must always hold
1. I'm told that my record is confirmed only once a majority of its distinct owners has stored it.
   Until then I'm told that it's provisional.
2. A copy on a fallback never counts toward that majority, and no owner counts twice.
3. A fallback keeps its copy and hint, through any outage, until the intended owner acknowledges them.
4. No treatment appears twice, however often it's delivered.
5. What an owner has stored stays stored, and a node that told me "confirmed" never takes it back.
6. Once the outages end, every record reaches all of its owners and is confirmed.
7. A history lists, once each, every treatment of the object that was confirmed anywhere, or listed in
   any history, before the read started.
8. A history lists only treatments of that object that a majority of its distinct owners has stored.
9. Once the outages end, every open read finishes.
10. A history lists, once each, its node's *own* treatments: all those of the object that the node had taken,
    from a `write` or a repair, before the read started, even if it crashed in between.
11. No accepted script has U+000B, U+000C, U+0085, U+2028 or U+2029 between two words of a line, even
    in a comment. At the ends of a line they're spaces.
12. No accepted script has a reference, an object or a whole treatment with nothing but spaces and the
    unseen characters that README.md lists.
13. No accepted script has two references, or an object that's read and one that's written, that differ only
    in unseen characters or in how an accent was typed. It's refused at the later line. Two objects that are
    only written, or only read, may differ so, and `T1` with a Cyrillic T is simply another reference.
14. Whatever the weather, every node that's up makes its retries every 20 ticks.

## Other rules

### Scripts
- Only LF, CR LF and CR end a line, or count toward its number.
- Any Unicode space that rule 11 allows separates words, including a no-break space. Spacing in a treatment
  is ignored.
- A `#` after the start of a line is just part of a word.
- Two writes are the same treatment if the reference, the object and the words all match, whichever
  nodes they were handed to. The same work done again needs a new reference.
- Unseen characters, and a treatment's unseen words, are part of the record like any others.
- A delay is at most 65,535 ticks, and one wait at most 4,294,967,295.

### Writes
- A node that's down takes no record. The run says so and goes on, and the conservator has to write it again.
- A node confirms a record only by receipts that it has collected itself. Until then the record is
  provisional there, even if a majority holds it, another node has confirmed it or a history has listed it.
- Half of the owners isn't a majority, so 4 owners need 3 receipts.

### Fallbacks
- A coordinator is never its own fallback. If no other node can be one, as with `--nodes 3`, no hint is
  made, and the coordinator just retries the owners.
- A coordinator stays with a fallback that answers, even if that one can't reach the owner and another could.
- Any number of fallbacks may hold one copy. One lost or late answer moves the coordinator on, and each
  fallback keeps its copy.
- After a restart, a coordinator lets one retry go by, and starts again from the first fallback. So one
  that never stays up for two retries sends nothing again.
- A coordinator that missed a receipt may hand a fallback a copy that's already been delivered. It's
  delivered again, which adds nothing.

### Reads
- Every `read` step takes the next number, from 1, even if its node is down and it isn't started.
- Right after its starting line, a read prints `node 4 includes its own T1 in read 1` for each own treatment
  that's still provisional at that node, in the history's order. A read that isn't started prints none.
- A node asks each owner, itself included, in the order of `place`. Fallbacks take no part. At every retry,
  even the first, it asks again those that haven't answered: after its other messages, and by read number.
- Only an owner's first answer to that very read counts.
- A read prints a `repairs` line for each record that it repairs, even an own treatment that no answer has,
  and no provisional line.
- Reads that finish together go by number.
- A history goes by reference, character by character, a prefix first. Runs of the digits 0 to 9, of any
  length, compare as numbers. Ties, such as T02 and T2, go as in `status`.
- A read has no time limit. A crash ends the node's open reads for good, but their repairs go on after a
  restart. The reads that a crash abandons, or that are open when the script ends, are named by number.

### The simulation
- A message is lost if its link is cut, or its node is down, when it arrives. What a node sends to
  itself takes one tick, whatever the weather.
- The tables look at every disk, even on a node that's down.
- A cluster or a storm has no limit but 2^56, so a huge one runs out of memory.
