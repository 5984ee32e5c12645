# Notes

## Open questions about the spec
None.

## Rules that must always hold
1. I'm told that my record is confirmed only once a majority of its distinct owners has stored it.
   Until then I'm told that it's provisional.
2. A copy on a fallback never counts toward that majority, and no owner counts twice.
3. A fallback keeps its copy and hint, through any outage, until the intended owner acknowledges them.
4. No treatment appears twice, however often it's delivered.
5. What an owner has stored stays stored, and a node that told me "confirmed" never takes it back.
6. Once the outages end, every record reaches all of its owners and is confirmed.
7. A history lists, once each, every treatment of the object that was confirmed anywhere, or listed in
   any history, before the read started.
8. A history lists only treatments of that object that a majority of its distinct owners has stored.
9. Once the outages end, every open read finishes.
10. A history lists, once each, every treatment of the object that its node had taken before the read
    started.
11. No accepted script has U+000B, U+000C, U+0085, U+2028 or U+2029 between two words of a line.
12. No accepted script has a reference, an object or a treatment with nothing to see.
13. No accepted script has two references, or an object that's read and one that's written, that differ only
    in unseen characters.
14. Whatever the weather, every node that's up makes its usual retries every 20 ticks.

## Other rules
- Two writes are the same treatment if the reference, the object and the words all match, whichever
  nodes they were handed to. The same work done again needs a new reference.
- A record is provisional at a node until the receipts arrive, even if a majority already holds it.
- A node that's down takes no record. The run says so and goes on, and the conservator has to write it again.
- A record that's written again at another node is provisional there, until that node has receipts of
  its own. The `status` table calls it confirmed once any of its coordinators has, or a finished read
  has listed it, whichever nodes are down.
- A script is refused, before any of it is played, if it uses one reference for two different treatments.
  It's also refused if two references differ only in unseen characters, which README.md lists, or in how an
  accent was typed. `T1` with a Cyrillic T is a different reference. Only the script reader checks this.
- A name that has an unseen character, something to see and no lookalike is accepted as it's typed.
- A script is refused, at the later line, if an object that's read and one that's written differ only in
  those ways. Two that are only written, or only read, may.
- A `write` or a `read` is refused if its reference, its object or its whole treatment has nothing but unseen
  characters and spaces. A treatment with something to see keeps its unseen characters, and its unseen words.
- A reference and an object are one word each, and are compared exactly. Spacing in a treatment is ignored.
  Any Unicode space separates words, including a no-break space, except for the five of rule 11.
- Only LF, CR LF and CR end a script's line, or count toward its number. A line, even a comment, is refused
  if it still has one of those five once the spaces at its ends are dropped. At the ends they're spaces.
- A `#` after the start of a line is just part of a word.
- Half of the owners isn't a majority, so 4 owners need 3 receipts.
- An owner is never a fallback for another owner, and a coordinator is never its own fallback. If no
  other node can be one, as with `--nodes 3`, no hint is made, and the coordinator just retries the owners.
- A coordinator stays with a fallback that answers, even if that one can't reach the owner and another could.
- Any number of fallbacks may hold one copy. One lost or late answer moves the coordinator on, and each
  fallback keeps its copy.
- After a restart, a coordinator lets one retry go by, and starts again from the first fallback. So one
  that never stays up for two retries sends nothing again.
- A coordinator that missed a receipt may hand a fallback a copy that's already been delivered. It's
  delivered again, which adds nothing.
- A message is lost if its link is cut, or its node is down, when it arrives. What a node sends to
  itself takes one tick, whatever the weather.
- The tables look at every disk, even on a node that's down. Nothing is saved between runs.
- A delay is at most 65,535 ticks, and one wait at most 4,294,967,295.
- A cluster or a storm has no limit but 2^56, so a huge one runs out of memory.

### Reads
- Every `read` step takes the next number, from 1, even if its node is down and it isn't started.
- A read's *own* treatments are those of its object that its node coordinates when the read starts, from a
  `write` or a repair, even if it has crashed since. A copy that it only holds as a fallback isn't one,
  nor is a record that it takes later.
- Right after its starting line, a read prints `node 4 includes its own T1 in read 1` for each own treatment
  that the node hasn't itself confirmed yet, in the history's order. A read that isn't started prints none.
- A node has *itself confirmed* a record only by receipts of its own, and not by listing it in a history.
  So a later read there may repair it, and a `write` of it there is provisional at first.
- A node asks each owner, itself included, in the order of `place`. Fallbacks take no part. At every retry,
  even the first, it asks again those that haven't answered: after its other messages, and by read number.
- Only an owner's first answer to that very read counts. The first majority fixes the history, which is
  every record in their answers, together with the read's own treatments.
- A record of the history, own or not, needs repair if one of those answers lacks it and the node hasn't
  itself confirmed it. The node becomes its coordinator, if it isn't already, as on a `write`, but prints
  no provisional line.
- So a read waits for an own treatment that no answer has, and prints a `repairs` line for it.
- A read finishes as soon as the node has confirmed all of those. Reads that finish together go by number.
- A history goes by reference, character by character, a prefix first. Runs of the digits 0 to 9, of any
  length, compare as numbers. Ties, such as T02 and T2, go as in `status`.
- A read has no time limit. A crash ends the node's open reads for good, but their repairs go on after a
  restart. The reads that a crash abandons, or that are open when the script ends, are named by number.
- The promise about `wait 43` covers only what a node had taken when the wait began, and so not a repair
  that starts during it.
