# Notes

## Open questions about the spec
- **What makes two writes the same treatment?** The spec doesn't say. Here the conservator gives each
  treatment a reference, and two writes are the same treatment if the reference, the object and the
  words all match, whichever nodes they were handed to. The same work done again needs a new reference.
  The script reader is what refuses one reference for two treatments. The nodes would keep both, so real,
  independent writers would need a rule for which one stands. `T1` with a Cyrillic T is a different reference.
- **Is a record provisional if a majority holds it, but their receipts haven't arrived?** Here it is.
  The node that took the record only reports what it knows.
- **Should a coordinator try another fallback when its own can't reach the owner?** Here it stays with
  one that answers. After `cut 4 0` and `cut 1 0`, with `--owners 1`, a record of `a` written at node 4
  waits on node 1 until a link is mended, though node 2 could deliver it. Moving on would confirm it
  sooner, and make more copies.
- **How many fallbacks may hold one copy?** Here there's no limit. One lost or late answer moves the
  coordinator on, and each fallback keeps its copy, so a long outage in bad weather puts it on all of them.
  A storm of 8,000 records sends 49 million messages on 100 nodes, and 0.4 million on 5. A limit would
  be cheaper, but could leave a copy with no fallback that's up.
- **May an owner be a fallback for another owner?** Here it may not. So with `--nodes 3`, or when the
  coordinator is the only other node, no hint is made, and a missing copy waits for its coordinator.
- **How large may a cluster or a storm be?** Here the only limit is 2^56, so a huge `--nodes` or storm
  runs out of memory. A stated limit would turn that into a refusal.

## Rules that must always hold
1. I'm told that my record is confirmed only once a majority of its distinct owners has stored it.
   Until then I'm told that it's provisional.
2. A copy on a fallback never counts toward that majority, and no owner counts twice.
3. A fallback keeps its copy and hint, through any outage, until the intended owner acknowledges them.
4. No treatment appears twice, however often it's delivered.
5. What an owner has stored stays stored, and a node that told me "confirmed" never takes it back.
6. Once the outages end, every record reaches all of its owners and is confirmed.

## Other rules
- A node that's down takes no record. The run says so and goes on, and the conservator has to write it again.
- A record that's written again at another node is provisional there, until that node has receipts of
  its own. The `status` table calls it confirmed once any of its coordinators has.
- A script is refused, before any of it is played, if it uses one reference for two different treatments.
  It's also refused if two references differ only in invisible or unprintable characters, or in how an
  accent was typed.
- A reference and an object are one word each, and are compared exactly. Spacing in a treatment is ignored.
  Any Unicode space separates words, including a no-break space.
- A script's lines may end in LF, CR LF or CR. A `#` after the start of a line is just part of a word.
- Half of the owners isn't a majority, so 4 owners need 3 receipts.
- A coordinator is never its own fallback. If no other node can be one, it just retries the owners.
- After a restart, a coordinator lets one retry go by, and starts again from the first fallback. So one
  that never stays up for two retries sends nothing again.
- A coordinator that missed a receipt may hand a fallback a copy that's already been delivered. It's
  delivered again, which adds nothing.
- A message is lost if its link is cut, or its node is down, when it arrives. What a node sends to
  itself takes one tick, whatever the weather.
- The tables look at every disk, even on a node that's down. Nothing is saved between runs.
- A delay is at most 65,535 ticks, and one wait at most 4,294,967,295.
