# Reviews

## 2027-01-06, at 5d8df5f
One minor bug, in the check for names that look alike. None was found in confirming, hints or reads.

### Bug: some unseen characters get past the check for lookalike names
    printf 'write 4 T1 amphora\357\277\271 Waxed\nwait 5\nread 4 amphora\nwait 5\n' | tmp/main run -
    printf 'write 4 T1 amphora Waxed\nwrite 3 T1\357\277\271 amphora Waxed\nwait 5\nread 4 amphora\nwait 5\n' | tmp/main run -

The extra character is U+FFF9, a formatting mark that has no width on a terminal.
- **The right answer** is to refuse both scripts, at lines 3 and 2. NOTES.md says so of names that "differ
  only in invisible or unprintable characters".
- **The program** plays both without a warning. The first prints `finishes read 1 of amphora (0 treatments)`
  after T1 was confirmed. The second lists what looks like `T1  Waxed` twice.

The same happens with U+FFFA, U+FFFB, the unprintable U+FFFE and U+FFFF, the blank U+2800, and U+FFFC, which
stands for a picture in pasted text. They're all rare, and some fonts draw a box for them.

### For the owner to decide
None of these breaks a written rule, but each was seen and could hurt a user.
1. **A near miss of an object's name gives an empty history, with no warning.** After a write to `Amphora`,
   or to `amphora` with a Cyrillic a, `read 4 amphora` finds 0 treatments. It also does after
   `write 4 T1 <U+200B> amphora Waxed`, where the invisible word becomes the object.
2. **A history gives no sign of another node's provisional treatment that no answer has.** Cut node 4 from
   0, 1 and 2, and write to `amphora` there. A read at node 3 a tick later finds 0 treatments.
3. **A coordinator stays with a fallback that can't deliver.** With `--nodes 6`, cut both 0 and 4 from 1
   and 2, and write to `amphora` at 0. It's still provisional at tick 10,000, though fallback 5 reaches everyone.
4. **A node may confirm a record that it can't read back.** After `cut 4 0` and `cut 4 1`, a write to
   `amphora` at 4 is confirmed through a fallback, but a read there is still open 10,000 ticks later.
5. **A read waits for its own treatment's retries,** which is the open question in NOTES.md. If the write's
   first sends were lost, the read takes 42 ticks and not 2, on a good network.
6. **A coordinator that crashes and restarts every 20 ticks never sends again.** After 2,000 ticks of that
   on a good network, a record whose first sends were lost is on no owner or fallback.
7. **A write at a node that's down is dropped.** One line says so, but `status` has no row for it, and
   `recover` still says that every owner has its records.
8. **U+2028 and U+0085 count as spaces, though some editors break the line there.** The step after one
   silently becomes part of the treatment or the comment before it.
9. **Storms on 100 nodes are slow,** as README.md says: 22 seconds for 8,000 records, and a minute for 16,000.

### What was tried
- 8,000 random scripts, on 1 to 8 nodes with any number of owners and every kind of fault. A separate model
  followed each trace, and agreed with every line of the story, the tables' words and the count of messages
  sent. That covered about 49,000 histories, 25,000 repairs and 30,000 `includes its own` lines.
  The model needed one harmless quirk: if `recover` ends on a 20th tick, that tick's retry comes after the
  next steps, so a read that starts then asks twice at once.
- The 15 given cases, which pass.
- Every control, formatting and space character in a reference. Accents, wide and right-to-left text, bad
  UTF-8, an empty script, numbers out of range, a script through a link or a pipe, and a full output device.
- Size. 100,000 reads take about half a second, with or without 200,000 records of other objects at the
  node. 200,000 reads that wait for one repair take 1.4 s. A reference of a million digits takes 0.3 s.
  A storm of a million records takes 39 s and 2.1 GB.

### What README.md called proved
Two slips, each made in a throwaway copy, showed that it said more than the claims do. The committed program
has neither. With each, the changed function and the callers that were tried still proved.
- **No node retries while the weather loses messages.** All 104 tests and test/run.sh passed too, so nothing
  guards against this one.
- **A `restart` of a node that's up drops its open reads.** A test caught this one.

## 2027-01-06, second review, at 8561782
No new bug was found. The code hasn't changed since the review above, and its one bug is still there.

### For the owner to decide
These add to the nine above. None breaks a written rule, but each was seen and could hurt a user.

10. **A `write` with a word missing or added is confirmed under the wrong object.** With no reference,
    `write 4 amphora Removed soluble salts` is filed under the object `Removed`, and `read 4 amphora` finds
    0 treatments. `write 4 T1 Greek vase Waxed` and `write 4 T2 Greek urn Glued` share one history, `Greek`.
11. **A last line with no line ending is taken as whole.** A script that's cut short in a treatment is played
    without a warning. If it's joined to another script, as in `write 4 T1 amphora Waxedwrite 4 T2 amphora Glued`,
    T1 is confirmed with those words and T2 is never written.
12. **Owners don't pass a record to each other.** Cut node 4 from 1, 2 and 3, and write to `amphora` there. At
    tick 10,000 it's provisional and on owner 0 alone, though 0 reaches everyone. The same happens on a good
    network if the coordinator goes down for good after reaching one owner, and before it asks a fallback.
13. **`status` can say provisional of a record that's on every owner.** Write to `amphora` at 4, `wait 1` and
    `crash 4`. At tick 10,000 its row says `provisional`, and stored on `0, 1, 2`, which invites doing the work
    again. A read at another node makes it confirmed.
14. **Long delays flood the network,** since retries don't slow down. After `weather 0 0 65535`, 1,000 writes,
    `wait 200000` and `recover` send 15.7 million messages, and take 98 seconds and 1 GB. Copies that are still
    on their way also hold `recover` up: for one record, confirmed at tick 122, it ended at tick 61,158.
15. **A long wait is slow while any copy is owed,** as README.md says. With one record and one owner down,
    `wait 4294967295` was stopped after 100 seconds, and nothing had reached its output file by then.

### What was tried
- **That storms, and scripts without `read`, print what they did.** 1,000 of each printed the same traces,
  byte for byte, as builds from before the last two tickets (487cf91 and d1dac2f). A storm of 5,000 records
  takes 2% more instructions than it did, and timings of larger runs differ by no more than their noise.
- **Storms and larger clusters.** Those storms, and 2,000 random scripts with reads, ran on 1 to 30 nodes, with
  any number of owners and any seed. The scripts had delays of up to 65,535. An audit of the printed story found
  no early confirmation, no hint dropped early, nothing stored twice, and nothing wrong in 13,000 histories.
  Reads finished within 42 ticks of the faults' end. With delays of at most 90, the cluster settled within 103.
- **The command line.** Seeds and sizes at and past their limits, `place` with odd names, a folder or a closed
  input as the script, and a closed output. Each gave the exit code that README.md says.
- **Scripts as files.** UTF-16, the same script twice, two scripts with byte-order marks joined, the program's
  own output as a script, and escapes and direction marks in names.
- **The network and the layout.** `weather 30 40 10` lost 30.0% of 594,000 messages and repeated 40.0% of the
  rest. Accession numbers spread evenly on 4, 5, 8 and 16 nodes. Six coordinators of one record, all cut from
  its owners and sharing one fallback, each confirmed it, 40 ticks apart.
- **Size.** 100 records on 1,001 owners take 4.5 s, and 1,000 on 100,000 nodes take 9 s. 4,000 reads of one
  growing history print 146 MB in 18 s. 100,000 crashes after a large backlog take 3 s. A reference with
  400,000 accents, and a treatment of a megabyte, each take under a second.
