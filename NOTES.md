# Notes

## Open questions about the spec
- **What makes two writes the same treatment?** The spec doesn't say. Here the conservator gives each
  treatment a reference, and two writes are the same treatment if the reference, the object and the
  words all match, whichever nodes they were handed to. The same work done again needs a new reference.
- **Is a record provisional if a majority holds it, but their receipts haven't arrived?** Here it is.
  The node that took the record only reports what it knows.

## Rules that must always hold
1. I'm told that my record is confirmed only once a majority of its distinct owners has stored it.
   Until then I'm told that it's provisional.
2. A copy on a fallback never counts toward that majority, and no owner counts twice.
3. A fallback keeps its copy and hint, through any outage, until the intended owner acknowledges them.
4. No treatment appears twice, however often it's delivered.
5. What an owner has stored stays stored, and what I was told is confirmed stays confirmed.
6. Once the outages end, every record reaches all of its owners and is confirmed.
