# Notes

## Open questions about the spec
- **Do both halves of a reference have to be on the disk?** The spec leaves the file layout open,
  and lets recovery rebuild a half. So the files hold each reference once, and opening the store
  builds both lists from that record. No crash can leave half of one.
- **What does a path's length count, and which way does it go?** It counts references, and follows
  them only in their own direction. The one path from a component to itself has length 0.

## Rules that must always hold
1. A batch is there whole or not at all, whenever the process is killed, even during recovery.
2. Once I'm told that a batch is committed, it's never lost.
3. Every reference is in the lists at both of its ends.
4. No reference ever leads to or from a component that isn't committed.
5. A path query gives me every path within my limit, each once, and nothing else.
6. No path visits a component twice, even when rules refer to each other.
7. If the files are damaged I'm told so. I never get an answer from part of my prototype.
