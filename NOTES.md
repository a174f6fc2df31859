# Notes

## Open questions
None.

## What must always hold
1. A collection never loses or changes anything that I can still reach, and it frees all the rest,
   whatever its size.
2. After each pass, no live reference points into a released block.
3. A collection never runs out of room. A window is started only if its survivors are sure to fit, and
   the whole reserve is free after each pass and each call.
4. The heap and its bookkeeping together never exceed the limit that I stated. Their memory is there
   when the heap is made, and using it takes no more.
5. When the notes overflow, the collector rescans, and I get the same heap as if they hadn't.
6. The report gives the passes that were made and the true peak memory, notes included. The peak is
   what's in use at one instant.
7. I can make a large object whenever enough blocks are free beyond the reserve, wherever they lie.
8. Changing the reserve changes nothing else: it never collects, moves or changes an object, or expires
   a reference. The heap then gives the answers of one that was made with that reserve, and has the same
   objects in the same places.
9. From a limit of 16 MiB up, the notes and the mark stack each have at least 1/1024 of it, rounded down.

## Other rules
- The default options leave at least 95% of a 256 MiB limit for objects.
- A block with no survivors is released straight after marking, so a heap that's all garbage takes 0 passes.
- Live bytes count a large object's size, unrounded. The peak and the freed blocks count its whole
  blocks. A pass's copied bytes and released blocks leave it out.
- A large object is said to be in the block that has its header. All but the last of its blocks show as full.
- A stretch is never empty: asking for one at the payload's end panics, like any index out of range.
- A size that's negative or over 2^56 isn't a `Size`, so passing one panics in the caller.
