# Notes

## Open questions
None.

## What must always hold
1. A collection never loses or changes anything that I can still reach, and it frees all the rest.
   That includes a large object, all that it refers to, and every block of one that I can't reach.
2. A window is started only if its survivors are sure to fit, so a collection never runs out of room.
3. The heap and its bookkeeping together never exceed the limit that I stated, and the whole reserve
   is free after each call and each pass, with large objects too.
4. When the notes overflow, the collector rescans, and I get the same heap as if they hadn't.
5. After each pass, no live reference points into a released block.
6. The report gives the passes that were made and the true peak memory, notes included. The peak is
   what's in use at one instant.
7. I can make a large object whenever enough blocks are free beyond the reserve, wherever they lie.
8. Changing the reserve never collects, moves or changes an object, or expires a reference.
9. Once the reserve is changed, allocating and collecting give the answers that they would in a heap
   made with that reserve, with the same objects in the same places.
10. A heap's memory is there when it's made, and using the heap takes no more.
11. From a limit of 16 MiB up, the notes and the mark stack each have at least 1/1024 of it, rounded down.

## Other rules
- The limit counts the bytes that the heap asks its host for. The host's allocator may round each of
  the heap's 14 arrays up by as much as a page, and that isn't counted. That may be a huge page, of 2 MiB.
- The default options leave at least 95% of a 256 MiB limit for objects.
- A block with no survivors is released straight after marking, and so are a dead large object's. A
  heap that's all garbage, or where only large objects survive, takes 0 passes.
- Every collection copies every small survivor, and packs them in the order that they were allocated in.
- Making a large object leaves small ones to go on filling the block that they were filling.
- Live bytes count a large object's size, unrounded. The peak and the freed blocks count its whole
  blocks. A pass's copied bytes and released blocks leave it out.
- A large object is said to be in the block that has its header. Its last block shows the remainder as
  used, and the others show as full.
- A stretch is never empty: asking for one at the payload's end panics, like any index out of range.
- A `Ref` that `after_pass` reads expires at the next pass.
- A reserve that leaves no block for objects is refused as `:too_large`, even if it also isn't free,
  since collecting won't help.
- A size that's negative or over 2^56 isn't a `Size`, so passing one panics in the caller.
