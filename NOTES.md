# Notes

## Open questions
- **Should an object be able to outgrow a block?** SPEC.md doesn't say. Here it can't, since one
  that spans blocks needs a run of free ones, which a small reserve can't promise. A runtime has to
  split a longer array into pieces, and objects of just over half a block leave half of the heap empty.
- **How long may a collection take?** SPEC.md doesn't say. With the defaults, the work grows in step
  with the heap. A small fixed reserve, notes or mark stack is allowed, and can make it grow much
  faster. The other way is to refuse those.
- **Is the peak what's in use, or what was taken from the host?** Here it's the most that's in use
  at one instant. The heap takes all of its memory when it's made, and gives that figure separately.
- **May the package ask for `Random`?** Two heaps that were made alike can't be told apart without
  something from outside, so `Heap.new` draws a random number, and each program has to grant that.
  The other way is for callers to number their heaps, which fails silently if they forget.

## What must always hold
1. A collection never loses or changes anything that I can still reach, and it frees all the rest.
2. A window is started only if its survivors are sure to fit, so a collection never runs out of room.
3. The heap and its bookkeeping together never exceed the limit that I stated.
4. When the notes overflow, the collector rescans, and I get the same heap as if they hadn't.
5. After each pass, no live reference points into a released block.
6. The report gives the passes that were made and the true peak memory, notes included.

## Other rules
- The limit counts the bytes that the heap asks its host for. The host's allocator may round each of
  the heap's 12 arrays up by as much as a page, and that isn't counted.
- A block with no survivors is released straight after marking, so a heap that's all garbage takes 0
  passes.
- Every collection copies every survivor, and packs them in the order that they were allocated in.
- A `Ref` that `after_pass` reads expires at the next pass.
