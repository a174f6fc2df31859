# Reviews

## 2027-01-08, after `set_reserve`
**No bug found.** From a separate project that imports the package, I tried:
- README's three examples, and the ticket's cases as the tests have them.
- 60,000 random programs against a graph of my own, in an optimized build, compared after each of 1.5
  million passes. They had blocks of 16 bytes to 128 KiB, objects at the edges of a block, notes, roots
  and mark stacks down to 0, and a reserve that changed between allocations.
- A 16 GiB heap with one object that fills it, and then with an array of over 2^31 references.
- Full heaps of shuffled lists, trees, long arrays and large objects, with the default reserve and one
  block, and some of them with other block sizes or at 1 GiB.
- Limits, options and sizes that are far out of range, expired and foreign `Ref`s, copying a heap,
  writing from `after_pass`, and keeping a payload across a collection. Each was refused.
- The real memory of a full 256 MiB heap whose notes overflow. It stayed 4 KiB within the limit.

### For the owner to decide
README.md or NOTES.md names each of these gaps, so I don't count them as bugs. The times are rough.
1. **With no notes, using the reserve makes the next collection take minutes.** Make a heap of 256 MiB
   with `notes_bytes: 0`, call `set_reserve(0)`, and fill it with a list of `allocate(1, 6)`. `collect`
   takes 263 s, with 8,134 rescans. Without `set_reserve` it takes 2 s, and with 64 KiB of notes 0.3 s.
   That's just when a runtime is trying to save its user's work. README warns of small notes and of a
   small reserve, but not that their costs multiply. Should there be a least size for the notes?
2. **A runtime can't always go back to its usual reserve.** Call `set_reserve(0)`, fill the heap with
   live objects, and collect. Any higher reserve then fails with `:not_free`, a refusal that the ticket
   doesn't have. The heap stays at one block until the caller tries again, so its next emergency has no
   room to use. This is the open question in NOTES.md.
3. **A full heap that's mostly references pauses for much longer than README's table shows,** with the
   default options. At 256 MiB, objects of 63 random references take 19 s, and a shuffled doubly linked
   list takes 9 s. On the same machine, the table's slowest row takes 4 s. A shuffled list of boxed
   values takes 34 s at 1 GiB.
4. **A fixed `Random` turns off the check for another heap's `Ref`.** With a provider that always gives
   the same bytes, `b.set_word(ref_from_a, 0, 7)` changes one of b's objects, with no panic.

## 2027-01-08, a second look
**No bug found.** I looked where the review above didn't, mostly from a separate project:
- The ticket's promises of speed. A million calls of `set_reserve` take about 6 ms, at 1 MiB and at 4 GiB.
  The benchmark at 8 MiB runs the same 1.79 billion instructions as it did before the ticket.
- 16 GiB heaps of small objects, so that copies have addresses over 2^31, with notes of 0 to 15 GiB.
- Full heaps of 256 MiB after `set_reserve(0)`, with the default notes: six patterns of references, blocks
  of 16 bytes to 128 KiB, and a million roots. The slowest took 27 s, with 8 random references an object.
- A runtime that keeps a table of strings of all sizes, through 15,000 collections. In 3,500 of them it
  went on to use up its reserve and restore it. Every string was checked each time.
- Every 13th limit up to 600,000 bytes, at five block sizes, with each heap filled and collected.
- Collecting in the middle of a write to a payload, overlapping stretches, failing out of `after_pass`,
  and forging a `Ref` or a budget. None compiles. An `after_pass` that collects another heap works.
- Heaps made in 2,000 tasks, whose `Ref`s all differed, and the memory of thousands of heaps at once.
- `stet release` of the package and of a program that uses it, and the tests with `--js` and `--wasm`.

### For the owner to decide
These add to the four above. Each follows from a signature or from what README.md or NOTES.md says, or
depends on the host, so I don't count them as bugs.
1. **`Heap.new` succeeding doesn't mean that the memory is there.** README says that it takes all the
   memory that the heap will ever use, but Linux only hands over the blocks as they're first written.
   Four heaps of 16 GiB were all made on a machine with 24 GiB and no swap, and took 1.3 GiB. So a laptop
   that's short of memory would find out in the middle of the user's work, and not by `:full`. I didn't
   fill them. Should `Heap.new` touch its blocks, or README warn of this?
2. **Buffers of a round size get only half of the heap.** With the defaults, 256 MiB is full at 122 MiB of
   `allocate(1, 4096)` or of `allocate(1, 8192)`, which have 16 and 32 KiB of payload. That's no better
   than two halves. Small objects can't use the gaps afterward, even after a collection. README warns of
   this, and `block_bytes` can't go above 128 KiB to avoid it.
3. **An expired `Ref` gives a wrong answer in a Set, with no panic.** Put a rooted object's `Ref` in a Set,
   collect, and read the root again: `has` is false. README names this for `==`, but a runtime that keys
   a table by identity would meet it without writing `==`.
4. **A host's limit has to be a little above the heap's.** `Heap.new(64 << 20)` runs out of memory in
   `tasks.isolated` with `memory: 64 << 20`, though the same pairing works at 256 MiB. Over 400 limits, the
   task needed up to 11 KiB beyond the budget, of which 7 KiB is its own. That's within what NOTES.md allows.
5. **A computed reserve can panic.** `set_reserve(n)` panics in the caller if n is negative, as
   `usual - needed` may be, or is 2^57, since it takes a `Size`. The first isn't rounded up to one block,
   and the second isn't `:too_large`. README says just that the call never panics.
6. **A mark stack of 1,024 entries can stall a large heap,** as README warns. With the array of
   test/long_array.stet in 2,000 pieces, at 256 MiB, a collection takes 49 s, against 1.4 s by default.
