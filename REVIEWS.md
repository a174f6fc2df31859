# Reviews

## 2027-01-08, after `set_reserve`
**No bug found.** From a separate project that imports the package, I tried:
- README's three examples, and the ticket's cases as the tests have them.
- 60,000 random programs against a graph of my own, in an optimized build, compared after each of 1.5
  million passes. They had blocks of 16 bytes to 128 KiB, objects at the edges of a block, notes, roots
  and mark stacks down to 0, and a reserve that changed between allocations.
- A 16 GiB heap with one object that fills it, and then with an array of over 2^31 references.
- Full heaps of shuffled lists, trees, long arrays and large objects, with the default reserve and one
  block, and some of them with other block sizes or at 1 GiB.
- Limits, options and sizes that are far out of range, expired and foreign `Ref`s, copying a heap,
  writing from `after_pass`, and keeping a payload across a collection. Each was refused.
- The real memory of a full 256 MiB heap whose notes overflow. It stayed 4 KiB within the limit.

### For the owner to decide
README.md or NOTES.md names each of these gaps, so I don't count them as bugs. The times are rough.
1. **With no notes, using the reserve makes the next collection take minutes.** Make a heap of 256 MiB
   with `notes_bytes: 0`, call `set_reserve(0)`, and fill it with a list of `allocate(1, 6)`. `collect`
   takes 263 s, with 8,134 rescans. Without `set_reserve` it takes 2 s, and with 64 KiB of notes 0.3 s.
   That's just when a runtime is trying to save its user's work. README warns of small notes and of a
   small reserve, but not that their costs multiply. Should there be a least size for the notes?
2. **A runtime can't always go back to its usual reserve.** Call `set_reserve(0)`, fill the heap with
   live objects, and collect. Any higher reserve then fails with `:not_free`, a refusal that the ticket
   doesn't have. The heap stays at one block until the caller tries again, so its next emergency has no
   room to use. This is the open question in NOTES.md.
3. **A full heap that's mostly references pauses for much longer than README's table shows,** with the
   default options. At 256 MiB, objects of 63 random references take 19 s, and a shuffled doubly linked
   list takes 9 s. On the same machine, the table's slowest row takes 4 s. A shuffled list of boxed
   values takes 34 s at 1 GiB.
4. **A fixed `Random` turns off the check for another heap's `Ref`.** With a provider that always gives
   the same bytes, `b.set_word(ref_from_a, 0, 7)` changes one of b's objects, with no panic.
