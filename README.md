# markcopy
markcopy is a Stet package that gives your program a simulated heap with a garbage collector. It's for a
language runtime, or any other graph of objects, that has to stay within a fixed amount of memory. A
copying collector usually keeps half of its memory empty. This one keeps 2% empty, and leaves about 95%
for objects.

## A first program
You make a heap with a limit on its memory, and allocate objects in it. An object has *references* to
other objects, and a *payload* of 32-bit words for your own data. Your program holds an object by a `Ref`.

The heap also has numbered *roots*, where you put the objects that you want to keep. An object is *live*
if a root leads to it, directly or through references. When the heap is full, you call `collect`, which
frees every other object and moves the live ones together.

Make a project and add this package to it, where DIR is this folder:

```sh
stet new hello tool empty
cd hello
stet add DIR local/markcopy
echo '  may use Random' >> package.stet
```

The last command writes a grant below the package's entry in package.stet. It's needed because each heap
draws one random number, by which it tells its own `Ref`s from another heap's. Now put this in
src/main.stet:

```stet
import local/markcopy { Heap, Ref }

// Allocation never collects by itself, so you choose when objects move.
fn new_node(edit heap: Heap) -> Ref {
  heap.allocate(ref_count: 1, payload_words: 2) catch :full {
    report = heap.collect()
    Console.print("Collected in {report.passes} passes, with a peak of {report.peak_bytes} bytes.")
    heap.allocate(ref_count: 1, payload_words: 2)
  }
}

fn main() {
  var heap = Heap.new(limit_bytes: 1 << 20)
  for number in 0..100_000 {
    node = new_node(edit heap)
    heap.payload(node)[0] = u32(number)

    // Keep every other node. The list is read from its root, since it may have just moved.
    if number % 2 == 0 {
      heap.set_ref(node, 0, heap.root(0))
      heap.set_root(0, node)
    }
  }

  var count = 0, next = heap.root(0)
  while next is some(node) {
    count += 1
    next = heap.ref(node, 0)
  }

  Console.print("The list has {count} nodes.")
}
```

`stet run` prints:

```text
Collected in 4 passes, with a peak of 1026812 bytes.
Collected in 19 passes, with a peak of 1026812 bytes.
The list has 50000 nodes.
```

The program made 1.6 MB of nodes in a heap of 1 MiB, which filled up twice. It reads the list from its
root each time, because **a collection expires every `Ref` from before it.** The other examples below run
in the same way. Your first `stet prove` repeats some of this package's proofs, which takes about half a
minute.

## How a collection works
The heap is cut into *blocks* of one size. A few of them, the *reserve*, are kept empty to copy into.

1. The collector first *marks* the live objects, or survivors, and counts their bytes in each block.
   Objects wait on the *mark stack* until their references are followed. On the way it takes *notes* of
   the references that will need repair when their targets move.
2. It then picks a *window* of blocks, as many as have survivors that are sure to fit in the free ones.
   It copies those survivors, repairs the references to them, and releases the window's blocks. That's
   one *pass*, and the next pass copies into the blocks that this one emptied.
3. The notes have a fixed size. If they overflow, a pass *rescans* instead, which means that it looks at
   every live object to find the references. That's slower, but gives the same heap.

An object is *small* if it fits in a block, and is otherwise *large*. Every collection copies every small
survivor, and keeps them in the order that they were allocated in. A large one stays where it is. The
heap's *budget* says how its limit is divided among the blocks, the notes, the roots, the mark stack and
the collector's tables.

In this folder, `stet run demo/main.stet` draws a collection that starts with one free block. A bar shows
how much of a block is live, and a dot is a free block. These are some of its rows:

    full    ▆▆▅▆▆▅▅▄▅▄▄▆▅▄▅▅▅▇▇▆▅▅▅▄▅▄▄▄▇▆▅▆▆▅▄▅▅▆▇▆▇▇▆▅▅▄▄▄▄▄▅▅▅▅▄▅▆▆▄▅·
    pass 1  ·▆▅▆▆▅▅▄▅▄▄▆▅▄▅▅▅▇▇▆▅▅▅▄▅▄▄▄▇▆▅▆▆▅▄▅▅▆▇▆▇▇▆▅▅▄▄▄▄▄▅▅▅▅▄▅▆▆▄▅▆
    pass 3  █▇··▆▅▅▄▅▄▄▆▅▄▅▅▅▇▇▆▅▅▅▄▅▄▄▄▇▆▅▆▆▅▄▅▅▆▇▆▇▇▆▅▅▄▄▄▄▄▅▅▅▅▄▅▆▆▄▅█
    pass 6  ███████▂███······▇▇▆▅▅▅▄▅▄▄▄▇▆▅▆▆▅▄▅▅▆▇▆▇▇▆▅▅▄▄▄▄▄▅▅▅▅▄▅▆▆▄▅█
    pass 8  █████████████████▄████████·············▆▇▇▆▅▅▄▄▄▄▄▅▅▅▅▄▅▆▆▄▅█
    pass 10 ███████████████████████████████████████···················▃·█

## Calls and options
| Call | What it does |
|-|-|
| `Heap.new(limit_bytes, options)` | Takes and writes all the memory that the heap will ever use. The limit can be up to 16 GiB, since a reference has 32 bits. |
| `allocate(ref_count, payload_words)` | Makes a blank object, of 4 bytes for each of those and 4 for a header. It fails with `:full`, or with `:larger_than_heap` if even an empty heap couldn't hold it beside the current reserve, so that collecting won't help. |
| `root(i)`, `set_root(i, target)` | Read and write a root. |
| `ref(holder, i)`, `set_ref(holder, i, target)`, `ref_count(holder)` | Read, write and count an object's references. |
| `payload(holder)` | Gives the object's payload, which you can change in place. It panics for a large object. |
| `word(holder, i)`, `set_word(holder, i, value)`, `payload_words(holder)` | Read, write and count the words of any object's payload, in constant time. |
| `stretch(holder, i)` | Gives any object's payload, from `i` to the end of that word's block or of the payload. You can change it in place. |
| `collect()` | Returns a report of `passes`, `rescans`, `live_bytes`, `freed_blocks` and `peak_bytes`. The peak includes the notes and tables. |
| `collect_watching(after_pass)` | Does the same, and lets you read the heap after each pass. A `Ref` that you read there expires at the next pass. |
| `set_reserve(reserve_bytes)` | Changes the reserve, in constant time. It fails with `:too_large` if that would leave no block for objects, or else with `:not_free` if too few blocks are free. |
| `budget`, `free_blocks()`, `block_of(ref)`, `used_bytes_in(block)` | Show where the memory goes. |

You can leave out `options`. To change one, import `Options` too, and write, for example,
`Heap.new(64 << 20, Options { root_count: 16 })`.

| Option | Default | What to know |
|-|-|-|
| `block_bytes` | 32 KiB | It's a power of two from 16 bytes to 128 KiB. Each block also takes 60 bytes of tables. |
| `reserve_bytes` | 2% of the limit | At least one block is kept. Less means more passes. `set_reserve` changes it later. |
| `notes_bytes` | 2% of the limit | Less means more rescans. From 16 MiB up, it's at least 1/1024 of the limit. Below that it can be 0, and then every pass may need a rescan. |
| `root_count` | 256 | Each pass reads all of the roots. |
| `mark_stack_size` | what fits in 0.5% of the limit, but at least 1024 | Each entry takes 4 bytes. An overflow may cost a walk through the heap. From 16 MiB up, the stack takes at least 1/1024 of the limit. |

**When the limit is 16 MiB or more, the notes and the mark stack each get at least 1/1024 of it,** rounded
down to whole chunks of 64 bytes and whole entries. Asking for less gets that much. `budget` shows the real
sizes. They come out of the limit, so there may be fewer blocks, or `Heap.new` may fail with `:too_small`.

## What to watch for
**A collection moves objects, so a `Ref` from before it panics if it's used.** Keep what you need in a
root, and read it again. A `Ref` from another heap panics too, as does an index that's out of range.
Only `==` doesn't panic: an expired `Ref` is just unequal to every current one.

**A set or map that's keyed by `Ref`s is good only until the next collection, and doesn't panic afterward.**
It just says that it doesn't have an object's new `Ref`, even if the object didn't move. So build it again
after each collection.

**Making a heap writes all of its memory once,** which takes about 0.1 s for 256 MiB. The whole budget is
then resident, with the reserve and the bookkeeping, and using the heap takes no more. So if memory is
short, that shows at once, though Linux may end the program rather than let `Heap.new` fail. The system
may still swap the heap out later. It may also round each of the heap's 14 arrays up to a page, which may
be a huge page of 2 MiB. The limit doesn't count that, so leave a little room beyond the limit.

**The ends of blocks may go unused,** so choose a `block_bytes` that's many times your usual object. One
that fits in a block never spans two, so those that are just over half a block, such as 16 KiB of payload
in the default one, leave half of it empty. One that's just over a whole block wastes nearly as much.

**A small reserve, notes or mark stack can make a collection very slow.** Each time one of them fills
up, it may cost a walk through the heap. The costs of small notes and a small reserve multiply, since a
smaller reserve makes more passes, and smaller notes make more of those rescan. The defaults grow with the
limit.

## Large objects
An object that's larger than a block takes its size rounded up to whole blocks, and shares them with
nothing. Any free blocks beyond the reserve will do, however scattered. It's never copied, so it needs no
reserve, and a dead one's blocks are released straight after marking. Its references work as usual, but
its payload isn't contiguous, so use it by the word or by the stretch.

```stet
import local/markcopy { Heap }

fn main() {
  var heap = Heap.new(limit_bytes: 16 << 20)
  picture = heap.allocate(ref_count: 0, payload_words: 1024 * 1024)
  heap.set_root(0, picture)

  // Paint it white, a stretch at a time, and then one pixel red.
  var done = 0
  while done < heap.payload_words(picture) {
    edit pixels = heap.stretch(picture, done)
    pixels.fill(0xffffff)
    done += pixels.size
  }

  heap.set_word(picture, 512 * 1024 + 512, 0xff0000)

  // It doesn't move, but its Ref expires like any other.
  _ = heap.collect()
  kept = heap.root(0) else panic("the root is set")
  Console.print(heap.word(kept, 512 * 1024 + 512).hex(6))
}
```

It prints `ff0000`.

## Changing the reserve
When a collection frees nothing, you can lower the reserve and use that room. The new one is rounded down
to whole blocks, and is at least one. It takes effect at once, shows in `budget.reserve_blocks`, and stays
until you set it again. Your `Ref`s stay good. `after_pass` can only read the heap, so a call of
`set_reserve` there doesn't compile.

**A higher reserve has to be free already,** since `set_reserve` never collects. So collect before you go
back to your usual one. If too much is still live, the call fails with `:not_free` and changes nothing.

```stet
import local/markcopy { Heap }

fn main() {
  var heap = Heap.new(limit_bytes: 256 << 20)
  usual_bytes = heap.budget.reserve_blocks * heap.budget.block_bytes

  // Fill the heap with a list, so that a collection would free nothing.
  loop {
    node = heap.allocate(ref_count: 1, payload_words: 1000) catch :full { break }
    heap.set_ref(node, 0, heap.root(0))
    heap.set_root(0, node)
  }

  // Use 4 MiB of the reserve to save the user's work.
  heap.set_reserve(0)
  buffer = heap.allocate(ref_count: 0, payload_words: 1 << 20)
  heap.set_word(buffer, 0, 42)

  // The buffer is garbage now, but it keeps its blocks until it's collected.
  _ = heap.collect()
  heap.set_reserve(usual_bytes) catch :not_free { Log.line("still short of memory") }
  Console.print("{heap.budget.reserve_blocks} blocks in reserve")
}
```

It prints `163 blocks in reserve`.

## Speed
`stet build bench/main.stet -o tmp/bench && tmp/bench 256` collects full heaps of 256 MiB, each with
4 to 8 million objects. The times are rough, and are from one core of a server.

| Shape | Live | References go to | Passes | Rescans | Time |
|-|-:|-|-:|-:|-:|
| sparse | 10% | nearby objects | 2 | 0 | 0.2 s |
| half_live | 50% | nearby objects | 5 | 0 | 0.4 s |
| all_live | 100% | nearby objects | 48 | 0 | 0.5 s |
| tangled | 50% | any older object | 5 | 2 | 0.7 s |
| all_tangled | 100% | any older object | 48 | 5 | 1.3 s |
| dense | 100% | any 8 older objects | 48 | 19 | 6.5 s |

One large object that refers to 8 million shuffled items takes 0.8 s, and the same items take 0.7 s when
they're split among 1,000 small objects.

**The collector's limit is a heap that's nearly all scattered references,** since each rescan reads every
live object. With the defaults, a full heap of 256 MiB has paused for 11 seconds as a shuffled doubly
linked list, and for 18 as objects of 63 random references. Those are the slowest shapes that we've timed
with that size and those options, and aren't a guarantee.

A larger `notes_bytes` or `reserve_bytes` shortens those pauses, and leaves less room for objects. A larger
`mark_stack_size` does little for them. bench/worst.stet gave these times, on a slower machine:

| Options, as shares of the limit | Room for objects | Shuffled doubly linked list | 63 random references |
|-|-:|-:|-:|
| the defaults | 244 MiB | 18 s, 24 rescans | 32 s, 47 rescans |
| notes of 10% | 223 MiB | 9 s, 5 rescans | 8 s, 7 rescans |
| a reserve of 10% | 223 MiB | 10 s, 9 rescans | 9 s, 9 rescans |
| both | 203 MiB | 7 s, 4 rescans | 6 s, 4 rescans |
| a mark stack of 10% | 219 MiB | 15 s, 21 rescans | 28 s, 43 rescans |

## What's proved
Stet's prover checks these rules for all inputs, and not just for those that a test tries.

These hold for every heap, whatever is in it, large objects included:
- **A collection never runs out of room.** A window's survivors fit, whatever their sizes, and copying
  never asks for a block that isn't free. No window is empty. Each pass gives back at least as many
  blocks as it took, so the whole reserve is free after each pass and each call.
- **`collect` never loops forever.**
- **The budget is within the limit,** and the blocks, the notes and the mark stack take just what it
  says. That the roots and the tables take no more than their share is only tested.
- **A new heap's budget follows your options,** but from 16 MiB up, the notes and the mark stack each have
  at least 1/1024 of the limit, rounded down. A smaller request gets just that much. The default reserve,
  notes and mark stack grow with the heap. How long a collection then takes is only tested.
- **`allocate` fails just when the object doesn't fit,** and then changes nothing. A large one is made
  just when enough blocks are free beyond the reserve, wherever they lie, and takes no more than it needs.
  It's `:larger_than_heap` just when all the blocks beyond the reserve couldn't hold it.
- **A heap never grows.** `allocate`, `collect`, `set_reserve`, and reading or writing a reference, a root
  or a word ask the host for no memory. That a new heap's memory is resident is only tested.
- **The report's `passes` is the number that were made,** and no reported peak is over the limit. That
  it's the true peak is only tested, as are the report's other numbers.
- **Every collection and every pass expires the `Ref`s from before it,** and no other call does.
- **`set_reserve` changes the reserve and nothing else:** no object, no `Ref` and no other part of the
  budget. No other call changes the budget. It's refused just when the rounded reserve would leave no
  block for objects or isn't free, and then changes nothing. It never panics or loops forever.
- **Setting a new heap's reserve is the same as making the heap with that reserve.** That a heap which
  already has objects goes on to give the same answers is only tested. Either way, every rule here holds
  with the new reserve.

These hold as long as you give a heap only its own `Ref`s. They rest on a proof that it then stays
*sound*: every reference in it is none, or leads to an object.
- **After each pass, no live reference points into a released block.**
- **Nothing that you can reach is lost or changed.** After each pass and at the end, the roots reach the
  same graph, with the same payloads, and no object has been doubled. That's so whether the references
  were repaired from notes or by a rescan, and however often the mark stack overflowed.
- **A large object that you can reach stays in its blocks,** with the same word at each index, and with
  references that lead to the same objects. That too is so after each pass.
- **All garbage is freed.** A collection leaves only the objects that were reachable, one copy of each,
  and every block that has no objects is free to be used again. A dead large object loses all of its
  blocks before the first pass.
- **Marking counts each block's small survivors correctly, and a pass copies just those.** A large
  object is in no window.
- **`allocate`, `set_root`, `set_ref` and `set_word` change just what they say,** and a new object is
  blank. `set_ref` can't write outside an object's references, nor `set_word` outside its payload.
- **`word` and `stretch` read the words that you asked for,** and a stretch ends with its block or the
  payload. Writing to a payload or a stretch keeps the heap sound.

The proofs stop here:
- They're about calls that return. Apart from `set_reserve`, it's only tested that a call doesn't panic
  when you use it correctly. That includes `allocate` and `collect`.
- The count of passes, and the graph after each one, are proved of `collect_watching`, and only with
  the callbacks in this project. `collect` just calls it with one that does nothing.

## What's only tested
Besides tests of single cases, random programs are run on a heap and on a plain graph, and the two are
compared after each pass. Those have reserves, notes and mark stacks down to the smallest, with large
objects or without, and with a reserve that changes.

- **The report is exact, and so is each pass's.** That includes the true peak, even when the notes
  overflow, and what large objects add to it and to the live bytes and the freed blocks. A pass rescans
  just when its window's notes were dropped, and there are no passes if only large objects survive.
  `after_pass` is called once for each pass, with the heap and the report that the claims are about.
- **Objects end up where you'd expect.** Small survivors are packed together, in the order that they were
  allocated in. Small objects go on filling their block after a large one is made, and a large object's
  last block shows the remainder as used. After each pass, notes that overflow leave the same words in
  the same places as ample ones.
- **A heap has its memory from the start.** `Heap.new` asks its host for no more than the budget, tables
  included. On Linux, a new heap's budget is resident, and using it takes no more, each to within 1 MiB.
  That's tried with the default heap of 256 MiB, and with smaller ones that have every size of block.
- **Changing the reserve of a heap in use leaves no trace.** The heap goes on to give the same reports,
  and the same words in the same places after each pass, as one that was made with that reserve. A heap
  of 256 MiB can use up its reserve and restore it.
- **Overflowing the mark stack or the notes doesn't stall a large heap.** In a heap of 64 MiB, a long array
  takes at most five times as long with the default mark stack as with one that can't overflow. In one of
  256 MiB, asking for a small mark stack makes it at most five times slower than the default does. If you
  ask for no notes there, a list needs just one rescan.
- **Large objects work at their real size.** A picture of 200 MiB survives a collection. One array of
  8 million references takes at most twice as long to collect as the same items split among small objects.
- **Mistakes have the effects that this page describes.** `payload` panics for a large object, and
  `after_pass` can't change the reserve. A set or map that's keyed by `Ref`s finds an object until the next
  collection, and then misses it.

That `word` and `set_reserve` take constant time is neither proved nor tested. Each is a few steps, with
no loop.

## What's checked at run time
- A `Ref` that has expired, or is from another heap, panics before anything is changed. Each use of
  another heap's has one chance in 2^62 of getting through, unless you provide a `Random` that gives two
  heaps the same bytes. One that gets through can damage the heap.
- Indexes and arithmetic are checked, and copying checks each survivor against its block's count.

## Reading and changing the code
| To see | Read |
|-|-|
| The public calls, each with its claims at the top | markcopy.stet and collect.stet. `Options` and `Budget` are in collector/budget.stet. |
| The rest of the code that runs | collector/, where each step has its own claims |
| The claims on `payload` and `stretch`, and on reading a survivor | promises/reading.stet |
| The claims that take more than one call, such as writing to a payload | proved.stet |
| What the terms in those claims mean | the rest of promises/, beginning with heap.stet and image.stet |
| What only supports a proof | the folders named proofs/ |
| The tests | tests/ for those that use only the public calls, and the .tests files beside the code for those that look inside it |
| The checks of time and memory at full size | the scripts in test/ |

Nothing in promises/, proved.stet or a proofs/ folder is built into your program. `stet doc FILE --code`
shows any other file without its claims and proof steps. To check a change, run `stet prove --thorough`,
and then `stet test --thorough --scripts`. NOTES.md has the rules that it has to keep.
