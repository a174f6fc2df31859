# markcopy
A mark-copy garbage collector for a simulated heap, as a Stet package. A copying collector usually
keeps half of its memory empty. This one keeps 2% empty, and leaves about 96% for objects.

It marks the heap once, counting each block's live bytes and noting the references that will need
repair. Then it copies one *window* of blocks at a time, as many as are sure to fit in the free ones,
and reuses the emptied blocks for the next. If the notes overflow, it rescans the live objects.

demo/main.stet draws a collection that starts with one free block. A bar shows how much of a block is
live, and a dot is a free block. These are some of its rows:

    full    ▆▆▅▆▆▅▅▄▅▄▄▆▅▄▅▅▅▇▇▆▅▅▅▄▅▄▄▄▇▆▅▆▆▅▄▅▅▆▇▆▇▇▆▅▅▄▄▄▄▄▅▅▅▅▄▅▆▆▄▅·
    pass 1  ·▆▅▆▆▅▅▄▅▄▄▆▅▄▅▅▅▇▇▆▅▅▅▄▅▄▄▄▇▆▅▆▆▅▄▅▅▆▇▆▇▇▆▅▅▄▄▄▄▄▅▅▅▅▄▅▆▆▄▅▆
    pass 3  █▇··▆▅▅▄▅▄▄▆▅▄▅▅▅▇▇▆▅▅▅▄▅▄▄▄▇▆▅▆▆▅▄▅▅▆▇▆▇▇▆▅▅▄▄▄▄▄▅▅▅▅▄▅▆▆▄▅█
    pass 6  ███████▂███······▇▇▆▅▅▅▄▅▄▄▄▇▆▅▆▆▅▄▅▅▆▇▆▇▇▆▅▅▄▄▄▄▄▅▅▅▅▄▅▆▆▄▅█
    pass 8  █████████████████▄████████·············▆▇▇▆▅▅▄▄▄▄▄▅▅▅▅▄▅▆▆▄▅█
    pass 10 ███████████████████████████████████████···················▃·█

## Using it
In your project, run `stet add DIR local/markcopy`, where DIR is this folder. Then write
`may use Random` below its entry in your package.stet. Each heap draws one random number, by which it
tells its own `Ref`s from another heap's.

```stet
import local/markcopy { Heap, Ref }

// Allocation never collects by itself, so you choose when objects move.
fn new_node(edit heap: Heap) -> Ref {
  heap.allocate(ref_count: 1, payload_words: 2) catch :full {
    report = heap.collect()
    Console.print("{report.passes} passes, with a peak of {report.peak_bytes} bytes")
    heap.allocate(ref_count: 1, payload_words: 2)
  }
}

fn main() {
  var heap = Heap.new(limit_bytes: 1 << 20)
  for number in 0..100_000 {
    node = new_node(edit heap)
    heap.payload(node)[0] = u32(number)

    // Keep every other node. The list is read from its root, since it may have just moved.
    if number % 2 == 0 {
      heap.set_ref(node, 0, heap.root(0))
      heap.set_root(0, node)
    }
  }
}
```

**A collection moves objects, so a `Ref` from before it panics if it's used.** Keep what you need in a
root, and read it again. An index that's out of range panics too.

| Call | What it does |
|-|-|
| `Heap.new(limit_bytes, options)` | Takes all the memory that the heap will ever use. The limit can be up to 16 GiB, since a reference has 32 bits. |
| `allocate(ref_count, payload_words)` | Makes a blank object, of 4 bytes for each of those and 4 for a header. It fails with `:full` or `:larger_than_block`. |
| `root(i)`, `set_root(i, target)` | Read and write a root. |
| `ref(holder, i)`, `set_ref(holder, i, target)`, `ref_count(holder)` | Read, write and count an object's references. |
| `payload(holder)` | The object's other words, which you can change in place. |
| `collect()` | Returns a report of `passes`, `rescans`, `live_bytes`, `freed_blocks` and `peak_bytes`. The peak includes the notes and tables. |
| `collect_watching(after_pass)` | Does the same, and lets you read the heap after each pass. |
| `budget`, `free_blocks()`, `block_of(ref)`, `used_bytes_in(block)` | Show where the memory goes. |

| Option | Default | |
|-|-|-|
| `block_bytes` | 32 KiB | A power of two from 16 bytes to 128 KiB. No object can be larger. |
| `reserve_bytes` | 2% of the limit | At least one block is kept. Less means more passes. |
| `notes_bytes` | 2% of the limit | Less means more rescans. With 0, every pass may need one. |
| `root_count` | 256 | Each pass reads all of the roots. |
| `mark_stack_size` | 1024 | An overflow only slows marking down. |

## Speed
`stet build bench/main.stet -o tmp/bench && tmp/bench 256` collects full heaps of 256 MiB, each with
8 million objects. The times are rough, and are from one core of a server.

| Shape | Live | References go to | Passes | Rescans | Time |
|-|-:|-|-:|-:|-:|
| sparse | 10% | nearby objects | 2 | 0 | 0.2 s |
| half_live | 50% | nearby objects | 5 | 0 | 0.4 s |
| all_live | 100% | nearby objects | 49 | 0 | 0.5 s |
| tangled | 50% | any older object | 5 | 2 | 0.6 s |
| worst | 100% | any older object | 49 | 6 | 1.4 s |

## What's proved
- **A window's survivors fit.** Whatever their sizes, placing them in order never takes more blocks
  than are free, and a window isn't empty while a block is free and another is waiting. That's given
  the counts from marking. That those are right, and that a pass copies just the objects that were
  counted, is only tested.
- **The budget is within the limit.** The blocks, notes and tables that it allows for add up to no more
  than the limit. That `Heap.new` asks its host for no more than the budget is only tested, by
  measuring it.
- **A heap never grows.** `allocate`, `collect`, and reading or writing a reference or a root take no
  memory from the host.

## What's only tested
tests/model.tests runs random programs on a heap and on a plain graph, with reserves, notes and mark
stacks down to the smallest. It checks that:
- after each pass, everything reachable is intact, and no live reference points into a released block
- all garbage is freed, and the survivors are packed together
- a collection rescans just when its notes don't fit, and gives the same result
- the report is right. The peak is compared exactly when the notes fit, and with bounds when they don't.

Indexes, arithmetic, and `Ref`s that are expired or from another heap are checked at run time.
