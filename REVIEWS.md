# Reviews

## 2027-01-07, of 7c02b9c

One bug, of time. No wrong drawing, fault or report was found.

### What was tried
- About 21,000 new random programs, through the public calls, against a separate typed model. They
  had aliased blocks, inner addresses, recursion, frames of around 96 words, tight stack limits,
  faults and misuses. Each was run in one go, a step at a time, in slices, and shrunk at every
  pause, in growing heaps with four starts, and then reported on. All of them agreed with it.
- The edges: the highest start and limit, a block of 2,147,483,647 words, `pack 65535`, shrinking to
  0 and to 2^63 - 1, and the SVG of a blank page and of the furthest corners.
- Resident memory after shrinking, and the time that fragmented, blacklisted and tiny heaps take.

### Bug: a heap with holes, far under its limit, takes minutes where 0.1 s would do

The program makes n strokes of 100 words, keeps every third, and then uses 100,000 short-lived paths
of 300 words. The options are README.md's "for both":
`Options { heap_start: 1 << 30, max_heap_pages: 1_000_000 }`.

```stet
fn strokes(n: Word, before: Code, after: Code) -> Code {
  sequence([
    [:push(n), :allocate, :set(1)],
    before,
    count_up(0, [:push(n)], [:get(1), :get(0), :push(100), :allocate, :store_at]),
    count_up(0, [:push(n)], when([:get(0), :push(3), :remainder], [:get(1), :get(0), :push(0), :store_at])),
    after,
    count_up(0, [:push(100_000)], [:push(300), :allocate, :drop]),
  ])
}
```

| Program | How it's run | Time | Collections | Pages at the end |
|-|-|-|-|-|
| `strokes(50_000, [:push(300), :allocate, :set(2)], [:push(0), :set(2)])` | `run` | 0.11 s | 27 | 65,536 |
| The same | `run_for(1_500_000)`, `shrink_heap(1)`, `run` | **285 s** | 98,621 | 50,393 |
| `strokes(65_000, [], [])` | `run` | **39 s** | 11,119 | 65,536 |
| `strokes(65_020, [], [])` | `run` | **229 s** | 50,007 | 65,536 |
| The same | `run`, with `heap_pages: 131_072` | 0.10 s | 16 | 131,072 |
| `strokes(65_030, [], [])` | `run` | 0.15 s | 20 | 131,072 |

**The right answer** is that each takes about as long as the fast rows. They make only some 160,000
allocations, the heap is about a third full, and the limit is 15 times its size or more. README.md
says that a shrunk heap "would only have to grow back", and warns only of heaps under a few hundred
pages. **What it did** was to collect for every path or two, and never grow again. The slow runs do
end, with the same words retained.

These runs keep to the rule for growing in NOTES.md, which is the owner's. So the owner should be
told if the cure changes that rule.

### For the owner to decide
1. **One late point defeats `shrink_heap`** (the open question in NOTES.md). A program makes the
   ticket's chain of a million pairs, drops it, and does `push 3, push 4, pack 2, set 2`. Shrinking
   to 1 leaves 15,626 pages for those 2 words. Fifty such machines, each shrunk in turn, take 518 MB,
   against the ticket's 650 MB unshrunk. A program that "goes on drawing" is likely to hold such a
   point.
2. **The stack keeps its memory,** as README.md says. Ten ended machines that each built that chain
   by recursion, and dropped it, take 436 MB after shrinking to 1.
3. **A tiny heap doesn't grow for the sake of large roots.** With a million globals, or a million
   unfinished calls, making and dropping 10 million points takes 0.1 s in 512 pages. In 1 page it
   takes 25 s, though the limit is 1,000,000. README.md's advice to keep a few hundred pages avoids
   that.
4. **No `heap_start` is above numbers that use all 32 bits,** such as hashes. With a million of them
   in a block and the options above, a program that makes and drops blocks of 50,000 words runs out
   of memory at about the 2,500th, at 654 MB, with or without blacklisting. With blocks of 30,000
   words and blacklisting, it ends in 49 MB, but collects for each one.
5. **Rule 15 holds only against a new heap made at the same moment.** Fifty heaps shrunk to 8,000
   pages take 278 MB, and fifty new ones in a fresh process take 10 MB. But fifty new ones that are
   each made after a large machine was dropped take 267 MB too, which is README.md's 670 bytes a
   page.

## 2027-01-07, of 556305c

One new bug, of memory. No wrong drawing, fault or report was found. No code has changed since the
review above, so its bug and its five points are still open.

### What was tried
All of it was through a separate package that imports this one, in optimized builds.
- 81,000 new random programs that are dense in the translator's rewrites, each a loop of 500 passes,
  so that it's translated. Each was run in one go and in random slices, beside the plain stack
  machine. The stacks, globals, drawings, faults and statistics all agreed. For a quarter of them,
  the report by tags was the same as the report beside the reference machine, and those that ended
  drew the same in a heap of 40,000 pages.
- The samples and their reports, built as JavaScript and as WebAssembly. Both match native code.
- README.md's example, the samples at the ends of their ranges (the dragon up to 20 folds), and an
  SVG of a million lines, read back by an XML parser.
- The time and memory of heaps at README.md's limit of a million pages, of blocks of many sizes, of
  long translated code, and of the report on programs that calculate with addresses.

### Bug: the report on a recursion takes gigabytes, though it's within the stack's limit

Each call packs a path, takes the address of its second word, drops that, and calls itself. Nothing
is kept. All settings are the defaults, so the heap is 256 KiB.

```stet
fn runaway(size: u16, use: Op) -> Program {
  var builder = Builder()
  turn = builder.declare(arguments: 0, results: 0)
  path = List.filled(size, Op.push(7)) + [:pack(size)]
  builder.define(turn, path + [:push(1), use, :drop, :call(turn)])
  builder.finish([:call(turn)])
}
```

| Program | Call | Peak resident memory | Time |
|-|-|-|-|
| `runaway(200, :add)` | `run` | 66 MB | 1.3 s |
| `runaway(200, :drop)` | `retention.measure` | 66 MB | 1.2 s |
| `runaway(2, :add)` | `retention.measure` | 369 MB | 0.6 s |
| `runaway(50, :add)` | `retention.measure` | **1,663 MB** | 5 s |
| `runaway(200, :add)` | `retention.measure` | **5,882 MB** | 19 s |

**The right answer** is `:stack_overflow` within about 450 MB. That's README.md's figure for this
kind of report "if calls fill the default stack", and test/runaways.stet allows 1 GiB. The owner
asked for the stack's limit because a recursion with no base case took 4 GB, and stopped the program
that imports the package. **What it did** was to give the right fault, but only after taking memory
in proportion to the path's size times the depth. At that rate a path of 1,000 words would need over
20 GB, which I didn't run.

It doesn't need a runaway. The same procedure with a path of 5,000 words and a counter, which ends
after 20,000 calls, runs in 2 MB. Its report takes **1,739 MB**, or 2 MB with `:drop` for `:add`.

### For the owner to decide
1. **An address just past a block's end can keep any amount of garbage, wherever the heap starts.**
   NOTES.md allows such an address, and says that it "keeps nothing alive". But it lands in the next
   block, and keeps that, as SPEC.md requires.
   - A program keeps a table and its end, by
     `push 256, allocate, duplicate, set 1, push 256, add, set 2`. It starts a trail with
     `push 2, allocate, set 3`, and extends it n times by
     `get 3, push 2, allocate, duplicate, set 3, store 1`. Only 258 words are ever reachable.
   - With `heap_start: 1 << 30`, it runs out of memory at about the 32,640th link. With README.md's
     options "for both", it does at the 64 millionth, at 658 MB. For a million links, the report
     passes it, with 2,000,000 words of garbage both ways.
   - With `push 255, add`, 100 million links run in 512 pages. README.md doesn't warn of this.
2. **One `add` on an address makes the whole report about 65 times slower,** where README.md says
   "several times". The report on `rosette(5000, 1000)` takes 2.2 s. With
   `push 2, allocate, push 1, add, drop` before its main procedure's code, it takes 144 s, and the
   run still takes 2 s. Any program that walks a path by its address would meet this.
3. **A page can take 1,120 bytes, where README.md says about 670.** With the options "for both",
   which it says allow about 670 MB, a block of 120 million addresses of one point peaks at 1,124 MB
   once it's collected. A path of 42 million points peaks at 746 MB, and a chain at 657 MB. That
   matters to anyone who sets the limit to "the most that you can spare".
