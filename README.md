# plotter

A stack machine that drives a simulated pen plotter, with a conservative garbage collector beneath
it. Programs allocate points and paths, never free them, and still run in a small heap. Words have
no types, so any word on the stack, in a global or in a kept block that lands inside a block keeps
it alive. An unused page that such a word lands on is blacklisted, and the allocator avoids it.

## Using it

Add the package with `stet add PATH/TO/THIS/FOLDER local/plotter`. This program draws a zigzag,
making a new point for every corner, in a heap of 512 words:

```stet
import local/plotter { Builder, Machine, Options }
import local/plotter/instructions { Local, count_up, sequence }
import local/plotter/retention

fn main() {
  (i, point) = (Local(0), Local(1))
  corner = sequence([
    [:get(i), :get(i), :push(2), :remainder, :pack(2), :set(point)],  // point = [i, i % 2]
    [:get(point), :load(0), :get(point), :load(1), :line_to],
  ])

  program = Builder().finish(count_up(i, [:push(10_000)], corner))
  var machine = Machine(program, Options { heap_pages: 4 })
  machine.run()
  Console.print("{machine.drawing.lines.size} lines")  // machine.drawing.svg() is the picture.
  Console.print("{retention.measure(program, heap_pages: 4)}")
}
```

| Module | What it has |
|-|-|
| plotter | `Builder`, for procedures and globals, and `Machine`, with `run`, `run_for`, `drawing`, `statistics` and `shrink_heap` |
| instructions | Every instruction, and `sequence`, `when`, `repeat_while` and `count_up` to join them |
| retention | `measure`, which reports the garbage that's retained with and without blacklisting |
| samples | Three drawings: `dragon`, `rosette` and `star_trails` |

A program draws what it would with unlimited memory, provided that it never disguises addresses or
draws with them. NOTES.md says what counts as that, and `retention.measure` fails at the first
instruction that does it. If the heap's limit is too small, `run` fails with an `:out_of_memory`
fault.

**Don't keep the address just past a block's end.** It doesn't keep its own block, but it may land
in the next one, and then keeps that and all that it leads to, whatever `heap_start` is. If that's
the first link of a trail, the whole trail stays, and can fill any heap. The report passes such a
program, and counts those words as garbage. Keep the address of the block's last word instead, or
its first address and its size.

## Choosing a heap

`Options` and `measure` both take these. A program that the report passes draws the same with any
of them, if it has room.

| Setting | What it is | Default |
|-|-|-|
| `heap_start` | The address of the heap's first word. Pages count from there. | 65,536 |
| `heap_pages` | The heap's size at first, in pages of 128 words | 512 |
| `max_heap_pages` | The limit that it may grow to | `heap_pages`, so it's never larger |

- **For large coordinates,** put `heap_start` above every number that the program keeps. A number
  that lands in the heap keeps garbage alive, and an A4 sheet in microns goes up to 297,000.
  `heap_start: 1 << 30` suits any sheet, and costs nothing.
- **For a drawing of unknown size,** leave `heap_pages` alone, and set `max_heap_pages` to the most
  that you can spare, at the figures below. A limit that isn't reached costs no time or memory. The
  heap doubles when a collection leaves it over half full or without room for the block, or comes
  too soon after the last. `statistics().heap_pages` is its present size.
- **For both,** use `Options { heap_start: 1 << 30, max_heap_pages: 1_000_000 }`, which allows about
  670 MB, and 1,270 MB at most. Growing alone is a poor cure for large coordinates, as the heap has
  to outgrow them.

| Bytes for each page | Usually about | At most |
|-|-|-|
| In a run | 670 | 1,250 |
| In the report | 1,200 | 1,750 |
| In the report on a program that adds to, subtracts or orders its addresses | 2,000 to 9,000 | 20,000 |

A page takes the most if its blocks are full of addresses, as a collection lists each one that it
has still to follow. If you can't go over a figure, use the last column, and allow 20 MB more for
memory that's rounded up or not yet given back. The stack, the globals and the drawing are outside
the heap, and `shrink_heap` needs more for a moment.

While a heap can grow, its collections cost in proportion to what the program allocates. **A heap at
its limit can be collected for every block or two,** if its holes are too small for them. A small
one is also slow under many globals or unfinished calls, which each collection reads. Either can
turn 0.1 s into minutes, so if `statistics().collections` is very high, raise `max_heap_pages`.

Settings are refused if `heap_start` is under 65,536, if the limit is under `heap_pages`, or if
`heap_start` plus 128 times the limit is over 2,147,483,647. So the highest limit is 16,776,703 from
the default start, and 8,388,607 from `1 << 30`. As with a heap of 0 pages, that's an error when you
compile, or else a panic before anything runs.

## Taking memory back

A heap never shrinks by itself, and `collect` doesn't free its pages. `machine.shrink_heap(pages)`
collects once, cuts the heap down to that many pages if it has more, and returns the size that's
left. You can call it before the first step, at any pause, or after the end or a fault. The start
and the limit stay, and the heap doubles again from its new size. Asking for 0 pages is refused, as
a heap of 0 pages is.

- **It's worth calling** on a machine that you'll keep, paused or ended, once its program has
  dropped most of what it built: when `retained_words` is far below 128 times `heap_pages` after a
  collection. Fifty machines that each built and dropped a chain of a million pairs take about
  650 MB. With a high `heap_start`, they peak at about 14 MB if each in turn is shrunk to 1 page.
- **It isn't** if the program will soon need the room again, as the heap would only have to grow
  back. A small heap is also collected more often, so ask for a few hundred pages if the machine
  has much more to run.
- **It may leave more pages than you asked for,** so look at the result. Blocks never move, and the
  cut stops at the last page that has a kept block. One point that was made while the heap was
  large can hold all the pages before it, so make long-lived blocks first. A number that lands in a
  block does the same, which a high `heap_start` avoids.
- **It copies the pages in use,** if any others come off, and for that moment needs memory for both
  copies. The stack, the drawing and the translated code are outside the heap, and keep theirs.

## Limits

| Limit | Given to | Default | Fault |
|-|-|-|-|
| `max_heap_pages` | `Options`, `measure` | `heap_pages` | `:out_of_memory` |
| `stack_words` | `Options`, `measure` | 16,777,216 | `:stack_overflow` |
| `max_steps` | `measure` | none | `:too_many_steps` |

- The stack's size counts the locals and working words of the main procedure and of every unfinished
  call, and 8 more for each such call. Arguments count once, as the callee's locals. The instruction
  that would leave it above `stack_words` faults, and the drawing so far is kept. If the main
  procedure's locals alone don't fit, the fault is at its instruction 0.
- Each of the report's runs may take `max_steps` steps, counted as `run_for` counts them, so the
  main procedure's return is one. If it hasn't ended or faulted by then, the report fails at the
  instruction that would have come next. With no limit, an endless loop's report never returns.
- The drawing has no limit. To bound a run that may never end, use `run_for`.

Two costs are accepted:
- Once a program has run for a while, all the code ahead of it is translated, even if it's never
  run. That stalls one `run_for`, and takes memory outside the heap. A loop of 100,000 calls of a
  short procedure takes about 0.7 s and 130 MB, or 350 MB with 80 locals.
- Blocks of 1, 65 or 129 words can fill only half of the heap. A page of 128 words holds at most 64
  blocks, and a block of over 64 words shares no page.

## The demo

    stet build demo/main.stet -o tmp/demo
    tmp/demo                          # times the samples, and reports their garbage
    tmp/demo rosette > rosette.svg    # or dragon, or stars

In the default heap of 256 KiB, the rosette makes 2.4 million allocations in under a tenth of a
second. The star trails pack each star into one word, and many of those look like addresses:

    blacklisting                      with     without
    words reachable at the end           0           0
    words of garbage retained            0       1,738
    most words ever retained           156       1,852
    pages blacklisted                  230           0
    collections                         21          21
    heap pages at the end              512         512

Blacklisting can't help if a number only appears once its page is in use, or if nearly every page
is hit. With 6,000 stars in that heap, it still saves all 41,402 words of garbage. With 10,000, the
blacklisted pages have to be used, and about 50,000 words are retained either way. If the heap may
grow, it ends with 4,096 pages, of which 1,434 are blacklisted, and no garbage.

## Speed

    stet build bench/main.stet -o tmp/bench && tmp/bench
    stet build bench/unusual.stet -o tmp/unusual && tmp/unusual

The first runs a batch of large drawings, in about 2.4 s on one core. The rosette's 20 million
allocations take under 0.4 s of that, and its report about as long again. The peak of 208 MB is the
dragon's heap and its 4 million lines. A heap that has moved is as fast as any other. The dragon
takes about a third longer if its heap has to grow from 1 page to 150,000.

The second times tiny programs, and those that miss the fast paths. These run several times slower:
- A loop that changes the depth of the stack, or a procedure with over 96 words of locals and stack.
- `run_for` with 150 steps or fewer at a time.
- Long code that's repeated only a few times, as all of it is translated at once. A pass of that
  loop of 100,000 calls takes only 30 ms without.
- The report on a program that adds to, subtracts or orders its addresses. It's run a step at a
  time beside a slow reference machine, which can take over 50 times as long.

The report keeps no drawing. Its memory goes by the size of the heap, the globals and the most that
the stack holds at once, however many words pass through them. Beside the reference machine, calls
that fill the default stack take up to about 450 MB, whatever the size of the path that each makes.
Large frames among a great many tiny blocks can take more, up to about 100 bytes for each word of
the stack and the globals.

A program that comes closer to `stack_words` than its largest frame, and a report with `max_steps`,
run the same register code as `run_for`. Its checks add about 5% to 20%.

## How it works

The collector, in collector/:
- A word has 32 bits, addresses count words from `heap_start`, and a page has 128 words.
- Each size from 1 to 64 words is a class with pages of its own. A larger block takes a run of
  pages.
- One range test rejects most numbers. For the rest, a byte that's kept beside the heap says where
  the word is in its block, if it's in one. Loads and stores check their bounds by that byte too.
  Those bytes add a quarter to the heap's memory.
- Marking sets a bit for each block, and a page's other slots are then vacant. Nothing moves.
- New pages are added at the heap's end. One pass over the roots and the kept words finds which of
  them to blacklist. Shrinking takes unused pages off that end.

The machine, in machine/ and translator/:
- A plain stack machine runs a program at first, and makes every collection and every fault.
- After a while, the program's loops are translated into register code, with short procedures
  inlined and common steps fused. When that code needs a collection or would fault, it rebuilds the
  exact stack and hands back, so the collector sees the same words as it would have.
- Register code knows how much of the stack it can need, and checks at each call that there's that
  much. Nearer to the limit, it checks each straight stretch, and hands back one that wouldn't fit.
- The report runs the same machine with a tag on each word, which tells addresses from numbers.

## What's proved, and what's tested

### Proved

Here a block is *kept* if a word on the stack or in a global leads to it, directly or through other
blocks. Any of those words may be just a number, so kept blocks can include any amount of garbage.

These hold for a heap of any start, size and limit, after any calls on it. The claims are in
collector/heap.stet and growth.stet.
- No two blocks overlap. A new block has the size asked for, and holds zeros or the words given.
- A collection frees every block but the kept ones, and changes no word.
- An allocation never frees, changes or overlaps a kept block, even if it collects or grows the
  heap.
- The heap refuses an allocation only if the kept blocks leave no room at its limit: no run of empty
  pages that's long enough, and no vacant slot of that size.
- The heap never passes its limit, and that limit and its start never change. Only an allocation
  that succeeds can grow it, and only a request to shrink it makes it smaller.
- Shrinking frees every block but the kept ones, and doesn't move or change those. It never grows
  the heap, and never cuts it to fewer pages than you asked for. It leaves more only if the last
  page left has a kept block.
- The bounds check for a load or a store passes exactly the words of the block that the address
  lands in, and can't panic. A store changes just its own word.
- With blacklisting on, a collection blacklists exactly the empty pages that a word on the stack, in
  a global or in a kept block lands on. That still holds if the heap then grows or shrinks.
- An allocation uses a blacklisted page only if the heap is at its limit, and no run of clean pages
  is long enough.
- A collection's counts of kept words and of blacklisted pages are right.
- Allocating, collecting and shrinking to 1 page or more always end, and can't panic unless a
  running count passes 2^63.

These are about the plain stack machine, and the claims are in machine/interpreter.stet.
- When it allocates, collects or shrinks its heap, every word of the stack and every global counts
  toward what's kept, however many there are.
- `shrink_heap` returns the heap's new size, and changes nothing in the machine but its heap.
- A new machine's stack is within `stack_words`, and no instruction takes it past that.

One thing is proved for register code, in translator/divisor.stet: dividing by a reciprocal gives
the machine's quotient, for every word and every positive divisor.

Where the proofs stop:
- That a program draws what it would with unlimited memory is only tested. The proofs don't say that
  the stack holds the right words, or that the machine loads and stores only where the check said.
- Register code, which runs most of a long program, is otherwise only tested. That includes keeping
  to the stack's limit, and using the right reciprocal.
- That a program which fits its stack and its heap is never stopped by a limit is only tested.
- The report is only tested, but for one part: its count of the words that tagged addresses lead to
  is exact. The tags themselves aren't proved right. If a program adds to, subtracts or orders its
  addresses, the count comes from the reference machine instead, and isn't proved.
- That a machine's heap has the start, the limit and the blacklisting in its options is only tested.
- The proofs say nothing of time or memory, such as how often collections come, or whether shrinking
  gives memory back.

### Only tested

- When collections come, when the heap grows and how far, where blocks go, and the other statistics.
  They're compared with a heap that takes one slot at a time. The heap is also compared with a plain
  list of blocks.
- While a heap can grow, its collections cost in proportion to what's allocated. The words that they
  read and the pages that they visit are added up, for random heaps with holes, many globals and
  false references.
- Programs draw what they would with unlimited memory. The samples and random programs are compared
  with a reference machine that has typed values and never collects. A program that rewires a graph
  may run out of memory only if a plain search finds that there's no room.
- Programs draw the same wherever the heap starts and however it grows, and it grows alike in one go
  or in steps. Small programs and their reports fit in 4 MB with the highest limit.
- Programs draw the same when their heaps are shrunk at random steps. That shrinking makes one
  collection, the wait for the next, and the doubling afterward are compared with the plain heaps.
- Shrinking gives memory back. Fifty machines that each dropped a million pairs fit in 50 MB.
- A program can be paused at any step, collected, and run on. If none of its numbers looks like an
  address, that keeps just as many words as the reference can reach there.
- A program reads from a block what it last stored there. Random programs that store and read back
  points and paths are compared with the reference, in one go and a few steps at a time.
- Register code does just what the stack machine would, down to each word of the heap and the step
  where `run_for` pauses. None of the translator's rewrites is proved. The two are compared on the
  samples, on random programs, some of which jump anywhere, and on each idiom in
  machine/idioms.tests with each small change that's listed there, through a collection and into
  faults. A new rewrite needs an idiom.
- The stack's limit stops a program where the reference does, with the same drawing, in one go or in
  steps. Random programs and recursions are tried with limits at, near and well under their needs.
- A report that's within `max_steps` is unchanged, and any other fails where the reference would be.
- The report's tags find what the reference machine does, and miss no misuse of an address. Each
  operand of each kind of step is given the wrong tag in machine/misuses.tests. The report fails at
  a program's first fault or misuse, and its memory doesn't grow with the program's garbage, its
  drawing or the words that pass through its stack.
- The most that a page takes is measured, in heaps that are filled in the worst ways that we know.
- The builder, the SVG, and the samples at millions of allocations.

### Checked as a program runs

Each load and store stays in the block that its address lands in, and no procedure takes its
caller's words from the stack.
