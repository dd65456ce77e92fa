# plotter

This Stet package runs small programs that draw with a simulated pen plotter, and gives you their
drawings as SVG. You build a program from the instructions of a stack machine. It can allocate
points and paths without ever freeing them, and still run in a small heap, because a garbage
collector frees them. The package can also report how much garbage that collector fails to free.

## How memory is managed

The machine has one kind of value, the 32-bit **word**. A program allocates **blocks** of words in
the heap, and refers to each by its address. The heap is divided into **pages** of 128 words. Small
blocks of one size share a page, and a block of over 64 words takes one or more pages of its own.

Nothing says whether a word is a number or an address, so the collector has to be cautious. A block
is **kept** if any word on the stack, in a global or in another kept block lands inside it, and a
collection frees all the others. A block is **reachable** if real addresses lead to it. A number
that only looks like an address can keep a block that isn't reachable, and that block is **garbage**
which has been retained.

**Blacklisting** makes that less likely. If a collection finds a word that lands on an unused page,
it blacklists the page. New blocks then go elsewhere if they can, so the word has nothing to keep.

A program draws just what it would with unlimited memory, provided that it never disguises an
address or draws with one. The report checks that for you, and NOTES.md says exactly what counts.

## Making a drawing

Create a project, and add this package to it:

    stet new curve tool empty
    cd curve
    stet add PATH/TO/THIS/FOLDER local/plotter

Put this in src/main.stet. It draws a curve out of 200 straight lines, and makes a new block for
each line, in a heap that has room for only 64 of them.

```stet
import io
import local/plotter { Builder, Machine, Options }
import local/plotter/instructions { Local, count_up, sequence }
import local/plotter/retention

fn main() {
  (i, ends) = (Local(0), Local(1))
  stroke = sequence([
    [:get(i), :push(200), :get(i), :subtract, :pack(2), :set(ends)],  // ends = [i, 200 - i]
    [:get(ends), :load(0), :push(0), :move_to],                       // Move to (ends[0], 0).
    [:push(0), :get(ends), :load(1), :line_to],                       // Draw to (0, ends[1]).
  ])

  program = Builder().finish(count_up(i, [:push(200)], stroke))
  var machine = Machine(program, Options { heap_pages: 1 })
  machine.run()

  io.save("curve.svg", machine.drawing.svg())
  Console.print("{machine.drawing.lines.size} lines")
  Console.print("{retention.measure(program, heap_pages: 1)}")
}
```

Allow the program to write its file, and then run it:

    stet needs --fix
    stet run

It saves the picture as curve.svg, and prints this:

    200 lines
    blacklisting                      with     without
    words reachable at the end           2           2
    words of garbage retained            0           0
    most words ever retained             2           2
    pages blacklisted                    0           0
    collections                          5           5
    heap pages at the end                1           1

The table is the report. It compares a run with blacklisting and a run without, and each of those
ends with one more collection.
- The **words reachable at the end** are in the blocks that the program could still use.
- The **words of garbage retained** are those that the last collection kept besides.
- The **most words ever retained** are the most that any one collection kept, garbage included.
- The other rows count the pages that the last collection blacklisted, all of the collections, and
  the pages that the heap ended with.

The two columns are the same here, because none of this program's numbers looks like an address.
[The demo](#the-demo) has one where they differ. A column says "heap full" if that run ran out of
memory.

If a program goes wrong, or its heap is too small, `run` fails with a `Fault` that names the
instruction, and the machine keeps what was drawn. `retention.measure` also fails at the first
instruction that disguises an address or draws with one.

| Module | What it has |
|-|-|
| plotter | `Builder`, for procedures and globals, and `Machine`, with `run`, `run_for`, `drawing`, `statistics` and `shrink_heap` |
| instructions | Every instruction, and `sequence`, `when`, `repeat_while` and `count_up` to join them |
| retention | `measure`, which makes the report |
| samples | Three drawings: `dragon`, `rosette` and `star_trails` |

## What's proved, and what's tested

In short, the heap is proved never to free a kept block or let two blocks overlap. That a whole
program draws what it would with unlimited memory is only tested.

A program starts on a plain stack machine, and its loops are later translated into faster *register
code*. The report tells addresses from numbers by a *tag* on each word, or else by a slow *reference
machine* that has typed values and unlimited memory.

### Proved

These hold for a heap of any start, size and limit, after any calls on it. Kept blocks can include
any amount of garbage. The claims are in collector/heap.stet and collector/growth.stet.
- No two blocks overlap. A new block has the size asked for, and holds zeros or the words given.
- A collection frees every block but the kept ones, and changes no word.
- An allocation never frees, changes or overlaps a kept block, even if it collects or grows the
  heap.
- The heap refuses an allocation only if the kept blocks leave no room at its limit: no run of empty
  pages that's long enough, and no vacant slot of that size.
- The heap never passes its limit, and that limit and its start never change. Only an allocation
  that succeeds can grow it, and only a request to shrink it makes it smaller.
- Shrinking frees every block but the kept ones, and doesn't move or change those. It never grows
  the heap, and never cuts it to fewer pages than you asked for. It leaves more only if the last
  page left has a kept block.
- The bounds check for a load or a store passes exactly the words of the block that the address
  lands in, and can't panic. A store changes just its own word.
- With blacklisting on, a collection blacklists exactly the empty pages that a word on the stack, in
  a global or in a kept block lands on. That still holds if the heap then grows or shrinks.
- An allocation uses a blacklisted page only if the heap is at its limit, and no run of other unused
  pages is long enough.
- A collection's counts of kept words and of blacklisted pages are right.
- Allocating, collecting and shrinking to 1 page or more always end, and can't panic unless a
  running count passes 2^63.

These are about the plain stack machine, and the claims are in machine/interpreter.stet.
- When it allocates, collects or shrinks its heap, every word of the stack and every global counts
  toward what's kept, however many there are.
- `shrink_heap` returns the heap's new size, and changes nothing in the machine but its heap.
- A new machine's stack is within `stack_words`, and no instruction takes it past that.

One thing is proved for register code, in translator/divisor.stet: dividing by a reciprocal gives
the machine's quotient, for every word and every positive divisor.

### Only tested

- That a program draws what it would with unlimited memory, and reads from a block what it last
  stored there, is only tested. The proofs don't say that the stack holds the right words, or that
  the machine loads and stores only where the check said. The samples and random programs are
  compared with the reference machine, in heaps that move, grow and shrink, and through pauses.
- Register code, which runs most of a long program, is otherwise only tested. That includes keeping
  to the stack's limit, and using the right reciprocal. It's compared with the stack machine, down
  to each word of the heap and the step where `run_for` pauses.
- That a program which fits its stack and its heap is never stopped by a limit is only tested. So is
  a machine's heap having the start, the limit and the blacklisting in its options.
- The report is only tested, but for one part: its count of the words that tagged addresses lead to
  is exact. The tags themselves aren't proved right. If a program adds to, subtracts or orders its
  addresses, the count comes from the reference machine instead, and isn't proved.
- When collections come, how far the heap grows, where blocks go and the other statistics are
  compared with two plain heaps.
- The proofs say nothing of time or memory. Tests measure what collections cost, the most that a
  page takes, the report's memory, and that shrinking gives memory back.
- The builder, the SVG and the samples are only tested.

As a program runs, the machine also checks that each load and store stays in the block that its
address lands in, and that no procedure takes its caller's words from the stack.

## Choosing a heap

`Options` and `measure` both take these settings. A program that the report passes draws the same
with any of them, if it has room.

| Setting | What it is | Default |
|-|-|-|
| `heap_start` | The address of the heap's first word. Pages count from there. | 65,536 |
| `heap_pages` | The heap's size at first, in pages of 128 words | 512 |
| `max_heap_pages` | The limit that it may grow to | `heap_pages`, so it's never larger |

- **For large coordinates,** put `heap_start` above every number that the program keeps. A number
  that lands in the heap keeps garbage alive, and an A4 sheet in microns goes up to 297,000.
  `heap_start: 1 << 30` suits any sheet, and costs nothing.
- **For a drawing of unknown size,** leave `heap_pages` alone, and set `max_heap_pages` to the most
  that you can spare, at the figures below. A limit that isn't reached costs no time or memory. The
  heap doubles when a collection leaves it over half full or without room for the block, or comes
  early, as NOTES.md defines that. `statistics().heap_pages` is its present size.
- **For both,** use `Options { heap_start: 1 << 30, max_heap_pages: 1_000_000 }`, which allows about
  670 MB, and 1,270 MB at most. Growing alone is a poor cure for large coordinates, as the heap has
  to outgrow them.

| Bytes for each page | Usually about | At most |
|-|-|-|
| In a run | 670 | 1,250 |
| In the report | 1,200 | 1,750 |
| In the report on a program that adds to, subtracts or orders its addresses | 2,000 to 9,000 | 20,000 |

A page takes the most if its blocks are full of addresses, as a collection lists each one that it
has still to follow. If you can't go over a figure, use the last column, and allow 20 MB more for
memory that's rounded up or not yet given back. The stack, the globals and the drawing are outside
the heap, and `shrink_heap` needs more for a moment.

Settings are refused if `heap_start` is under 65,536, if the limit is under `heap_pages`, or if
`heap_start` plus 128 times the limit is over 2,147,483,647. So the highest limit is 16,776,703 from
the default start, and 8,388,607 from `1 << 30`. As with a heap of 0 pages, that's an error when you
compile, or else a panic before anything runs.

## Taking memory back

A heap never shrinks by itself, and `collect` doesn't free its pages. `machine.shrink_heap(pages)`
collects once, cuts the heap down to that many pages if it has more, and returns the size that's
left. You can call it before the first step, at any pause, or after the end or a fault. The start
and the limit stay, and the heap doubles again from its new size. Asking for 0 pages is refused, as
a heap of 0 pages is.

- **It's worth calling** on a machine that you'll keep, if `retained_words` is far below 128 times
  `heap_pages` after a collection, and the program won't soon need the room again. A small heap is
  collected more often, so ask for a few hundred pages if the machine has much more to run.
- **It may leave more pages than you asked for,** so look at the result. Blocks never move, and the
  cut stops at the last page that has a kept block. One point that was made while the heap was
  large can hold all the pages before it, so make long-lived blocks first. A number that lands in a
  block does the same, which a high `heap_start` avoids.
- **It copies the pages in use,** if any others come off, and for that moment needs memory for both
  copies. The stack, the drawing and the translated code are outside the heap, and keep theirs.

## Limits

| Limit | Given to | Default | Fault |
|-|-|-|-|
| `max_heap_pages` | `Options`, `measure` | `heap_pages` | `:out_of_memory` |
| `stack_words` | `Options`, `measure` | 16,777,216 | `:stack_overflow` |
| `max_steps` | `measure` | none | `:too_many_steps` |

- The stack's size counts the locals and working words of the main procedure and of every unfinished
  call, and 8 more for each such call. Arguments count once, as the callee's locals. The instruction
  that would leave it above `stack_words` faults, and the drawing so far is kept. If the main
  procedure's locals alone don't fit, the fault is at its instruction 0.
- Each of the report's runs may take `max_steps` steps, counted as `run_for` counts them, so the
  main procedure's return is one. If it hasn't ended or faulted by then, the report fails at the
  instruction that would have come next. With no limit, an endless loop's report never returns.
- The drawing has no limit. To bound a run that may never end, use `run_for`.
- No `heap_start` is above numbers that use all 32 bits, such as hashes. Very many of them can
  therefore leave no room for a large block, with or without blacklisting.
- A heap can be too fragmented for a block though it has enough free words, as each small size needs
  a page of its own and a large block needs a run of pages.
- Blocks of 1, 65 or 129 words can fill only half of the heap. A page of 128 words holds at most 64
  blocks, and a block of over 64 words shares no page.

## Warnings

**Don't keep the address just past a block's end.** It doesn't keep its own block, but it may land
in the next one, and then keeps that and all that it leads to, whatever `heap_start` is. If that's
the first link of a trail, the whole trail stays, and can fill any heap. The report passes such a
program, and counts those words as garbage. Keep the address of the block's last word instead, or
its first address and its size.

**Blacklisting can't always help.** It does nothing for a number that only appears once its page is
in use. If nearly every page is hit and the heap can't grow, blacklisted pages have to be used.

**A heap at its limit can be collected for every block or two,** if its holes are too small for
them. A small one is also slow under many globals or unfinished calls, which each collection reads.
Either can turn 0.1 s into minutes, so if `statistics().collections` is very high, raise
`max_heap_pages`. While a heap can grow, its collections cost in proportion to what's allocated.

**The report can be slow and large.** If a program adds to, subtracts or orders its addresses, the
report runs it beside the reference machine, which can take over 50 times as long. The report keeps
no drawing, and its memory goes by the size of the heap, the globals and the most that the stack
holds at once. Beside the reference machine, calls that fill the default stack take up to about
450 MB. Large frames among a great many tiny blocks can take more, up to about 100 bytes for each
word of the stack and the globals.

**Translation can stall one `run_for`.** Once a program has run for a while, all the code ahead of
it is translated, even if it's never run, and that takes memory outside the heap. A loop of 100,000
calls of a short procedure takes about 0.7 s and 130 MB, or 350 MB with 80 locals.

**Some programs run several times slower.** That's so for a loop that changes the depth of the
stack, a procedure with over 96 words of locals and stack, long code that's repeated only a few
times, and `run_for` with 150 steps or fewer at a time. Otherwise the checks that `run_for` makes
add about 5% to 20%. A report with `max_steps` pays that too, and so does a program that comes
closer to `stack_words` than its largest frame.

## The demo

In this package's folder, `stet build demo/main.stet -o tmp/demo` builds a demo. `tmp/demo` times
the samples and prints their reports, and `tmp/demo rosette`, `dragon` or `stars` prints that one's
SVG. The star trails pack each star into one word, and many of those look like addresses. Their
report shows that blacklisting 230 pages saves all 1,738 words of garbage.

## Working on the package

The heap is in collector/, the machines are in machine/, and translator/ makes register code. Each
module begins by saying what it's for, and each .tests file is named for its module or its subject.
test/ has the scripts that measure time and memory, and the helpers that the tests share. bench/ has
two benchmarks, which are built as the demo is. A new rewrite in the translator needs an idiom in
machine/idioms.tests.
