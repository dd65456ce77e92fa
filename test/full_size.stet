// Runs each sample through millions of allocations, in a heap that's far smaller than their total.
// The figures that it expects are those of the plain machine and heap, from before any tuning.

import plotter { Machine, Options, PageCount, Program }
import plotter/samples

// These take a few seconds at most, so only a change in how the work grows should reach this.
const time_limit = 60s

data Figures { lines: Size, collections: Int, retained_words: Size }

fn is_in_order(name: Str, program: Program, heap_pages: PageCount, expected: Figures) -> Bool {
  var machine = Machine(program, Options { heap_pages })
  start = Clock.monotonic()
  machine.run() catch fault {
    Log.line("{name}: {fault}")
    return false
  }

  elapsed = Clock.monotonic() - start
  statistics = machine.statistics()
  allocations = statistics.allocations.with_commas()
  Console.print(
    "{name}: {allocations} allocations, {statistics.collections} collections, {elapsed}"
  )
  figures = Figures {
    lines: machine.drawing.lines.size,
    collections: statistics.collections,
    retained_words: statistics.retained_words,
  }

  figures == expected and statistics.allocations > 3_000_000 and elapsed < time_limit
}

fn main() -> u8 {
  results = [
    is_in_order("rosette", samples.rosette(500, 1000), 512, Figures {
      lines: 500_000,
      collections: 2709,
      retained_words: 2878,
    }),
    // A quarter of this heap's words have a false reference, which is about the worst case.
    is_in_order("stars", samples.star_trails(65_535), 512, Figures {
      lines: 65_535 * 40,
      collections: 7239,
      retained_words: 64_060,
    }),
    is_in_order("long paths", samples.rosette(4, 65_535), 4096, Figures {
      lines: 4 * 65_535,
      collections: 101,
      retained_words: 189_289,
    }),
    is_in_order("dragon", samples.dragon(20), 36_000, Figures {
      lines: (1 << 20) - 1,
      collections: 6,
      retained_words: 884_772,
    }),
  ]

  if results.has(false) { 1 } else { 0 }
}
