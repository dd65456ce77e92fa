// Runs each sample through millions of allocations, in a heap that's far smaller than their total.
// The figures that it expects are those of the plain machine and heap, from before any tuning.

import plotter { Machine, Options, PageCount, Program }
import tasks
import plotter/samples
import ./harness { Verdicts }

const limits = tasks.Limits { cpu: :total(60s) }

data Figures {
  lines: Size,
  collections: Int,
  retained_words: Size,
  allocates_millions: Bool = true,
}

data Case { name: Text, program: Program, heap_pages: PageCount = 512, expected: Figures }

fn cases() -> List<Case> {
  [
    Case {
      name: "rosette",
      program: samples.rosette(500, 1000),
      expected: Figures { lines: 500_000, collections: 2709, retained_words: 2878 },
    },
    // A quarter of this heap's words have a false reference, which is about the worst case.
    Case {
      name: "stars",
      program: samples.star_trails(65_535),
      expected: Figures { lines: 65_535 * 40, collections: 7239, retained_words: 64_060 },
    },
    Case {
      name: "long paths",
      program: samples.rosette(4, 65_535),
      heap_pages: 4096,
      expected: Figures { lines: 4 * 65_535, collections: 101, retained_words: 189_289 },
    },
    Case {
      name: "dragon",
      program: samples.dragon(20),
      heap_pages: 36_000,
      expected: Figures { lines: (1 << 20) - 1, collections: 6, retained_words: 884_772 },
    },
  ]
}

fn Case.figures(self) -> Figures {
  var machine = Machine(@program, Options { heap_pages: @heap_pages })
  machine.run()
  statistics = machine.statistics()
  Figures {
    lines: machine.drawing.lines.size,
    collections: statistics.collections,
    retained_words: statistics.retained_words,
    allocates_millions: statistics.allocations > 3_000_000,
  }
}

fn main() -> u8 {
  var verdicts = Verdicts()
  for case in cases() {
    verdicts.check(case.name, limits, case.expected, () => case.figures())
  }

  verdicts.exit_code()
}
