// Runs programs whose heaps have holes, or are small beside their globals, within a time limit.

import plotter { Machine, Options, PageCount, Word }
import tasks
import plotter/instructions { Code, sequence, when }
import ./harness { Verdicts }
import ./helpers { new_point, program_of, repeated, zeros }

const limits = tasks.Limits { cpu: :total(5s) }

// `shrunk_to` is what `shrink_heap` returns, if it's called.
data Figures { pages: Size, collections: Int, shrunk_to: Size? = none }

data Case {
  name: Text,
  main: Code,
  globals: Size = 0,
  heap_pages: PageCount = 512,
  shrink_after: Size? = none,
  expected: Figures,
}

// Keeps every third of some strokes, and then uses paths that are too long for the holes.
fn strokes(count: Word, before_strokes: Code = [], before_paths: Code = []) -> Code {
  forget_stroke: Code = [:get(1), :get(0), :push(0), :store_at]
  sequence([
    [:push(count), :allocate, :set(1)],
    before_strokes,
    repeated(count, [:get(1), :get(0), :push(100), :allocate, :store_at]),
    repeated(count, when([:get(0), :push(3), :remainder], forget_stroke)),
    before_paths,
    repeated(100_000, [:push(300), :allocate, :drop]),
  ])
}

const strokes_after_a_gap: Code =
  strokes(50_000, [:push(300), :allocate, :set(2)], [:push(0), :set(2)])

// Keeps one word on every 18th page, and then uses paths of 18 pages, which fit in only one gap.
// Local 1 holds the chain of those words, and local 2 a chain that fills the rest for a while.
const paths_among_few_words: Code = sequence([
  [:push(18 * 128), :allocate, :set(2)],
  repeated(3400, sequence([
    [:get(1), :pack(1), :set(1)],
    sequence(List.filled<Code>(63, [:get(2), :pack(1), :set(2)])),
    [:push(17 * 128), :allocate, :duplicate, :get(2), :store(0), :set(2)],
  ])),
  [:push(0), :set(2)],
  repeated(100_000, [:push(18 * 128), :allocate, :drop]),
])

const cases: List<Case> = [
  Case {
    name: "65,020 strokes",
    main: strokes(65_020),
    expected: Figures { pages: 131_072, collections: 23 },
  },
  Case {
    name: "65,000 strokes",
    main: strokes(65_000),
    expected: Figures { pages: 131_072, collections: 23 },
  },
  Case {
    name: "strokes after a gap",
    main: strokes_after_a_gap,
    expected: Figures { pages: 65_536, collections: 27 },
  },
  Case {
    name: "strokes after a gap, in a heap that's shrunk",
    main: strokes_after_a_gap,
    shrink_after: 1_500_000,
    expected: Figures { pages: 100_786, collections: 27, shrunk_to: 50_393 },
  },
  Case {
    name: "paths among few words, in a heap that's shrunk",
    main: paths_among_few_words,
    shrink_after: 703_811,
    expected: Figures { pages: 122_402, collections: 130, shrunk_to: 61_201 },
  },
  Case {
    name: "points under a million globals",
    main: repeated(10_000_000, new_point + [:drop]),
    globals: 1_000_000,
    heap_pages: 1,
    expected: Figures { pages: 2048, collections: 87 },
  },
]

fn Case.figures(self) -> Figures {
  options = Options { heap_pages: @heap_pages, heap_start: 1 << 30, max_heap_pages: 1_000_000 }
  var machine = Machine(program_of(@main, zeros(@globals)), options), shrunk_to: Size? = none
  if @shrink_after is some(steps) {
    _ = machine.run_for(steps)
    shrunk_to = machine.shrink_heap(1)
  }

  machine.run()
  statistics = machine.statistics()
  Figures { pages: statistics.heap_pages, collections: statistics.collections, shrunk_to }
}

fn main() -> u8 {
  var verdicts = Verdicts()
  for case in cases {
    verdicts.check(case.name, limits, case.expected, () => case.figures())
  }

  verdicts.exit_code()
}
