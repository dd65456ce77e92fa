// Makes the report on programs that allocate far more than they keep, within a limit on memory.

import plotter { Builder, Word }
import tasks
import plotter/instructions { Code, Local, count_up }
import plotter/retention

const memory_limit = 16 << 20

const pass: Local = 0
const block: Local = 1
const ends: Local = 2

// Each pass leaves a new block of this size, which replaces the last.
data Garbage { name: Text, passes: Word, size: Word, code: Code }

const kinds_of_garbage: List<Garbage> = [
  Garbage { name: "long paths", passes: 200_000, size: 1000, code: [:push(1000), :allocate] },
  Garbage { name: "single words", passes: 1_500_000, size: 1, code: [:push(0), :pack(1)] },
  Garbage {
    name: "cycles",
    passes: 100_000,
    size: 50,
    code: [:push(50), :allocate, :duplicate, :duplicate, :store(0)],
  },
]

// Tags can follow only the first of these.
const uses_of_block: List<(Text, Code)> = [
  ("read", [:load(0)]),
  ("moved", [:push(1), :add]),
  ("ordered", [:duplicate, :less]),
]

fn fits(name: Str, main: Code, reachable_words: Int) -> Bool {
  program = Builder().finish(main)
  limits = tasks.Limits { memory: memory_limit }
  report = tasks.isolated(limits, () => retention.measure(program)) catch tasks.StopReport(stop) {
    Log.line("{name}: {stop}")
    return false
  }

  Console.print("{name}: {report.reachable_words} words reachable")
  report.reachable_words == reachable_words
}

fn main() -> u8 {
  var results = List<Bool>()
  for garbage in kinds_of_garbage {
    for (how, use) in uses_of_block {
      body = garbage.code + [:duplicate, :set(block)] + use + [:drop]
      main = count_up(pass, [:push(garbage.passes)], body)
      results.push(fits("{garbage.name} that are {how}", main, garbage.size))
    }
  }

  // An address just past a block's end keeps none of its words. Each of these is the spare word of
  // a page, so it can't land in a later one of these blocks, and fill the heap by keeping that.
  list_an_end: Code = [:push(127), :allocate, :push(127), :add, :get(ends), :pack(2), :set(ends)]
  results.push(fits("a list of ends", count_up(pass, [:push(20_000)], list_an_end), 40_000))

  // Nor does it need the drawing, which would take 40 MB.
  draw = count_up(pass, [:push(2_000_000)], [:get(pass), :get(pass), :line_to])
  results.push(fits("a long drawing", [:push(2), :allocate, :push(1), :add, :drop] + draw, 0))
  if results.has(false) { 1 } else { 0 }
}
