// Holds the report to limits on memory and time that go by its heap and its stack, however much a
// program passes through them.

import plotter { Builder, PageCount, Program, Word }
import tasks
import plotter/instructions { Code, Local, Op, count_up, sequence, when }
import plotter/retention
import ./harness { Verdicts }
import ./helpers { move_address, moved_path, program_of, repeated, report_openings }

fn main() -> u8 {
  var verdicts = Verdicts()
  check_garbage(edit verdicts)
  check_traffic(edit verdicts)
  check_deep_recursions(edit verdicts)
  verdicts.exit_code()
}

// Garbage: programs that allocate or draw far more than they keep.

const block: Local = 1
const ends: Local = 2

// Each pass leaves a new block of this size, which replaces the last.
data Garbage { name: Text, passes: Word, size: Word, code: Code }

const kinds_of_garbage: List<Garbage> = [
  Garbage { name: "long paths", passes: 200_000, size: 1000, code: [:push(1000), :allocate] },
  Garbage { name: "single words", passes: 1_500_000, size: 1, code: [:push(0), :pack(1)] },
  Garbage {
    name: "cycles",
    passes: 100_000,
    size: 50,
    code: [:push(50), :allocate, :duplicate, :duplicate, :store(0)],
  },
]

// Ordering addresses has the same effect on the report as moving one.
const uses_of_block: List<(Text, Code)> = [
  ("read", [:load(0)]),
  ("moved", move_address),
  ("ordered", [:duplicate, :less]),
]

fn check_garbage(edit verdicts: Verdicts) {
  for garbage in kinds_of_garbage {
    for (how, use) in uses_of_block {
      main = repeated(garbage.passes, garbage.code + [:duplicate, :set(block)] + use + [:drop])
      check_reachable(edit verdicts, "{garbage.name} that are {how}", main, garbage.size)
    }
  }

  // An address just past a block's end keeps none of its words. Each of these is the spare word of
  // a page, so it can't land in a later one of these blocks, and fill the heap by keeping that.
  list_an_end: Code = [:push(127), :allocate, :push(127), :add, :get(ends), :pack(2), :set(ends)]
  check_reachable(edit verdicts, "a list of ends", repeated(20_000, list_an_end), 40_000)

  // The report doesn't need the drawing, which would take 40 MB.
  for (method, opening) in report_openings {
    main = opening + repeated(2_000_000, [:get(0), :get(0), :line_to])
    check_reachable(edit verdicts, "a long drawing, by {method}", main, 0)
  }
}

fn check_reachable(edit verdicts: Verdicts, name: Str, main: Code, words: Int) {
  (program, limits) = (program_of(main), tasks.Limits { memory: 16 << 20 })
  verdicts.check(name, limits, words, () => retention.measure(program).reachable_words)
}

// Traffic: a million words pass through a small stack and heap, in each way that they can.

const width = 500
const turns = 2000

type Traffic = dropped | packed | allocated | drawn | arguments | results | locals
type Timing = in_a_loop | before_each_call | after_each_call

fn times(count: Size, op: Op) -> Code { List.filled(count, op) }

// Returns code that uses `width` words, and keeps none of them.
fn Traffic.code(self, edit builder: Builder) -> Code {
  (words, drops) = (times(width, :push(7)), times(width, :drop))
  match self {
    :dropped => words + drops
    :packed => words + [:pack(width), :drop]
    :allocated => [:push(width), :allocate, :drop]
    :drawn => words + times(width / 2, :line_to)
    :arguments => words + [:call(builder.procedure(width, 0, []))]
    :results => times(1, :call(builder.procedure(0, width, words))) + drops
    :locals => [:call(builder.procedure(0, 0, [:get(width - 1)]))]
  }
}

fn Traffic.program(self, timing: Timing, opening: Code) -> Program {
  var builder = Builder()
  _ = builder.globals([Word(65_536)])  // This has a page blacklisted, so that there's a second run.
  work = @code(edit builder)
  turn = builder.declare(arguments: 1, results: 0)
  go_deeper: Code = [:get(0), :push(1), :subtract, :call(turn)]
  builder.define(turn, match timing {
    :in_a_loop => count_up(1, [:get(0)], work)
    :before_each_call => when([:get(0)], work + go_deeper)
    :after_each_call => when([:get(0)], go_deeper + work)
  })

  builder.finish(sequence([opening, [:push(turns), :call(turn)]]))
}

fn check_traffic(edit verdicts: Verdicts) {
  (heap_pages, stack_words) = (16, 20_000)

  // This allows 17,000 bytes for a page, 100 for a word of the stack, and a megabyte for the code.
  limits = tasks.Limits { memory: 17_000 * heap_pages + 100 * stack_words + 1_000_000 }
  for traffic in Traffic.all {
    for timing in Timing.all {
      for (method, opening) in report_openings {
        program = traffic.program(timing, opening)
        verdicts.check("{traffic.name}, {timing.name}, by {method}", limits, 0, () => {
          retention.measure(program, heap_pages, stack_words).reachable_words
        })
      }
    }
  }
}

// Depth: recursions that make garbage in each call. runaways.stet has those that never end.

fn check_deep_recursions(edit verdicts: Verdicts) {
  (memory, time) = (tasks.Limits { memory: 50_000_000 }, tasks.Limits { cpu: :total(20s) })
  verdicts.check("a long path in each of 20,000 calls", memory, true, () => {
    keeps_nothing(long_path_in_each_call(), heap_pages: 512)
  })

  verdicts.check("a block in each of 500,000 calls", time, true, () => {
    keeps_nothing(block_in_each_call(), heap_pages: 4)
  })
}

fn keeps_nothing(program: Program, heap_pages: PageCount) -> Bool {
  report = retention.measure(program, heap_pages)
  report.reachable_words == 0
    and report.with_blacklisting?.garbage_words == 0
    and report.without_blacklisting?.garbage_words == 0
}

fn long_path_in_each_call() -> Program {
  var builder = Builder()
  turn = builder.declare(arguments: 1, results: 0)
  go_deeper: Code = [:get(0), :push(1), :subtract, :call(turn)]
  builder.define(turn, when([:get(0)], moved_path(5000) + go_deeper))
  builder.finish([:push(20_000), :call(turn)])
}

// It counts in a global, so that its calls put no words on the stack.
fn block_in_each_call() -> Program {
  var builder = Builder()
  levels_left = builder.globals([500_000])
  descend = builder.declare(arguments: 0, results: 0)
  builder.define(descend, when([:get_global(levels_left)], sequence([
    [:get_global(levels_left), :push(1), :subtract, :set_global(levels_left)],
    [:push(100), :allocate] + move_address + [:drop, :call(descend)],
  ])))

  builder.finish([:call(descend)])
}
