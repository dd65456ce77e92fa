// Passes a million words through a small stack and heap, in each way that a program can, and holds
// the report to a limit on memory that goes by just their sizes.

import plotter { Builder, Program, Word }
import tasks
import plotter/instructions { Code, Op, count_up, sequence, when }
import plotter/retention

const width = 500
const turns = 2000
const heap_pages = 16
const stack_words = 20_000

// This allows 17,000 bytes for a page, 100 for a word of the stack, and a megabyte for the code.
const limits = tasks.Limits { memory: 17_000 * heap_pages + 100 * stack_words + 1_000_000 }

type Traffic = dropped | packed | allocated | drawn | arguments | results | locals
type Timing = in_a_loop | before_each_call | after_each_call

fn times(count: Size, op: Op) -> Code { List.filled(count, op) }

// Returns code that uses `width` words, and keeps none of them.
fn Traffic.code(self, edit builder: Builder) -> Code {
  (words, drops) = (times(width, :push(7)), times(width, :drop))
  match self {
    :dropped => words + drops
    :packed => words + [:pack(width), :drop]
    :allocated => [:push(width), :allocate, :drop]
    :drawn => words + times(width / 2, :line_to)
    :arguments => words + [:call(builder.procedure(width, 0, []))]
    :results => times(1, :call(builder.procedure(0, width, words))) + drops
    :locals => [:call(builder.procedure(0, 0, [:get(width - 1)]))]
  }
}

fn program_of(traffic: Traffic, timing: Timing, opening: Code) -> Program {
  var builder = Builder()
  _ = builder.globals([Word(65_536)])  // This has a page blacklisted, so that there's a second run.
  work = traffic.code(edit builder)
  turn = builder.declare(arguments: 1, results: 0)
  go_deeper: Code = [:get(0), :push(1), :subtract, :call(turn)]
  builder.define(turn, match timing {
    :in_a_loop => count_up(1, [:get(0)], work)
    :before_each_call => when([:get(0)], work + go_deeper)
    :after_each_call => when([:get(0)], go_deeper + work)
  })

  builder.finish(sequence([opening, [:push(turns), :call(turn)]]))
}

// Tags can follow only the first of these, so the second has the report use its reference machine.
const openings: List<(Text, Code)> = [
  ("tags", [:push(2), :allocate, :drop]),
  ("the reference", [:push(2), :allocate, :push(1), :add, :drop]),
]

fn main() -> u8 {
  var code: u8 = 0
  for traffic in Traffic.all {
    for timing in Timing.all {
      for (method, opening) in openings {
        program = program_of(traffic, timing, opening)
        _ = tasks.isolated(
          limits,
          () => retention.measure(program, heap_pages, stack_words),
        ) catch tasks.StopReport(stop) {
          Log.line("{traffic.name}, {timing.name}, by {method}: {stop}")
          code = 1
        }
      }
    }
  }

  code
}
