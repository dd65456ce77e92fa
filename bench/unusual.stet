// Times programs that are tiny, or that miss the fast paths, so that tuning doesn't slow them down
// unnoticed. As in main.stet, figures go to standard output and times to the log.

import plotter { Builder, Machine, Options, Program, Word }
import plotter/instructions { Code, Op, count_up, sequence, when }
import plotter/retention
import plotter/samples

fn figures(
  program: Program,
  heap_pages: Int = 512,
  stack_words: Size = Options {}.stack_words,
) -> Text {
  var machine = Machine(program, Options { heap_pages, stack_words })
  machine.run()
  "{machine.drawing.lines.size} lines, {machine.statistics()}"
}

fn repeated(program: Program, times: Int, heap_pages: Int) -> Text {
  var last = ""
  for _ in 0..times { last = figures(program, heap_pages) }
  last
}

fn in_slices(steps: Size) -> Text {
  var machine = Machine(samples.rosette(50, 1000)), slices = 1
  while not machine.run_for(steps) { slices += 1 }
  "{slices} slices, {machine.statistics()}"
}

fn growing_stack() -> Program {
  fill = count_up(1, [:push(1000)], [:get(1)])
  empty = count_up(1, [:push(1000)], [:select_pen])
  Builder().finish(count_up(0, [:push(2000)], fill + empty))
}

fn deep_recursion() -> Program {
  var builder = Builder()
  sum_to = builder.declare(arguments: 1, results: 1)
  recurse: Code = [:get(0), :push(1), :subtract, :call(sum_to), :get(0), :add]
  builder.define(sum_to, when([:get(0)], recurse, otherwise: [:push(0)]))
  builder.finish(count_up(0, [:push(5)], [:push(1_000_000), :call(sum_to), :select_pen]))
}

fn many_locals() -> Program {
  var builder = Builder()
  sign = builder.procedure(arguments: 1, results: 1, when([:get(0)], [:push(1)], [:push(0)]))
  builder.finish(count_up(300, [:push(3_000_000)], [:get(300), :call(sign), :select_pen]))
}

fn long_code(passes: Word) -> Program {
  stroke = List.filled_by(50_000, n => {
    sequence([[:get(0), :push(Word(n)), :add, :push(7), :pack(2), :load(0), :select_pen]])
  })

  Builder().finish(count_up(0, [:push(passes)], sequence(stroke)))
}

// Makes a call for each of 100,000 shapes, and the translator inlines every one.
fn many_calls(passes: Word) -> Program {
  var builder = Builder()
  corner: Code = [:get(0), :get(1), :pack(2), :duplicate, :load(0), :swap, :load(1), :move_to]
  shape = builder.procedure(arguments: 2, results: 0, sequence(List.filled(9, corner)))
  calls = List.filled_by<Code>(100_000, n => [:push(Word(n % 1000)), :get(0), :call(shape)])
  builder.finish(count_up(0, [:push(passes)], sequence(calls)))
}

// Reads backward from addresses inside a long block.
fn inner_addresses() -> Program {
  step: Code = [:get(2), :get(1), :add, :push(1), :add, :load(-1), :select_pen]
  start: List<Op> = [:push(5001), :allocate, :set(2)]
  Builder().finish(start + count_up(0, [:push(400)], count_up(1, [:push(5000)], step)))
}

fn time<E>(name: Str, job: fn() -> Text fails E) fails E {
  start = Clock.monotonic()
  Console.print(job())
  Log.line("{name}: {(Clock.monotonic() - start).ms()} ms")
}

fn main() {
  time("tiny", () => repeated(samples.dragon(2), times: 20_000, heap_pages: 512))
  time("tiny_in_tiny_heap", () => repeated(samples.dragon(2), times: 100_000, heap_pages: 1))
  time("short", () => repeated(samples.dragon(8), times: 1000, heap_pages: 512))
  time("huge_heap", () => figures(samples.dragon(2), heap_pages: 2_000_000))
  time("cramped", () => figures(samples.rosette(1000, 70), heap_pages: 12))
  time("roomy_stack", () => figures(samples.rosette(200, 1000)))
  time("tightest_stack", () => figures(samples.rosette(200, 1000), stack_words: 37))
  time(
    "bounded_report",
    () => "{retention.measure(samples.rosette(200, 1000), max_steps: 1 << 40)}",
  )
  time("single_steps", () => in_slices(1))
  time("slices", () => in_slices(1000))
  time("growing_stack", () => figures(growing_stack()))
  time("deep_recursion", () => figures(deep_recursion()))
  time("many_locals", () => figures(many_locals()))
  for passes in [1, 52, 500] {
    time("long_code_{passes}", () => figures(long_code(Word(passes))))
  }

  for passes in [1, 3, 100] {
    time("many_calls_{passes}", () => figures(many_calls(Word(passes))))
  }

  time("inner_addresses", () => figures(inner_addresses()))
  time("inner_addresses_report", () => "{retention.measure(inner_addresses())}")
}
