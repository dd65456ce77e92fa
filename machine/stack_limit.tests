// Tries limits on the stack that are at, just under and well under what a program needs.

import random
import ../collector/layout { Word, page_words }
import ../instructions { Code, Op, count_up, sequence, when }
import ../retention
import ../test/helpers { fault_at, fault_of }
import ./faults { Fault }
import ./interpreter { Machine, Options, expect_same, plain_and_fast }
import ./nested_programs { nested_program }
import ./program { Builder, Program }
import ./random_programs { random_program }
import ./reference { Reference, step_within }
import ./tangled_programs { tangled_program }

// Returns the fault that stops a program, and how many lines it drew. With `steps`, it's run that
// many at a time.
fn stop_of(program: Program, options: Options, steps: Size?) -> (Fault, Size)? {
  var machine = Machine(program, options)
  {
    if steps is some(count) {
      while not machine.run_for(count) {}
    } else {
      machine.run()
    }
  } catch fault {
    expect machine.run() fails fault
    expect machine.stack.size <= options.stack_words
    return (fault, machine.drawing.lines.size)
  }

  none
}

fn runaway() -> Program {
  var builder = Builder()
  body: Code = [:get(0), :get(0), :line_to, :get(0), :push(1), :add, :call(0)]
  draw = builder.procedure(arguments: 1, results: 0, body)
  builder.finish([:push(1), :call(draw)])
}

test "a recursion without a base case stops with a fault, and keeps its drawing" {
  set_time_limit(120s)
  expect stop_of(runaway(), Options {}, each<Size?>(none, 1, 1000))
    == (fault_at(:stack_overflow, 1), 1_864_134)
}

test "a recursion stops at the very instruction that would pass the stack's limit" {
  steps = each<Size?>(none, 1, 1000)
  expect stop_of(runaway(), Options { stack_words: 100 }, steps)
    == (fault_at(:stack_overflow, 1), 10)
  expect stop_of(runaway(), Options { stack_words: 101 }, steps)
    == (fault_at(:stack_overflow, 6), 11)
}

test "the report on a recursion without a base case fails with the run's fault" {
  set_time_limit(120s)
  expect retention.measure(runaway()) fails fault_at(:stack_overflow, 1)
  expect retention.measure(runaway(), stack_words: 100) fails fault_at(:stack_overflow, 1)
  expect retention.measure(runaway(), stack_words: 101) fails fault_at(:stack_overflow, 6)
}

test "a loop may fill the stack, and no more" {
  var machine = Machine(Builder().finish([:push(7), :jump(-2)]), Options { stack_words: 1000 })
  expect not machine.run_for(2000)
  expect machine.run_for(1) fails fault_at(:stack_overflow, 0)
  expect machine.stack.size == 1000
}

test "the main procedure's locals count, and nothing runs if they don't fit" {
  program = Builder().finish([:push(3), :set(4)])
  expect stop_of(program, Options { stack_words: 6 }, none) is none
  expect stop_of(program, Options { stack_words: each(5, 4, 0) }, none)
    == (fault_at(:stack_overflow, 0), 0)

  var machine = Machine(Builder().finish([:leave, :set(4)]), Options { stack_words: 4 })
  expect machine.run_for(0) fails fault_at(:stack_overflow, 0)
  expect stop_of(Builder().finish([]), Options { stack_words: 0 }, none) is none
}

test "an instruction that would overflow the stack gives its other fault, if it has one" {
  var builder = Builder()
  callee = builder.procedure(arguments: 1, results: 0, [])
  program = builder.finish([each<Op>(:duplicate, :call(callee))])
  var machine = Machine(program, Options { stack_words: 0 })
  expect machine.run() fails Fault { reason: :stack_underflow, .. }
}

// The rest of these tests hold the real machine to the reference.

const heap_words = Options {}.heap_pages * page_words

// Returns the largest size that a program's stack reaches before it ends or faults.
fn peak_of(program: Program) -> Size {
  var exact = Reference(program), peak = exact.stack_size()
  while not (step_within(edit exact, heap_words) catch _ { true }) {
    peak = max(peak, exact.stack_size())
  }

  peak
}

fn expect_same_stop(program: Program, stack_words: Size, steps: Size) {
  var (plain, in_one_go) = plain_and_fast<Word>(program, Options { stack_words })
  var in_steps = copy in_one_go
  fault = fault_of(() => plain.run())
  expect fault_of(() => in_one_go.run()) == fault
  expect fault_of(() => {
    while not in_steps.run_for(steps) {}
  }) == fault

  expect_same(plain, in_one_go)
  expect_same(plain, in_steps)
  expect_as_the_reference(program, stack_words)
}

// The two can be compared up to a misuse, or until the real machine's heap is full.
fn expect_as_the_reference(program: Program, stack_words: Size) {
  var exact = Reference(program, stack_words: stack_words)
  var machine = Machine<Word>.new(program, Options { stack_words }), has_ended = false
  while not has_ended {
    expected = fault_of(() => { has_ended = step_within(edit exact, heap_words) })
    if expected?.reason == :misused_address { return }

    fault = fault_of(() => machine.run_for(1))
    if expected is none and fault?.reason == :out_of_memory {
      var unlimited = Machine<Word>.new(program)
      expect fault_of(() => unlimited.run()) == fault
      break
    }

    expect fault == expected
    if fault is not none { break }
  }

  expect machine.drawing == reference.drawn_by(exact)
}

fn expect_same_stops(seed: u32) {
  var rng = random.new(seed)
  for program in [random_program(seed), nested_program(seed), tangled_program(seed)] {
    peak = peak_of(program)
    for stack_words in [peak, peak - 1, rng.below(peak), peak + rng.below(100)] {
      expect_same_stop(program, stack_words, steps: 1 + rng.below(800))
    }
  }
}

test "a limit stops a random program just where it stops the reference" (seed: u32) {
  expect_same_stops(seed)
}

test "a random program that asks for more than the heap runs out of memory, as in the reference" {
  seed: u32 = 3_913_906_837
  var exact = Reference(random_program(seed))
  var machine = Machine<Word>.new(random_program(seed))
  fault = fault_of(() => machine.run())
  expect fault?.reason == :out_of_memory
    and fault == fault_of(() => {
      while not step_within(edit exact, heap_words) {}
    })

  expect_same_stops(seed)
}

// Each makes the stack larger in its own way. Procedures 0 and 1 are inlined, and 2 isn't.
const climbs: List<Op> = [
  :push(1),
  :duplicate,
  :get(0),
  :get_global(0),
  :pack(0),
  :call(0),
  :call(1),
  :call(2),
]

// Draws and climbs at each level of a recursion, which has this many locals besides its argument.
fn descent(climb: Op, levels: Word, locals: u16) -> Program {
  var builder = Builder()
  _ = builder.globals([0])
  _ = builder.procedure(arguments: 0, results: 1, [:get(2)])
  _ = builder.procedure(arguments: 0, results: 1, [:push(1), :call(0), :add])
  _ = builder.procedure(arguments: 0, results: 1, [:jump(0), :get(2)])
  descend = builder.declare(arguments: 1, results: 0)
  builder.define(descend, sequence([
    [:get(locals), :get(0), :line_to, :get(0), :get(0), climb, :line_to, :drop],
    when([:get(0)], [:get(0), :push(1), :subtract, :call(descend)]),
  ]))

  builder.finish(count_up(0, [:push(2)], [:push(levels), :call(descend)]))
}

test "every limit stops a short recursion in the right place" {
  program = descent(each(climbs), levels: 4, locals: each<u16>(0, 3))
  for stack_words in 0..=peak_of(program) { expect_same_stop(program, stack_words, steps: 200) }
}

test "each limit near its peak stops a recursion that's deeper than the engine's own room" {
  program = descent(each(climbs), levels: 270, locals: each<u16>(0, 3))
  peak = peak_of(program)
  for stack_words in peak - 12..=peak { expect_same_stop(program, stack_words, steps: 1000) }
}

test "a program that only just fits stays on the engine, though it has code that wouldn't fit" {
  var builder = Builder()
  sign = builder.procedure(arguments: 1, results: 1, when([:get(0)], [:push(1)], [:push(0)]))
  unused = when([:get(1)], List.filled(50, Op.push(0)) + List.filled(50, Op.drop))
  program = builder.finish(count_up(0, [:push(1000)], unused + [:get(0), :call(sign), :drop]))

  options = Options { stack_words: peak_of(program) }
  expect interpreter.engine_runs_all_of(program, options, is_metered: each(false, true))
}
