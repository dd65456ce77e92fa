import random
import ../test/helpers { fault_at, fault_of }
import ./graph_programs { graph_program }
import ./nested_programs { nested_program }
import ./program { Builder }

fn outcome_of(main: [Op]) -> Outcome { run(Builder().finish(main)) else panic("it has no loop") }

// Locals 0 and 1 hold the addresses of two blocks, of 3 and 5 words.
fn after_two_blocks(rest: [Op]) -> Outcome {
  start: List<Op> = [:push(3), :allocate, :set(0), :push(5), :allocate, :set(1)]
  outcome_of(start + rest)
}

fn is_misuse(code: [Op]) -> Bool { after_two_blocks(code).fault?.reason == :misused_address }

test is_misuse {
  [:get(0), :push(0), :line_to]                  => true
  [:get(0), :select_pen]                         => true
  [:get(0), :push(1), :bit_xor]                  => true
  [:get(0), :push(1), :subtract]                 => true
  [:get(0), :push(4), :add]                      => true
  [:get(0), :push(3), :add, :push(1), :subtract] => true
  [:get(0), :push(3), :add, :get(1), :equal]     => true
  [:get(0), :get(1), :less]                      => true
  [:get(0), :push(65_536), :equal]               => true
  [:push(65_536), :load(0)]                      => true
  [:get(0), :push(2), :add, :load(-2)]           => false
  [:get(0), :push(3), :add, :get(0), :subtract]  => false
  [:get(0), :get(1), :equal]                     => false
  [:get(0), :push(0), :equal]                    => false
}

fn reachable_after(code: [Op]) -> Size { after_two_blocks(code).reachable_words }

test reachable_after {
  []                                 => 8
  [:push(65_536), :set(0)]           => 5
  [:get(1), :get(0), :store(4), :push(0), :set(0)] => 8
  [:get(1), :get(1), :store(4), :push(0), :set(1)] => 3
  [:get(0), :push(3), :add, :set(0)] => 5
}

test "the reference gives up on a program that doesn't end in time" {
  expect run(Builder().finish([:jump(-1)]), max_steps: 100) is none
}

test "a fault inside a procedure leaves its caller's blocks reachable" {
  var builder = Builder()
  faulty = builder.procedure(arguments: 0, results: 0, [:drop])
  program = builder.finish([:push(3), :allocate, :set(0), :push(5), :allocate, :call(faulty)])
  expect run(program)?.reachable_words == 8
}

test "the reference draws and reaches the same, whenever it forgets its garbage" (seed: u32) {
  var rng = random.new(seed)
  for program in [graph_program(seed), nested_program(seed)] {
    var keeping = Stepper(program), forgetting = Stepper(program), has_ended = false
    while not has_ended {
      steps = rng.below(200)
      has_ended = keeping.run_for(steps)
      expect forgetting.run_for(steps) == has_ended
      forgetting.forget_garbage()
      expect forgetting.so_far() == keeping.so_far()
    }
  }
}

test "an address just past a forgotten block means what it did" {
  // Locals 0 and 1 hold the ends of two dead blocks, and 2 and 3 the start and end of a live one.
  start: List<Op> = [:push(9), :allocate, :drop]
    + [:push(3), :allocate, :push(3), :add, :set(0)]
    + [:push(3), :allocate, :push(3), :add, :set(1)]
    + [:push(5), :allocate, :duplicate, :set(2), :push(5), :add, :set(3)]
  use: List<Op> = [
    :get(u16(each(0..4))),
    :get(u16(each(0..4))),
    each<Op>(:equal, :subtract, :load(-1)),
  ]
  program = Builder().finish(start + use + [:push(0), :line_to])

  var stepper = Stepper(program)
  expect not stepper.run_for(start.size)
  stepper.forget_garbage()
  expect stepper.machine.held_words() == 5

  fault = fault_of(() => stepper.run_for(10))
  expect Outcome { ..stepper.so_far(), fault } == run(program)
}

// The callee has three locals, of which two are arguments, and at most one working word.
fn fault_with_stack(stack_words: Size) -> Fault? {
  var builder = Builder()
  callee = builder.procedure(arguments: 2, results: 1, [:get(2)])
  main: List<Op> = [:get(1), :get(1), :get(1), :call(callee), :get(1), :call(callee)]
  run(builder.finish(main), stack_words: stack_words)?.fault
}

test fault_with_stack {
  1  => fault_at(:stack_overflow, 0, procedure: 1)
  2  => fault_at(:stack_overflow, 0, procedure: 1)
  4  => fault_at(:stack_overflow, 2, procedure: 1)
  13 => fault_at(:stack_overflow, 3, procedure: 1)
  14 => fault_at(:stack_overflow, 0, procedure: 0)
  15 => none
}

test "nothing runs if the main procedure's locals don't fit" {
  program = Builder().finish([each<Op>(:leave, :drop, :jump(0)), :get(4)])
  expect run(program, stack_words: 4)?.fault == fault_at(:stack_overflow, 0, procedure: 0)
}
