// What each instruction does on the plain stack machine. engine.tests holds register code to that.

import ../instructions { Op, count_up, sequence, when }
import ../test/helpers { ends_of_lines, fault_at, fault_of, program_of }
import ./program { Builder }

// Returns the words that a program leaves above its locals.
fn results(builder: Builder, main: [Op], heap_pages: PageCount = 8) -> List<Word> {
  var machine = Machine(builder.finish(main), Options { heap_pages })
  machine.run()
  copy machine.stack[machine.frame.floor..]
}

fn evaluate(main: [Op]) -> List<Word> { results(Builder(), main) }

fn calculate(a: Word, op: Op, b: Word) -> Word { evaluate([:push(a), :push(b), op])[0] }

test calculate {
  2_147_483_647, :add, 1         => -2_147_483_648
  3, :subtract, 5                => -2
  65_537, :multiply, 65_537      => 131_073
  -7, :divide, 2                 => -3
  -2_147_483_648, :divide, -1    => -2_147_483_648
  -7, :remainder, 2              => -1
  -2_147_483_648, :remainder, -1 => 0
  12, :bit_and, 10               => 8
  12, :bit_or, 10                => 14
  12, :bit_xor, 10               => 6
  3, :shift_left, -1             => -2_147_483_648
  -8, :shift_right, 33           => -4
  4, :equal, 4                   => 1
  4, :equal, 5                   => 0
  -1, :less, 0                   => 1
  0, :less, 0                    => 0
}

expect evaluate([:push(1), :push(2), :swap, :duplicate, :push(3), :drop]) == [2, 1, 1]
expect evaluate(count_up(0, [:push(3)], [:get(0)])) == [0, 1, 2]
expect evaluate([:push(0), :allocate, :pack(0)]) == [0, 0]
expect evaluate([:push(7), :push(8), :pack(2), :push(1), :add, :load(-1)]) == [7]

test "globals keep their words, by name or by index" {
  var builder = Builder()
  table_start = builder.globals([10, 20, 30])
  main = sequence([
    [:push(2), :push(31), :set_global_at(table_start), :push(11), :set_global(0)],
    [:push(-1), :get_global_at(1), :get_global(1), :get_global(2)],
  ])

  expect results(builder, main) == [11, 20, 31]
}

test "a procedure can call itself, and only its results are left" {
  var builder = Builder()
  sum_to = builder.declare(arguments: 1, results: 1)
  recurse: List<Op> = [:push(99), :get(0), :push(1), :subtract, :call(sum_to), :get(0), :add]
  builder.define(sum_to, when([:get(0)], recurse, otherwise: [:get(1)]))
  expect results(builder, [:push(5), :push(60_000), :call(sum_to)]) == [5, 1_800_030_000]
}

test "the words being packed survive the collection that packing causes" {
  wrap = sequence([
    [:push(42), :pack(1), :push(0), :pack(2), :load(0)],
    [:push(1), :allocate, :drop, :load(0)],
  ])

  expect results(Builder(), count_up(0, [:push(300)], wrap), heap_pages: 2)
    == List.filled(300, Word(42))
}

test "the words being packed are still kept after there was no room for their block" {
  program = program_of([:push(100), :allocate, :push(7), :pack(2)])
  var machine = Machine(program, Options { heap_pages: 1 })
  expect machine.run() fails fault_at(:out_of_memory, 3)
  machine.collect()
  expect machine.statistics().retained_words == 100
}

fn reason_for_stopping(main: [Op]) -> Reason? {
  _ = evaluate(main) catch Fault(fault) { return fault.reason }
  none
}

test reason_for_stopping {
  [:get(0), :add]                                       => :stack_underflow
  [:push(1), :pack(2)]                                  => :stack_underflow
  [:push(1), :push(0), :divide]                         => :division_by_zero
  [:push(1), :push(0), :remainder]                      => :division_by_zero
  [:push(0), :get_global_at(0)]                         => :no_such_global
  [:push(-1), :push(0), :set_global_at(0)]              => :no_such_global
  [:push(-1), :allocate]                                => :negative_size
  [:push(2_147_483_647), :allocate]                     => :out_of_memory
  [:push(0), :load(0)]                                  => :not_an_address
  [:push(3), :allocate, :load(2)]                       => none
  [:push(3), :allocate, :push(3), :allocate, :load(-1)] => :outside_block
  [:push(3), :allocate, :push(3), :push(0), :store_at]  => :outside_block
}

test "a procedure can't take its caller's words, or return too few" {
  var builder = Builder()
  procedure = builder.procedure(arguments: 1, results: 1, each<List<Op>>([:drop], []))
  var machine = Machine(builder.finish([:push(1), :push(2), :call(procedure)]))
  expect machine.run() fails fault_at(:stack_underflow, 0)
}

test "a fault keeps what was drawn, and stops the machine for good" {
  var machine = Machine(Builder().finish([:push(3), :push(4), :line_to, :drop]))
  fault = fault_at(:stack_underflow, 3)
  for _ in 0..2 { expect machine.run() fails fault }
  expect ends_of_lines(machine.drawing) == [Point { x: 3, y: 4 }]
  expect "{fault}".starts_with("instruction 3 of procedure 0 took more from the stack")
}

fn fault_text(main: [Op]) -> Text? {
  var machine = Machine(program_of(main))
  fault_of(() => machine.run()).map(fault => "{fault}")
}

test fault_text {
  [:push(1), :push(0), :divide]   => "instruction 2 of procedure 0 divided by zero"
  [:push(3), :allocate, :load(3)] => "instruction 2 of procedure 0 reached outside its block"
}

test "a program can be run a little at a time, even if it never ends" {
  var machine = Machine(Builder().finish([:push(1), :push(2)]))
  expect not machine.run_for(1) and machine.stack == [1]
  expect machine.run_for(2) and machine.run_for(9) and machine.stack == [1, 2]

  var endless = Machine(Builder().finish([:jump(-1)]))
  expect not endless.run_for(1000)
}
