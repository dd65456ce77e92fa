// A program reads from a block what it last stored there.

import random
import ./collector/cell { Tagged }
import ./instructions { Code, Local, Op, count_up, sequence }
import ./machine/interpreter { expect_same_run, plain_and_fast }
import ./machine/nested_programs { nested_program }
import ./machine/reference
import ./plotter { Builder, Drawing, Line, Machine, Options, Point, Program, Word }
import ./retention
import ./test/helpers { coordinates, drawing_of }

// The fan keeps a path of two points. On each pass it moves to the start, replaces the end with a
// new point, reads that back and draws to it.
const pass: Local = 0
const path: Local = 1
const end_index: Local = 2

const new_path: Code =
  sequence([[:push(0), :push(0), :pack(2), :push(0), :push(0), :pack(2)], [:pack(2), :set(path)]])

const replace_end: Code = [:get(path), :get(end_index), :get(pass), :get(pass), :pack(2), :store_at]

fn fan_loop(end: Word, replacing: [Op], with_end: [Op] = []) -> Code {
  stroke = sequence([
    [:get(path), :load(1 - end)] + coordinates + [:move_to],
    copy replacing,
    [:get(path), :load(end)] + with_end + coordinates + [:line_to],
  ])

  count_up(pass, [:push(1000)], stroke)
}

fn fan(end: Word = 1, with_end: [Op] = []) -> Program {
  Builder().finish(new_path + [:push(end), :set(end_index)] + fan_loop(end, replace_end, with_end))
}

fn expect_fan(drawing: Drawing) {
  right = List.filled_by(1000, i => Line {
    from: Point { x: 0, y: 0 },
    to: Point { x: Word(i), y: Word(i) },
    pen: 0,
  })

  expect drawing.lines.size == 1000
  wrong_lines = right.count(line => drawing.lines[line.to.x] != line)
  expect wrong_lines == 0
}

test "the fan goes to each point that it has just stored" { expect_fan(drawing_of(fan())) }

test "the fan is the same in a heap of 4 pages" {
  expect_fan(drawing_of(fan(), Options { heap_pages: 4 }))
}

test "the fan is the same when it's run a few steps at a time" {
  var machine = Machine(fan())
  steps = each(1000, 1)
  while not machine.run_for(steps) {}
  expect_fan(machine.drawing)
}

test "the fan is the same with its ends changed over" { expect_fan(drawing_of(fan(end: 0))) }

test "the fan is the same when a procedure replaces its end, through a global" {
  var builder = Builder()
  _ = builder.globals([0, 1])
  body: Code = [:get_global(0), :get(0), :get(1), :get(1), :pack(2), :store_at]
  replace_at = builder.procedure(arguments: 2, results: 0, body)
  strokes = fan_loop(end: 1, [:get_global(1), :get(pass), :call(replace_at)])
  expect_fan(drawing_of(builder.finish(new_path + [:get(path), :set_global(0)] + strokes)))
}

test "a fan that keeps the end that it read can reach only its path and two points" {
  program = fan(with_end: [:duplicate, :set(3)])
  report = retention.measure(program)
  expect report.reachable_words == 6
  expect report.with_blacklisting?.garbage_words == 0
  expect report.without_blacklisting?.garbage_words == 0
  expect_fan(drawing_of(program))
}

// The reference machine makes each load and store in turn, and never collects.
fn expect_reads_what_it_stored(program: Program, steps: Size) {
  expected = reference.run(program) else panic("it has no endless loop")
  expect expected.fault is none and not expected.drawing.lines.is_empty()

  options = Options { heap_pages: 8 }
  var (_, in_one_go) = plain_and_fast<Word>(program, options)
  var in_steps = copy in_one_go
  in_one_go.run()
  while not in_steps.run_for(steps) {}
  expect in_one_go.drawing.lines == expected.drawing.lines
  expect in_steps.drawing.lines == expected.drawing.lines

  // This also sees a wrong word that was kept and never drawn, as the report would.
  expect_same_run<Tagged>(program, options)
}

test "a program reads what it last stored, whatever that is and however it gets there" (seed: u32) {
  var rng = random.new(seed)
  for _ in 0..4 {
    expect_reads_what_it_stored(nested_program(rng.below(1 << 32)), steps: 1 + rng.below(800))
  }
}
