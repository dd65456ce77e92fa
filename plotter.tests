import ./instructions { Code, Local, Op, count_up, sequence }
import ./retention

test "the README's zigzag makes 10,000 points in a heap of 512 words" {
  (i, point) = (Local(0), Local(1))
  corner = sequence([
    [:get(i), :get(i), :push(2), :remainder, :pack(2), :set(point)],
    [:get(point), :load(0), :get(point), :load(1), :line_to],
  ])

  zigzag = Builder().finish(count_up(i, [:push(10_000)], corner))
  var machine = Machine(zigzag, Options { heap_pages: 4 })
  machine.run()
  expect machine.drawing.lines.map(line => line.to)
    == List.filled_by(10_000, n => Point { x: Word(n), y: Word(n % 2) })
  expect machine.statistics().allocated_words == 20_000
  expect machine.statistics().peak_retained_words == 2
}

// The fan keeps a path of two points. On each pass it moves to the start, replaces the end with a
// new point, reads that back and draws to it.
const pass: Local = 0
const path: Local = 1
const end_index: Local = 2

const new_path: Code =
  sequence([[:push(0), :push(0), :pack(2), :push(0), :push(0), :pack(2)], [:pack(2), :set(path)]])

const replace_end: Code = [:get(path), :get(end_index), :get(pass), :get(pass), :pack(2), :store_at]
const coordinates: Code = [:duplicate, :load(0), :swap, :load(1)]

fn fan_loop(end: Word, replacing: [Op], with_end: [Op] = []) -> Code {
  stroke = sequence([
    [:get(path), :load(1 - end)] + coordinates + [:move_to],
    copy replacing,
    [:get(path), :load(end)] + with_end + coordinates + [:line_to],
  ])

  count_up(pass, [:push(1000)], stroke)
}

fn fan(end: Word = 1, with_end: [Op] = []) -> Program {
  Builder().finish(new_path + [:push(end), :set(end_index)] + fan_loop(end, replace_end, with_end))
}

fn expect_fan(drawing: Drawing) {
  right = List.filled_by(1000, i => Line {
    from: Point { x: 0, y: 0 },
    to: Point { x: Word(i), y: Word(i) },
    pen: 0,
  })

  expect drawing.lines.size == 1000
  wrong_lines = right.count(line => drawing.lines[line.to.x] != line)
  expect wrong_lines == 0
}

fn drawing_of(program: Program, options: Options = Options {}) -> Drawing {
  var machine = Machine(program, options)
  machine.run()
  machine.drawing
}

test "the fan goes to each point that it has just stored" { expect_fan(drawing_of(fan())) }

test "the fan is the same in a heap of 4 pages" {
  expect_fan(drawing_of(fan(), Options { heap_pages: 4 }))
}

test "the fan is the same when it's run a few steps at a time" {
  var machine = Machine(fan())
  steps = each(1000, 1)
  while not machine.run_for(steps) {}
  expect_fan(machine.drawing)
}

test "the fan is the same with its ends changed over" { expect_fan(drawing_of(fan(end: 0))) }

test "the fan is the same when a procedure replaces its end, through a global" {
  var builder = Builder()
  _ = builder.globals([0, 1])
  body: Code = [:get_global(0), :get(0), :get(1), :get(1), :pack(2), :store_at]
  replace_at = builder.procedure(arguments: 2, results: 0, body)
  strokes = fan_loop(end: 1, [:get_global(1), :get(pass), :call(replace_at)])
  expect_fan(drawing_of(builder.finish(new_path + [:get(path), :set_global(0)] + strokes)))
}

test "a fan that keeps the end that it read can reach only its path and two points" {
  program = fan(with_end: [:duplicate, :set(3)])
  report = retention.measure(program)
  expect report.reachable_words == 6
  expect report.with_blacklisting?.garbage_words == 0
  expect report.without_blacklisting?.garbage_words == 0
  expect_fan(drawing_of(program))
}
