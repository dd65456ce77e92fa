import sim
import tasks
import ./instructions { Code, Local, Op, count_up, sequence }
import ./retention
import ./test/helpers { coordinates, drawing_of, ends_of_lines, fault_at, program_of }

test "the README's zigzag makes 10,000 points in a heap of 512 words" {
  (i, point) = (Local(0), Local(1))
  corner = sequence([
    [:get(i), :get(i), :push(2), :remainder, :pack(2), :set(point)],
    [:get(point), :load(0), :get(point), :load(1), :line_to],
  ])

  zigzag = Builder().finish(count_up(i, [:push(10_000)], corner))
  var machine = Machine(zigzag, Options { heap_pages: 4 })
  machine.run()
  expect ends_of_lines(machine.drawing)
    == List.filled_by(10_000, n => Point { x: Word(n), y: Word(n % 2) })
  expect machine.statistics().allocated_words == 20_000
  expect machine.statistics().peak_retained_words == 2
}

// The fan keeps a path of two points. On each pass it moves to the start, replaces the end with a
// new point, reads that back and draws to it.
const pass: Local = 0
const path: Local = 1
const end_index: Local = 2

const new_path: Code =
  sequence([[:push(0), :push(0), :pack(2), :push(0), :push(0), :pack(2)], [:pack(2), :set(path)]])

const replace_end: Code = [:get(path), :get(end_index), :get(pass), :get(pass), :pack(2), :store_at]

fn fan_loop(end: Word, replacing: [Op], with_end: [Op] = []) -> Code {
  stroke = sequence([
    [:get(path), :load(1 - end)] + coordinates + [:move_to],
    copy replacing,
    [:get(path), :load(end)] + with_end + coordinates + [:line_to],
  ])

  count_up(pass, [:push(1000)], stroke)
}

fn fan(end: Word = 1, with_end: [Op] = []) -> Program {
  Builder().finish(new_path + [:push(end), :set(end_index)] + fan_loop(end, replace_end, with_end))
}

fn expect_fan(drawing: Drawing) {
  right = List.filled_by(1000, i => Line {
    from: Point { x: 0, y: 0 },
    to: Point { x: Word(i), y: Word(i) },
    pen: 0,
  })

  expect drawing.lines.size == 1000
  wrong_lines = right.count(line => drawing.lines[line.to.x] != line)
  expect wrong_lines == 0
}

test "the fan goes to each point that it has just stored" { expect_fan(drawing_of(fan())) }

test "the fan is the same in a heap of 4 pages" {
  expect_fan(drawing_of(fan(), Options { heap_pages: 4 }))
}

test "the fan is the same when it's run a few steps at a time" {
  var machine = Machine(fan())
  steps = each(1000, 1)
  while not machine.run_for(steps) {}
  expect_fan(machine.drawing)
}

test "the fan is the same with its ends changed over" { expect_fan(drawing_of(fan(end: 0))) }

test "the fan is the same when a procedure replaces its end, through a global" {
  var builder = Builder()
  _ = builder.globals([0, 1])
  body: Code = [:get_global(0), :get(0), :get(1), :get(1), :pack(2), :store_at]
  replace_at = builder.procedure(arguments: 2, results: 0, body)
  strokes = fan_loop(end: 1, [:get_global(1), :get(pass), :call(replace_at)])
  expect_fan(drawing_of(builder.finish(new_path + [:get(path), :set_global(0)] + strokes)))
}

test "a fan that keeps the end that it read can reach only its path and two points" {
  program = fan(with_end: [:duplicate, :set(3)])
  report = retention.measure(program)
  expect report.reachable_words == 6
  expect report.with_blacklisting?.garbage_words == 0
  expect report.without_blacklisting?.garbage_words == 0
  expect_fan(drawing_of(program))
}

// Returns the fault that stops a program, and how many lines it drew. With `steps`, it's run that
// many at a time.
fn stop_of(program: Program, options: Options, steps: Size?) -> (Fault, Size)? {
  var machine = Machine(program, options)
  {
    if steps is some(count) {
      while not machine.run_for(count) {}
    } else {
      machine.run()
    }
  } catch fault {
    expect machine.run() fails fault
    expect machine.stack.size <= options.stack_words
    return (fault, machine.drawing.lines.size)
  }

  none
}

fn runaway() -> Program {
  var builder = Builder()
  body: Code = [:get(0), :get(0), :line_to, :get(0), :push(1), :add, :call(0)]
  draw = builder.procedure(arguments: 1, results: 0, body)
  builder.finish([:push(1), :call(draw)])
}

test "a recursion without a base case stops with a fault, and keeps its drawing" {
  set_time_limit(120s)
  expect stop_of(runaway(), Options {}, each<Size?>(none, 1, 1000))
    == (fault_at(:stack_overflow, 1), 1_864_134)
}

test "it stops at the very instruction that would pass the limit" {
  steps = each<Size?>(none, 1, 1000)
  expect stop_of(runaway(), Options { stack_words: 100 }, steps)
    == (fault_at(:stack_overflow, 1), 10)
  expect stop_of(runaway(), Options { stack_words: 101 }, steps)
    == (fault_at(:stack_overflow, 6), 11)
}

test "the report on it fails with the same fault" {
  set_time_limit(120s)
  expect retention.measure(runaway()) fails fault_at(:stack_overflow, 1)
  expect retention.measure(runaway(), stack_words: 100) fails fault_at(:stack_overflow, 1)
  expect retention.measure(runaway(), stack_words: 101) fails fault_at(:stack_overflow, 6)
}

test "a loop may fill the stack, and no more" {
  var machine = Machine(Builder().finish([:push(7), :jump(-2)]), Options { stack_words: 1000 })
  expect not machine.run_for(2000)
  expect machine.run_for(1) fails fault_at(:stack_overflow, 0)
  expect machine.stack.size == 1000
}

test "the main procedure's locals count, and nothing runs if they don't fit" {
  program = Builder().finish([:push(3), :set(4)])
  expect stop_of(program, Options { stack_words: 6 }, none) is none
  expect stop_of(program, Options { stack_words: each(5, 4, 0) }, none)
    == (fault_at(:stack_overflow, 0), 0)

  var machine = Machine(Builder().finish([:leave, :set(4)]), Options { stack_words: 4 })
  expect machine.run_for(0) fails fault_at(:stack_overflow, 0)
  expect stop_of(Builder().finish([]), Options { stack_words: 0 }, none) is none
}

test "an instruction that has another fault too gives that one" {
  var builder = Builder()
  callee = builder.procedure(arguments: 1, results: 0, [])
  program = builder.finish([each<Op>(:duplicate, :call(callee))])
  var machine = Machine(program, Options { stack_words: 0 })
  expect machine.run() fails Fault { reason: :stack_underflow, .. }
}

// Draws to 100,000 new points, whose x coordinates run through the default heap's addresses.
fn wide_drawing() -> Program {
  (i, point) = (Local(0), Local(1))
  Builder().finish(count_up(i, [:push(100_000)], sequence([
    [:push(65_534), :get(i), :push(2), :multiply, :add, :push(0), :pack(2), :set(point)],
    [:get(point)] + coordinates + [:line_to],
  ])))
}

test "large coordinates fill a heap that starts among them" {
  expect stop_of(wide_drawing(), Options { heap_pages: 4 }, none) is some((fault, 256))
    and fault.reason == :out_of_memory
}

test "they keep nothing in a heap that starts above them" {
  lines = drawing_of(wide_drawing(), Options { heap_pages: 4, heap_start: 1 << 30 }).lines
  expect lines.size == 100_000 and lines[99_999].to == Point { x: 265_532, y: 0 }

  report = retention.measure(wide_drawing(), heap_pages: 4, heap_start: 1 << 30)
  expect report.reachable_words == 2
  for trial in [report.with_blacklisting, report.without_blacklisting] {
    expect trial?.garbage_words == 0 and trial?.statistics.heap_pages == 4
  }
}

const highest_page = Options { heap_pages: 1, heap_start: 2_147_483_519 }

fn report_on_highest_page(main: [Op]) -> retention.Report {
  retention.measure(program_of(main), heap_pages: 1, heap_start: highest_page.heap_start)
}

test "the address just past the highest heap is still a word" {
  main = sequence([
    [:push(128), :allocate, :duplicate, :push(128), :add, :swap, :subtract],
    [:push(0), :line_to],
  ])

  expect ends_of_lines(drawing_of(program_of(main), highest_page)) == [Point { x: 128, y: 0 }]
  expect report_on_highest_page(main) succeeds
}

test "what counts as a misuse doesn't move with the heap" {
  compare = each<Op>(:less, :equal)
  expect report_on_highest_page([:push(1), :allocate, :push(65_535), compare]) succeeds
  expect report_on_highest_page([:push(1), :allocate, :push(65_536), compare]) fails fault_at(
    :misused_address,
    3,
  )

  load: Code = [:push(65_536), :load(0)]
  expect stop_of(Builder().finish(load), highest_page, none) == (fault_at(:not_an_address, 1), 0)
  expect report_on_highest_page(load) fails fault_at(:misused_address, 1)
  expect report_on_highest_page([:push(65_536), :push(7), :store(0)]) fails fault_at(
    :misused_address,
    2,
  )
}

fn panics(action: fn()) -> Bool {
  tasks.isolated(() => action()) catch tasks.StopReport(_) { return true }
  false
}

// Says whether a machine's options refuse these settings. The report has to do the same.
fn is_refused(heap_start: Int, heap_pages: Int, max_heap_pages: PageCount? = none) -> Bool {
  by_options = panics(() => { _ = Options { heap_start, heap_pages, max_heap_pages } })
  by_report = panics(() => {
    _ = retention.measure(
      program_of([]),
      heap_pages,
      heap_start: heap_start,
      max_heap_pages: max_heap_pages,
    ) catch _ {
      return
    }
  })

  expect by_report == by_options
  by_options
}

test "settings are refused if an address would be too low or too high" {
  sim.allow_panics(8)
  expect is_refused(65_536, 0) and not is_refused(65_536, 1)
  expect is_refused(65_535, 1)
  expect is_refused(2_147_483_520, 1) and not is_refused(2_147_483_519, 1)
  expect is_refused(2_147_483_392, 2) and not is_refused(2_147_483_391, 2)
}

test "so is a limit that's under the first size, or would pass the highest address" {
  sim.allow_panics(6)
  expect is_refused(65_536, 2, 1) and not is_refused(65_536, 2, 2)
  expect is_refused(2_147_483_392, 1, 2) and not is_refused(2_147_483_391, 1, 2)
  expect is_refused(65_664, 1, 16_776_703) and not is_refused(65_663, 1, 16_776_703)
}

fn is_shrinking_refused(pages: Int) -> Bool {
  panics(() => {
    var machine = Machine(program_of([]))
    _ = machine.shrink_heap(pages)
  })
}

test "so is shrinking a heap to no pages" {
  sim.allow_panics(2)
  expect is_shrinking_refused(0) and is_shrinking_refused(-1) and not is_shrinking_refused(1)
}

test "the README's settings suit a drawing of unknown size with large coordinates" {
  var machine = Machine(wide_drawing(), Options { heap_start: 1 << 30, max_heap_pages: 1_000_000 })
  machine.run()
  expect machine.statistics().heap_pages == 512 and machine.statistics().peak_retained_words == 2
}

// Keeps a table of 256 words and an address this far into it, and then extends a trail, of which it
// holds only the latest link.
fn trail_after_table(distance: Word) -> Program {
  program_of(sequence([
    [:push(256), :allocate, :duplicate, :set(1), :push(distance), :add, :set(2)],
    [:push(2), :allocate, :set(3)],
    count_up(0, [:push(100_000)], [:get(3), :push(2), :allocate, :duplicate, :set(3), :store(1)]),
  ]))
}

test "the address just past a block's end keeps the next block, and all that it leads to" {
  var machine = Machine(trail_after_table(256), Options { heap_start: 1 << 30 })
  expect machine.run() fails Fault { reason: :out_of_memory, .. }
  expect machine.statistics().allocations == 32_641
}

test "the address of its last word doesn't, as the README advises" {
  var machine = Machine(trail_after_table(255), Options { heap_start: 1 << 30 })
  machine.run()
  machine.collect()
  expect machine.statistics().retained_words == 258
}
