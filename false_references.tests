// Words that keep garbage alive by accident, and the cures that README.md gives for them.

import ./instructions { Local, count_up, sequence }
import ./plotter { Builder, Fault, Machine, Options, Point, Program, Word }
import ./retention
import ./test/helpers { coordinates, drawing_of, fault_of, program_of }

// Draws to 100,000 new points, whose x coordinates run through the default heap's addresses.
fn wide_drawing() -> Program {
  (i, point) = (Local(0), Local(1))
  Builder().finish(count_up(i, [:push(100_000)], sequence([
    [:push(65_534), :get(i), :push(2), :multiply, :add, :push(0), :pack(2), :set(point)],
    [:get(point)] + coordinates + [:line_to],
  ])))
}

test "large coordinates fill a heap that starts among them" {
  var machine = Machine(wide_drawing(), Options { heap_pages: 4 })
  fault = fault_of(() => machine.run())
  expect fault?.reason == :out_of_memory and fault_of(() => machine.run()) == fault
  expect machine.drawing.lines.size == 256
}

test "large coordinates keep nothing in a heap that starts above them" {
  lines = drawing_of(wide_drawing(), Options { heap_pages: 4, heap_start: 1 << 30 }).lines
  expect lines.size == 100_000 and lines[99_999].to == Point { x: 265_532, y: 0 }

  report = retention.measure(wide_drawing(), heap_pages: 4, heap_start: 1 << 30)
  expect report.reachable_words == 2
  for trial in [report.with_blacklisting, report.without_blacklisting] {
    expect trial?.garbage_words == 0 and trial?.statistics.heap_pages == 4
  }
}

test "the README's settings suit a drawing of unknown size with large coordinates" {
  var machine = Machine(wide_drawing(), Options { heap_start: 1 << 30, max_heap_pages: 1_000_000 })
  machine.run()
  expect machine.statistics().heap_pages == 512 and machine.statistics().peak_retained_words == 2
}

// Keeps a table of 256 words and an address this far into it, and then extends a trail, of which it
// holds only the latest link.
fn trail_after_table(distance: Word) -> Program {
  program_of(sequence([
    [:push(256), :allocate, :duplicate, :set(1), :push(distance), :add, :set(2)],
    [:push(2), :allocate, :set(3)],
    count_up(0, [:push(100_000)], [:get(3), :push(2), :allocate, :duplicate, :set(3), :store(1)]),
  ]))
}

test "the address just past a block's end keeps the next block, and all that it leads to" {
  var machine = Machine(trail_after_table(256), Options { heap_start: 1 << 30 })
  expect machine.run() fails Fault { reason: :out_of_memory, .. }
  expect machine.statistics().allocations == 32_641
}

test "the address of a block's last word keeps no other block, as the README advises" {
  var machine = Machine(trail_after_table(255), Options { heap_start: 1 << 30 })
  machine.run()
  machine.collect()
  expect machine.statistics().retained_words == 258
}
