// A program draws the same on the real machine as on the reference machine, which never collects.

import random
import ../instructions { Code }
import ../retention
import ../test/helpers { fault_of }
import ./graph_programs { expect_full, graph_program }
import ./heaps { SmallHeap, growing_heap }
import ./interpreter { Machine, Options, eager_machine }
import ./loose_code { loose_builder, loose_step }
import ./nested_programs { nested_program }
import ./random_programs { random_program }
import ./reference

test "a program that rewires a graph draws the same in any heap that has room" (
  seed: u32,
  pages: SmallHeap,
  is_eager: Bool,
) {
  program = graph_program(seed)
  expected = reference.run(program) else panic("it has no endless loop")
  expect expected.fault is none

  for is_blacklisting in [true, false] {
    options = Options { heap_pages: pages, is_blacklisting }
    var machine = if is_eager { eager_machine(program, options) } else { Machine(program, options) }
    if fault_of(() => machine.run()) is some(fault) {
      expect_full(machine, program, pages, fault)
      expect expected.drawing.lines.starts_with(machine.drawing.lines)
    } else {
      expect machine.drawing.lines == expected.drawing.lines
      machine.collect()
      expect machine.statistics().retained_words >= expected.reachable_words
    }
  }
}

test "a graph program runs out of memory only when the heap is full, however small it is" {
  (program, pages) = (graph_program(u32(each(0..6))), each(1..=12))
  var machine = eager_machine(program, Options { heap_pages: pages })
  if fault_of(() => machine.run()) is some(fault) { expect_full(machine, program, pages, fault) }
}

// The tests above would pass if every heap were full, or none were ever collected.
test "graph programs do finish in a small heap, after many collections" {
  program = graph_program(u32(each(0..10)))
  var machine = Machine(program, Options { heap_pages: 64 })
  machine.run()
  expect machine.drawing.lines == reference.run(program)?.drawing.lines
  expect machine.drawing.lines.size >= 10 and machine.statistics().collections >= 5
}

test "a graph program draws the same in a heap that moves and grows, if its limit has room" (
  seed: u32,
  limit: SmallHeap,
) {
  (program, options) = (graph_program(seed), growing_heap(seed, limit))
  expected = reference.run(program) else panic("it has no endless loop")
  var machine = eager_machine(program, options)
  if fault_of(() => machine.run()) is some(fault) {
    expect_full(machine, program, limit, fault)
    expect expected.drawing.lines.starts_with(machine.drawing.lines)
  } else {
    expect machine.drawing.lines == expected.drawing.lines
  }

  statistics = machine.statistics()
  expect options.heap_pages <= statistics.heap_pages <= limit
  expect statistics.heap_pages == limit or statistics.blacklist_overrides == 0
}

test "any program that the report passes draws the same in a heap that starts anywhere and grows" (
  seed: u32,
) {
  for program in [random_program(seed), nested_program(seed), graph_program(seed)] {
    _ = retention.measure(program) catch _ { continue }
    var machine = eager_machine(program, growing_heap(seed, limit: 100_000))
    machine.run()
    expect machine.drawing == reference.run(program)?.drawing
  }
}

// Most random code soon faults, so a step that does is compared once and then left out.
test "any code that doesn't misuse addresses draws and faults the same" (seed: u32) {
  var rng = random.new(seed), code = Code()
  builder = loose_builder([:get(2), :get(1), :get(0)])
  for _ in 0..60 {
    step = loose_step(edit rng)
    for ending in [Code(), [:duplicate, :line_to]] {
      program = (copy builder).finish(code + step + ending)
      expected = reference.run(program) else panic("it has no loop")
      if expected.fault?.reason == :misused_address { break }

      var machine = Machine(program, Options { heap_pages: 8 })
      expect fault_of(() => machine.run()) == expected.fault
      expect machine.drawing.lines == expected.drawing.lines
    }

    longer = reference.run((copy builder).finish(code + step)) else panic("it has no loop")
    if longer.fault is none and not step.has(:leave) { code += step }
  }
}
