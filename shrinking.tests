// Shrinks machines' heaps, before, during and after their runs.

import random
import ./collector/layout { page_words }
import ./instructions { Code, Op, sequence }
import ./machine/graph_programs { expect_full, graph_program }
import ./machine/heaps { SmallHeap, growing_heap }
import ./machine/interpreter { eager_machine, plausible_blocks }
import ./machine/nested_programs { nested_program }
import ./machine/random_programs { random_program }
import ./machine/reference
import ./plotter { Fault, Machine, Options, Point, Word }
import ./retention
import ./test/helpers {
  chain, drop_chain, ends_of_lines, fault_at, new_point, program_of, repeated,
}

const from_1_to_1000 = Options { heap_pages: 1, max_heap_pages: 1000 }

const keep_point: Code = [:push(3), :push(4), :pack(2), :set(2)]
const line_to_kept_point: Code = [:get(2), :load(0), :get(2), :load(1), :line_to]

fn paused(main: [Op], steps: Size) -> Machine {
  var machine = Machine(program_of(main), from_1_to_1000)
  expect not machine.run_for(steps)
  machine
}

test "shrinking collects once, and never grows a heap" {
  var machine = Machine(program_of(chain(1025) + drop_chain), from_1_to_1000)
  machine.run()
  expect machine.statistics().heap_pages == 32 and machine.statistics().collections == 6
  expect machine.shrink_heap(32) == 32
  expect machine.shrink_heap(5) == 5
  expect machine.shrink_heap(100) == 5

  statistics = machine.statistics()
  expect statistics.heap_pages == 5 and statistics.collections == 9
  expect statistics.retained_words == 0 and statistics.peak_retained_words == 2048
  expect machine.run_for(0)
}

test "shrinking only collects if the heap has no more pages than were asked for" {
  var collected = paused(chain(1025) + drop_chain + chain(100), 13_500), shrunk = copy collected
  collected.collect()
  expect shrunk.shrink_heap(each(32, 33, 1001, 16_776_704, Int.max_value())) == 32
  expect shrunk.statistics() == collected.statistics()
  collected.run()
  shrunk.run()
  expect shrunk.statistics() == collected.statistics() and shrunk.stack == collected.stack
}

test "shrinking keeps a point on a page that's left" {
  var machine = paused(sequence([keep_point, chain(1025), drop_chain, line_to_kept_point]), 13_337)
  expect machine.shrink_heap(1) == 1 and machine.statistics().retained_words == 2
  machine.run()
  expect ends_of_lines(machine.drawing) == [Point { x: 3, y: 4 }]
}

test "shrinking keeps a point on a later page, and stops there" {
  var machine = paused(sequence([chain(1025), keep_point, drop_chain, line_to_kept_point]), 13_337)
  expect machine.shrink_heap(each(1, 16, 17)) == 17 and machine.statistics().retained_words == 2
  machine.run()
  expect ends_of_lines(machine.drawing) == [Point { x: 3, y: 4 }]
}

test "shrinking stops at garbage that a number keeps" {
  last_link: Word = 65_536 + 2 * 1024
  main = chain(1025) + drop_chain + [:push(last_link), :set_global(0)]
  var machine = Machine(program_of(main, globals: [0]), from_1_to_1000)
  machine.run()
  expect machine.shrink_heap(1) == 17 and machine.statistics().retained_words == 2050
}

test "a shrunk heap doubles from its new size, in one go or in steps" {
  var machine = paused(chain(1025) + drop_chain + chain(1025), 13_333)
  expect machine.shrink_heap(3) == 3
  var stepped = copy machine
  steps = each(1, 1000)
  machine.run()
  while not stepped.run_for(steps) {}
  expect machine.statistics().heap_pages == 24 and stepped.statistics() == machine.statistics()
}

test "with no max_heap_pages, a shrunk heap grows back to heap_pages and no further" {
  (links, pages) = each<(Word, Size)>((1025, 32), (32_768, 512), (32_769, 512))
  var machine = Machine(program_of(chain(links)))
  expect machine.shrink_heap(1) == 1
  if links <= 32_768 {
    machine.run()
  } else {
    expect machine.run() fails Fault { reason: :out_of_memory, .. }
  }

  expect machine.statistics().heap_pages == pages
}

test "blacklisted pages that are cut off don't count, until the heap grows over them again" {
  program = program_of([:push(100), :allocate, :drop], globals: [65_536, 65_664, 65_792])
  var machine = Machine(program, Options { heap_pages: 8, max_heap_pages: 100 })
  expect machine.shrink_heap(2) == 2 and machine.statistics().blacklisted_pages == 2
  machine.run()
  statistics = machine.statistics()
  expect statistics.heap_pages == 8 and statistics.blacklisted_pages == 3
  expect statistics.blacklist_overrides == 0
}

test "a shrunk heap's allowance goes by its new size" {
  var machine = Machine(program_of(repeated(6400, new_point + [:drop])))
  expect machine.shrink_heap(8) == 8
  machine.run()
  expect machine.statistics().heap_pages == 8 and machine.statistics().collections == 100
}

test "shrinking a machine that has faulted keeps its fault and its drawing" {
  program = program_of([:push(3), :push(4), :line_to, :push(1), :push(0), :divide])
  fault = fault_at(:division_by_zero, 5)
  var machine = Machine(program)
  expect machine.run() fails fault
  expect machine.shrink_heap(1) == 1
  expect ends_of_lines(machine.drawing) == [Point { x: 3, y: 4 }]
  expect machine.run() fails fault
}

// Runs a program to its end or a fault, and shrinks its heap at random steps. Returns how many
// pages that took off.
fn run_with_shrinking(edit machine: Machine, seed: u32) -> Int fails Fault {
  var rng = random.new(seed), pages_cut = 0
  loop {
    (before, pages) = (machine.statistics().heap_pages, 1 + rng.below(8))
    blocks = plausible_blocks(machine)
    needed = blocks.map(block => (block.start + block.size).ceil_div(page_words)).max() else 0
    expect machine.shrink_heap(pages) == min(before, max(pages, needed))
    expect plausible_blocks(machine) == blocks
    pages_cut += before - machine.statistics().heap_pages
    if machine.run_for(rng.below(if rng.chance(0.5) { 20 } else { 600 })) { return pages_cut }
  }
}

test "a graph program draws the same however its heap is shrunk, if its limit has room" (
  seed: u32,
  limit: SmallHeap,
) {
  program = graph_program(seed)
  expected = reference.run(program) else panic("it has no endless loop")
  var machine = eager_machine(program, growing_heap(seed, limit))
  _ = run_with_shrinking(edit machine, seed) catch fault {
    expect_full(machine, program, limit, fault)
    expect expected.drawing.lines.starts_with(machine.drawing.lines)
    return
  }

  expect machine.drawing == expected.drawing
}

test "any program that the report passes draws the same however its heap is shrunk" (seed: u32) {
  for program in [random_program(seed), nested_program(seed)] {
    _ = retention.measure(program) catch _ { continue }
    var machine = eager_machine(program, growing_heap(seed, limit: 100_000))
    _ = run_with_shrinking(edit machine, seed)
    expect machine.drawing == reference.run(program)?.drawing
  }
}

// The tests above would pass if those heaps never had a page to spare.
test "a graph program's heap does shrink and grow again" {
  seed = u32(each(0..10))
  var machine = eager_machine(graph_program(seed), Options { heap_pages: 1, max_heap_pages: 64 })
  expect run_with_shrinking(edit machine, seed) > 64
}
