// Holds the engine to the stack machine, in all that a caller can see and down to each word of the
// heap. rewrites.tests and tangled_programs.tests do the same for other kinds of code.

import random
import ../collector/cell { Tagged }
import ../instructions { Code, Op, count_up, sequence, when }
import ../samples
import ../translator/code { Kind }
import ./heaps { SmallHeap, growing_heap }
import ./program { Builder }
import ./random_programs { random_program }

test "the engine ends a random program as the stack machine does" (seed: u32, pages: SmallHeap) {
  for variant in 0..4 {
    program = random_program(Int(seed) * 4 + variant)
    options = Options { heap_pages: pages + 8 * variant, is_blacklisting: variant != 1 }
    expect_same_run<Word>(program, options)
    expect_same_run<Tagged>(program, options, may_doubt_before_fault: true)
  }
}

test "the engine pauses on the very step that the stack machine does" (seed: u32) {
  var rng = random.new(seed)
  pauses = List.filled_by(rng.below(40), _ => Pause { steps: rng.below(800) })
  expect_same_run<Word>(random_program(seed), Options { heap_pages: 32 }, pauses)
}

test "the engine goes on from a pause and a collection as the stack machine does" (
  seed: u32,
  pages: SmallHeap,
) {
  var rng = random.new(seed)
  pauses = List.filled_by(rng.below(20), _ => Pause { steps: rng.below(800), errand: :collect })
  expect_same_run<Word>(random_program(seed), Options { heap_pages: pages + 8 }, pauses)
}

test "the engine keeps to the stack machine in a heap that starts anywhere and grows" (
  seed: u32,
  limit: SmallHeap,
) {
  (program, options) = (random_program(seed), growing_heap(seed, limit))
  expect_same_run<Word>(program, options)
  expect_same_run<Tagged>(program, options, may_doubt_before_fault: true)

  var (plain, in_steps) = plain_and_fast<Word>(program, options)
  plain.run() catch _ {}
  while not (in_steps.run_for(1 + seed % 800) catch _ { true }) {}
  expect_same(plain, in_steps)
}

test "the engine keeps to the stack machine in a heap that's shrunk at each pause" (
  seed: u32,
  limit: SmallHeap,
) {
  var rng = random.new(seed)
  pauses = List.filled_by(rng.below(20), _ => Pause {
    steps: rng.below(800),
    errand: :shrink(1 + rng.below(limit)),
  })

  expect_same_run<Word>(random_program(seed), growing_heap(seed, limit + 8), pauses)
}

// The tests above would pass if every program faulted at once.
test "most random programs run to their end, through many collections" {
  var finished = 0
  for seed in 0..20 {
    var machine = Machine(random_program(seed), Options { heap_pages: 32 })
    machine.run() catch _ { continue }
    if machine.statistics().collections >= 3 { finished += 1 }
  }

  expect finished >= 10
}

test "random programs use every kind of instruction" {
  var kinds = Set<Kind>()
  for seed in 0..60 {
    var (_, fast) = plain_and_fast<Word>(random_program(seed), Options { heap_pages: 32 })
    _ = fast.run_for(1000) catch _ { continue }
    if fast.translation is some(translation) {
      for instruction in translation.code { kinds.add(instruction.kind) }
    }
  }

  expect Kind.all.filter(kind => not kinds.has(kind)) == []
}

test "the engine runs the samples as the stack machine does" {
  program = each(samples.dragon(9), samples.rosette(3, 300), samples.star_trails(100))
  expect_same_run<Word>(program, Options { heap_pages: each(4, 24) })
}

test "the engine recurses past its own room, with frames of any size" {
  var builder = Builder()
  descend = builder.declare(arguments: 1, results: 1)
  last_local = each<u16>(1, 8, 9, 10, 90, 95, 96, 300)
  recurse = sequence([
    [:get(last_local), :select_pen, :get(0), :get(0), :pack(2), :set(last_local)],
    [:get(0), :push(1), :subtract, :call(descend), :get(last_local), :load(1), :add],
  ])

  builder.define(descend, when([:get(0)], recurse, otherwise: [:push(0)]))
  main = count_up(0, [:push(2)], [:push(600), :call(descend), :get(0), :line_to])
  expect_same_run<Word>(builder.finish(main), Options { heap_pages: 16 })
}

test "the engine runs long code in several traces, and collects in the middle of them" {
  stroke =
    sequence(List.filled_by(200, n => [:get(0), :push(Word(n)), :pack(2), :load(1), :select_pen]))
  expect_same_run<Word>(Builder().finish(count_up(0, [:push(4)], stroke)), Options {
    heap_pages: 2,
  })
}

test "the engine takes over again after code that it can't run" {
  big_pack = List.filled(200, Op.push(3)) + [:pack(200), :load(199), :select_pen]
  growing = count_up(1, [:push(150)], [:get(1)]) + count_up(1, [:push(150)], [:select_pen])
  draw = count_up(1, [:push(5)], [:get(0), :get(1), :line_to])
  main = count_up(0, [:push(3)], each<Code>(big_pack, growing) + draw)
  expect_same_run<Word>(Builder().finish(main), Options { heap_pages: 8 })
}

test "a call is inlined into an inlined call, or stops there if its frame doesn't fit" {
  var builder = Builder()
  last_local = u16(each(80..100))
  double: Code = [:get(0), :get(0), :pack(2), :set(last_local), :get(0), :get(0), :add]
  inner = builder.procedure(arguments: 1, results: 1, double)
  outer = builder.procedure(arguments: 1, results: 1, [:get(0), :call(inner), :get(0), :add])
  main = count_up(0, [:push(200)], [:get(0), :get(0), :call(outer), :line_to])
  expect_same_run<Word>(builder.finish(main), Options { heap_pages: 2 })
}
