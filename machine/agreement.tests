// Runs random programs on both the real machine and the reference machine.

import random
import ../collector/blocks { Block }
import ../collector/heap { Statistics }
import ../collector/layout { PageCount, Word, first_address, page_words }
import ../instructions { Code, Local, Op, Procedure, count_up, sequence, when }
import ../retention { Report, Trial }
import ../samples
import ../test/helpers { fault_of }
import ./faults { Fault }
import ./heaps { SmallHeap, growing_heap }
import ./interpreter { Machine, Options, eager_machine, plausible_blocks }
import ./nested_programs { nested_program }
import ./program { Builder, Program }
import ./random_programs { random_program }
import ./reference { Stepper }

// A node is a block of at least four words: two links, a number that may look like an address, and
// a count of visits. Locals 0 to 3 and globals 0 to 3 each hold a node or 0.
fn graph_step(
  edit rng: random.Rng,
  keep_through_garbage: Procedure,
  moves_addresses: Bool,
  has_noise: Bool,
) -> Code {
  (a, b) = (Local(rng.below(4)), Local(rng.below(4)))
  link = i32(rng.below(2))
  match rng.below(10) {
    0..=2 => {
      size = Word(4 + rng.below([2, 2, 2, 8, 200][rng.below(5)]))
      noise = Word(rng.below(8192) + if has_noise { first_address } else { 0 })
      sequence([
        [:push(size), :allocate],
        [:duplicate, :get(b), :store(link)],
        [:duplicate, :push(noise), :store(2), :set(a)],
      ])
    }
    3 => [:get(a), :get(b), :push(Word(rng.below(100))), :push(0), :pack(4), :set(a)]
    4 => when([:get(b)], [:get(b), :load(link), :set(a)])
    5 => when([:get(a)], [:get(a), :push(link), :get(b), :store_at])
    6 => [:get(a), :get_global(b), :set(a), :set_global(b)]
    // While garbage is made, the node may be held by nothing but an address of its inside.
    7 if moves_addresses => {
      hold_inside: Code = [:get(a), :push(3), :add, :push(0), :set(a)]
      restore: Code = [:push(3), :subtract, :set(a)]
      when([:get(a)], hold_inside + [:call(keep_through_garbage)] + restore)
    }
    8 => [:get(a), :get(b), :equal, :select_pen, :push(0), :set(b)]
    else => {
      draw: Code = [:get(a), :load(2), :get(a), :load(3), :line_to]
      when([:get(a)], draw + [:get(a), :get(a), :load(3), :push(1), :add, :store(3)])
    }
  }
}

fn graph_program(seed: u32, moves_addresses: Bool = true, has_noise: Bool = true) -> Program {
  var rng = random.new(seed), builder = Builder(), steps = Code()
  _ = builder.globals([0; 4])
  garbage = sequence([
    [:push(150), :allocate, :push(-1), :store(3)],
    [:push(4), :allocate, :push(-1), :store(3)],
  ])

  keep_through_garbage = builder.procedure(arguments: 1, results: 1, garbage + [:get(0)])
  for _ in 0..80 {
    steps += graph_step(edit rng, keep_through_garbage, moves_addresses, has_noise)
  }

  builder.finish(count_up(4, [:push(8)], steps))
}

// Says whether a block would fit among these, on empty pages or on one with others of its size.
fn has_room(blocks: [Block], pages: PageCount, size: Size) -> Bool {
  var empty_run = 0
  for page in 0..pages {
    (start, end) = (page * page_words, (page + 1) * page_words)
    here = blocks.filter(block => block.start < end and start < block.start + block.size)
    empty_run = if here.is_empty() { empty_run + 1 } else { 0 }
    if empty_run * page_words >= size { return true }
    if here.any(block => block.size == size) and here.size < min(page_words / size, 64) {
      return true
    }
  }

  false
}

// A graph program can only fault by asking for a block that its live ones leave no room for.
fn expect_full(machine: Machine, program: Program, pages: PageCount, fault: Fault) {
  expect fault.reason == :out_of_memory
  at = program.procedures[fault.place.procedure].entry + fault.place.instruction
  size = match (program.code[at - 1], program.code[at]) {
    (:push(size), :allocate) => Size(size)
    (_, :pack(size)) => Size(size)
    else => panic("only those allocate")
  }

  expect not has_room(plausible_blocks(machine), pages, size)
}

test "a program that rewires a graph draws the same in any heap that has room" (
  seed: u32,
  pages: SmallHeap,
  is_eager: Bool,
) {
  program = graph_program(seed)
  expected = reference.run(program) else panic("it has no endless loop")
  expect expected.fault is none

  for is_blacklisting in [true, false] {
    options = Options { heap_pages: pages, is_blacklisting }
    var machine = if is_eager { eager_machine(program, options) } else { Machine(program, options) }
    if fault_of(() => machine.run()) is some(fault) {
      expect_full(machine, program, pages, fault)
      expect expected.drawing.lines.starts_with(machine.drawing.lines)
    } else {
      expect machine.drawing.lines == expected.drawing.lines
      machine.collect()
      expect machine.statistics().retained_words >= expected.reachable_words
    }
  }
}

test "those programs run out of memory only when the heap is full, however small it is" {
  (program, pages) = (graph_program(u32(each(0..6))), each(1..=12))
  var machine = eager_machine(program, Options { heap_pages: pages })
  if fault_of(() => machine.run()) is some(fault) { expect_full(machine, program, pages, fault) }
}

// The tests above would pass if every heap were full, or none were ever collected.
test "those programs do finish in a small heap, after many collections" {
  program = graph_program(u32(each(0..10)))
  var machine = Machine(program, Options { heap_pages: 64 })
  machine.run()
  expect machine.drawing.lines == reference.run(program)?.drawing.lines
  expect machine.drawing.lines.size >= 10 and machine.statistics().collections >= 5
}

test "a graph program draws the same in a heap that moves and grows, if its limit has room" (
  seed: u32,
  limit: SmallHeap,
) {
  (program, options) = (graph_program(seed), growing_heap(seed, limit))
  expected = reference.run(program) else panic("it has no endless loop")
  var machine = eager_machine(program, options)
  if fault_of(() => machine.run()) is some(fault) {
    expect_full(machine, program, limit, fault)
    expect expected.drawing.lines.starts_with(machine.drawing.lines)
  } else {
    expect machine.drawing.lines == expected.drawing.lines
  }

  statistics = machine.statistics()
  expect options.heap_pages <= statistics.heap_pages <= limit
  expect statistics.heap_pages == limit or statistics.blacklist_overrides == 0
}

test "any program that the report passes draws the same in a heap that starts anywhere and grows" (
  seed: u32,
) {
  for program in [random_program(seed), nested_program(seed), graph_program(seed)] {
    _ = retention.measure(program) catch _ { continue }
    var machine = eager_machine(program, growing_heap(seed, limit: 100_000))
    machine.run()
    expect machine.drawing == reference.run(program)?.drawing
  }
}

// Pauses a program at random steps, and usually collects there. If none of its numbers looks like
// an address, that has to keep just what the program can reach.
fn expect_same_through_pauses(program: Program, seed: u32, has_noise: Bool) {
  var rng = random.new(seed), exact = Stepper(program), has_ended = false
  var machine =
    eager_machine(program, Options { heap_pages: 256, is_blacklisting: rng.chance(0.5) })
  while not has_ended {
    // The engine only takes the longer stretches.
    steps = rng.below(if rng.chance(0.7) { 20 } else { 600 })
    has_ended = exact.run_for(steps)
    expect machine.run_for(steps) == has_ended
    if rng.chance(0.2) { continue }

    machine.collect()
    (expected, retained) = (exact.so_far(), machine.statistics().retained_words)
    expect machine.drawing == expected.drawing
    expect retained == plausible_blocks(machine).sum(block => block.size)
    expect if has_noise {
      retained >= expected.reachable_words
    } else {
      retained == expected.reachable_words
    }
  }

  expect machine.drawing == exact.so_far().drawing
}

test "a graph program can be paused and collected at any step" (seed: u32, has_noise: Bool) {
  expect_same_through_pauses(graph_program(seed, has_noise: has_noise), seed, has_noise)
}

test "so can one that stores and reads back points and paths" (seed: u32) {
  expect_same_through_pauses(nested_program(seed), seed, has_noise: false)
}

// Runs a program to its end or a fault, and shrinks its heap at random steps. Returns how many
// pages that took off.
fn run_with_shrinking(edit machine: Machine, seed: u32) -> Int fails Fault {
  var rng = random.new(seed), pages_cut = 0
  loop {
    (before, pages) = (machine.statistics().heap_pages, 1 + rng.below(8))
    blocks = plausible_blocks(machine)
    needed = blocks.map(block => (block.start + block.size).ceil_div(page_words)).max() else 0
    expect machine.shrink_heap(pages) == min(before, max(pages, needed))
    expect plausible_blocks(machine) == blocks
    pages_cut += before - machine.statistics().heap_pages
    if machine.run_for(rng.below(if rng.chance(0.5) { 20 } else { 600 })) { return pages_cut }
  }
}

test "a graph program draws the same however its heap is shrunk, if its limit has room" (
  seed: u32,
  limit: SmallHeap,
) {
  program = graph_program(seed)
  expected = reference.run(program) else panic("it has no endless loop")
  var machine = eager_machine(program, growing_heap(seed, limit))
  _ = run_with_shrinking(edit machine, seed) catch fault {
    expect_full(machine, program, limit, fault)
    expect expected.drawing.lines.starts_with(machine.drawing.lines)
    return
  }

  expect machine.drawing == expected.drawing
}

test "so does any program that the report passes" (seed: u32) {
  for program in [random_program(seed), nested_program(seed)] {
    _ = retention.measure(program) catch _ { continue }
    var machine = eager_machine(program, growing_heap(seed, limit: 100_000))
    _ = run_with_shrinking(edit machine, seed)
    expect machine.drawing == reference.run(program)?.drawing
  }
}

// The tests above would pass if those heaps never had a page to spare.
test "those heaps do shrink and grow again" {
  seed = u32(each(0..10))
  var machine = eager_machine(graph_program(seed), Options { heap_pages: 1, max_heap_pages: 64 })
  expect run_with_shrinking(edit machine, seed) > 64
}

test "the reference draws and reaches the same, whenever it forgets its garbage" (seed: u32) {
  var rng = random.new(seed)
  for program in [graph_program(seed), nested_program(seed)] {
    var keeping = Stepper(program), forgetting = Stepper(program), has_ended = false
    while not has_ended {
      steps = rng.below(200)
      has_ended = keeping.run_for(steps)
      expect forgetting.run_for(steps) == has_ended
      forgetting.forget_garbage()
      expect forgetting.so_far() == keeping.so_far()
    }
  }
}

const loose_ops: Code = sequence([
  [:drop, :duplicate, :swap, :get(0), :get(1), :set(0), :set(1), :call(0), :leave],
  [:get_global(0), :set_global(1), :get_global_at(1), :set_global_at(1)],
  [:add, :subtract, :multiply, :divide, :remainder, :equal, :less],
  [:bit_and, :bit_or, :bit_xor, :shift_left, :shift_right],
  [:pack(0), :pack(1), :pack(3), :load(0), :load(-1), :load(2), :store(0), :store(1)],
  [:load_at, :store_at, :move_to, :line_to, :select_pen],
])

const loose_numbers: List<Word> = [
  0, 0, 1, 1, 2, 3, -1, -7, 31, 33, 65_536, 0x7fff_ffff, -0x8000_0000,
]

fn loose_step(edit rng: random.Rng) -> Code {
  op = loose_ops[rng.below(loose_ops.size)]
  match rng.below(10) {
    0..=2 => [:push(loose_numbers[rng.below(loose_numbers.size)])]
    3 => [:push(Word(rng.below(6) - 1)), :allocate]
    4 => when([], [op])
    else => [op]
  }
}

// Most random code soon faults, so a step that does is compared once and then left out.
test "any code that doesn't misuse addresses draws and faults the same" (seed: u32) {
  var rng = random.new(seed), builder = Builder(), code = Code()
  _ = builder.globals([5, 6, 7])
  _ = builder.procedure(arguments: 2, results: 2, [:get(2), :get(1), :get(0)])
  for _ in 0..60 {
    step = loose_step(edit rng)
    for ending in [Code(), [:duplicate, :line_to]] {
      program = (copy builder).finish(code + step + ending)
      expected = reference.run(program) else panic("it has no loop")
      if expected.fault?.reason == :misused_address { break }

      var machine = Machine(program, Options { heap_pages: 8 })
      expect fault_of(() => machine.run()) == expected.fault
      expect machine.drawing.lines == expected.drawing.lines
    }

    longer = reference.run((copy builder).finish(code + step)) else panic("it has no loop")
    if longer.fault is none and not step.has(:leave) { code += step }
  }
}

// Counts the instructions that a program runs with unlimited memory, but not one that faults.
fn faultless_steps(program: Program) -> Size {
  var exact = Stepper(program), steps = 0, has_ended = false
  while not has_ended {
    has_ended = exact.run_for(1) catch _ { break }
    steps += 1
  }

  steps
}

// The report as its definition has it: two runs on the real machine, and one on the reference. What
// the real machine does once the reference has stopped means nothing, so it's run no further.
fn plain_report(program: Program, options: Options) -> Report fails Fault {
  exact = reference.run(program) else panic("it has no endless loop")
  steps = faultless_steps(program)
  var trials = List<Statistics?>()
  for is_blacklisting in [true, false] {
    var machine = Machine(program, Options { ..options, is_blacklisting })
    _ = machine.run_for(steps) catch fault {
      expect fault.reason == :out_of_memory
      if trials == [none] { fail fault }
      trials.push(none)
      continue
    }

    machine.collect()
    trials.push(machine.statistics())
  }

  if exact.fault is some(fault) { fail fault }
  Report {
    reachable_words: exact.reachable_words,
    with_blacklisting: trials[0].map(statistics => trial(statistics, exact.reachable_words)),
    without_blacklisting: trials[1].map(statistics => trial(statistics, exact.reachable_words)),
  }
}

fn trial(statistics: Statistics, reachable_words: Size) -> Trial {
  Trial { garbage_words: statistics.retained_words - reachable_words, statistics }
}

fn measure(program: Program, options: Options) -> Report fails Fault {
  Options { heap_pages, heap_start, max_heap_pages, .. } = options
  retention.measure(program, heap_pages, heap_start: heap_start, max_heap_pages: max_heap_pages)
}

fn expect_plain_report(program: Program, options: Options) {
  expected = plain_report(program, options) catch fault {
    expect measure(program, options) fails fault
    return
  }

  expect measure(program, options) == expected
}

test "tags give a graph the report that the reference does" (seed: u32, pages: SmallHeap) {
  expect_plain_report(graph_program(seed, moves_addresses: seed % 4 == 0), Options {
    heap_pages: pages,
  })
}

test "so they do in a heap that starts anywhere and grows" (seed: u32, limit: SmallHeap) {
  expect_plain_report(
    graph_program(seed, moves_addresses: seed % 2 == 0),
    growing_heap(seed, limit),
  )
}

test "a report within its steps is unchanged, and any other fails at the next one" (seed: u32) {
  var rng = random.new(seed)
  for program in [graph_program(seed, moves_addresses: seed % 2 == 0), nested_program(seed)] {
    needed = faultless_steps(program)
    for max_steps in [needed, needed + rng.below(200)] {
      expect retention.measure(program, max_steps: max_steps) == retention.measure(program)
    }

    for max_steps in [needed - 1, rng.below(needed)] {
      var exact = Stepper(program)
      expect not exact.run_for(max_steps)
      fault = Fault { reason: :too_many_steps, place: exact.next_place() }
      expect retention.measure(program, max_steps: max_steps) fails fault
    }
  }
}

// Those programs are too short for the report to translate them.
test "so it is once the engine has taken over, whichever step is the last" {
  (program, max_steps) = (samples.rosette(2, 20), 30_000 + each(0..60))
  var exact = Stepper(program)
  expect not exact.run_for(max_steps)
  fault = Fault { reason: :too_many_steps, place: exact.next_place() }
  expect retention.measure(program, max_steps: max_steps) fails fault
  expect retention.measure(program, max_steps: faultless_steps(program))
    == retention.measure(program)
}

test "tags miss no misuse of an address" {
  // The last of these is a number that lands in the first block, unless the heap has moved.
  operands: List<Op> = [:get(0), :get(1), :push(0), :push(1), :push(65_536)]
  start: Code = [:push(3), :allocate, :set(0), :push(3), :allocate, :set(1), :get(1)]
  var builder = Builder()
  _ = builder.globals([5, 6, 7])
  _ = builder.procedure(arguments: 2, results: 2, [:get(1), :get(0)])
  op = each(loose_ops + [:allocate, :jump_if_zero(0)])
  options = Options { heap_pages: 8, heap_start: each(first_address, 1 << 30) }
  for a in operands {
    for b in operands {
      expect_plain_report((copy builder).finish(start + [a, b, op]), options)
    }
  }
}

// Ways to lose hold of a block of three words, and then to come by its address again.
const disguises: List<(Code, Code)> = [
  ([:push(-1), :bit_xor], [:push(-1), :bit_xor]),
  ([:push(1000), :subtract], [:push(1000), :add]),
  ([:push(3), :add], [:push(3), :subtract]),
  ([:drop, :push(0)], [:push(first_address), :add]),
]

test "the report fails at a program's first fault, whatever the real machine goes on to do" {
  (hide, recover) = each(disguises)
  garbage = count_up(1, [:push(50)], [:push(each(2, 3, 100, 600)), :allocate, :push(-1), :store(0)])
  stale = sequence([[:push(3), :allocate], hide, garbage, recover, [:set(0), :get(0), :get(0)]])
  var builder = Builder()
  _ = builder.globals([5, 6, 7])
  _ = builder.procedure(arguments: 2, results: 2, [:get(1), :get(0)])
  for op in loose_ops + [:allocate] {
    for use in [[op, :load(0)], [:load(0), op]] {
      expect_plain_report((copy builder).finish(stale + use), Options { heap_pages: 4 })
    }
  }
}
