// Holds the report to a plain model of it.

import ../collector/heap { Statistics }
import ../collector/layout { first_address }
import ../instructions { Code, Op, count_up, sequence }
import ../retention { Report, Trial }
import ./faults { Fault }
import ./graph_programs { graph_program }
import ./heaps { SmallHeap, growing_heap }
import ./interpreter { Machine, Options }
import ./loose_code { loose_builder, loose_ops }
import ./program { Program }
import ./reference { faultless_steps }

// The report as its definition has it: two runs on the real machine, and one on the reference. What
// the real machine does once the reference has stopped means nothing, so it's run no further.
fn plain_report(program: Program, options: Options) -> Report fails Fault {
  exact = reference.run(program) else panic("it has no endless loop")
  steps = faultless_steps(program)
  var trials = List<Statistics?>()
  for is_blacklisting in [true, false] {
    var machine = Machine(program, Options { ..options, is_blacklisting })
    _ = machine.run_for(steps) catch fault {
      expect fault.reason == :out_of_memory
      if trials == [none] { fail fault }
      trials.push(none)
      continue
    }

    machine.collect()
    trials.push(machine.statistics())
  }

  if exact.fault is some(fault) { fail fault }
  Report {
    reachable_words: exact.reachable_words,
    with_blacklisting: trials[0].map(statistics => trial(statistics, exact.reachable_words)),
    without_blacklisting: trials[1].map(statistics => trial(statistics, exact.reachable_words)),
  }
}

fn trial(statistics: Statistics, reachable_words: Size) -> Trial {
  Trial { garbage_words: statistics.retained_words - reachable_words, statistics }
}

fn measure(program: Program, options: Options) -> Report fails Fault {
  Options { heap_pages, heap_start, max_heap_pages, .. } = options
  retention.measure(program, heap_pages, heap_start: heap_start, max_heap_pages: max_heap_pages)
}

fn expect_plain_report(program: Program, options: Options) {
  expected = plain_report(program, options) catch fault {
    expect measure(program, options) fails fault
    return
  }

  expect measure(program, options) == expected
}

test "tags give a graph the report that the reference does" (seed: u32, pages: SmallHeap) {
  expect_plain_report(graph_program(seed, moves_addresses: seed % 4 == 0), Options {
    heap_pages: pages,
  })
}

test "a graph's report is the plain one, in a heap that starts anywhere and grows" (
  seed: u32,
  limit: SmallHeap,
) {
  expect_plain_report(
    graph_program(seed, moves_addresses: seed % 2 == 0),
    growing_heap(seed, limit),
  )
}

test "tags miss no misuse of an address" {
  // The last of these is a number that lands in the first block, unless the heap has moved.
  operands: List<Op> = [:get(0), :get(1), :push(0), :push(1), :push(65_536)]
  start: Code = [:push(3), :allocate, :set(0), :push(3), :allocate, :set(1), :get(1)]
  builder = loose_builder([:get(1), :get(0)])
  op = each(loose_ops + [:allocate, :jump_if_zero(0)])
  options = Options { heap_pages: 8, heap_start: each(first_address, 1 << 30) }
  for a in operands {
    for b in operands {
      expect_plain_report((copy builder).finish(start + [a, b, op]), options)
    }
  }
}

// Ways to lose hold of a block of three words, and then to come by its address again.
const disguises: List<(Code, Code)> = [
  ([:push(-1), :bit_xor], [:push(-1), :bit_xor]),
  ([:push(1000), :subtract], [:push(1000), :add]),
  ([:push(3), :add], [:push(3), :subtract]),
  ([:drop, :push(0)], [:push(first_address), :add]),
]

test "the report fails at a program's first fault, whatever the real machine goes on to do" {
  (hide, recover) = each(disguises)
  garbage = count_up(1, [:push(50)], [:push(each(2, 3, 100, 600)), :allocate, :push(-1), :store(0)])
  stale = sequence([[:push(3), :allocate], hide, garbage, recover, [:set(0), :get(0), :get(0)]])
  builder = loose_builder([:get(1), :get(0)])
  for op in loose_ops + [:allocate] {
    for use in [[op, :load(0)], [:load(0), op]] {
      expect_plain_report((copy builder).finish(stale + use), Options { heap_pages: 4 })
    }
  }
}
