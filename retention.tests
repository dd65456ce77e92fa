import random
import ./instructions { Code, Op, count_up, repeat_while, sequence }
import ./machine/graph_programs { graph_program }
import ./machine/nested_programs { nested_program }
import ./machine/reference { Stepper, faultless_steps }
import ./plotter { Builder, Word }
import ./samples
import ./test/helpers { fault_at, fault_of, move_address, new_point, program_of, zeros }

test "garbage is what's kept beyond the blocks that the program can reach" {
  // The global lands on the first page, where the dropped block goes unless it's blacklisted.
  main: Code = [:push(100), :allocate, :drop, :push(7), :allocate, :set(0)]
  program = program_of(main, globals: [65_540])
  expect "{measure(program)}" == """
    blacklisting                      with     without
    words reachable at the end           7           7
    words of garbage retained            0         100
    most words ever retained             7         107
    pages blacklisted                    1           0
    collections                          2           2
    heap pages at the end              512         512
    """
}

test "a number that comes after its page is in use keeps garbage either way" {
  report = measure(program_of([:push(100), :allocate, :drop, :push(65_540), :set(0)]))
  expect report.reachable_words == 0 and report.with_blacklisting?.garbage_words == 100
  expect report.without_blacklisting?.garbage_words == 100
}

test "a run that the garbage crowds out is reported, if the other one fits" {
  // The dropped block and the one that it refers to take both pages, if the first is on page 0.
  link_two: List<Op> = [:push(100), :allocate, :push(100), :allocate, :store(0)]
  report = measure(program_of(link_two + [:push(100), :allocate], globals: [65_540]), heap_pages: 2)
  expect report.with_blacklisting is not none and report.without_blacklisting is none
  expect "{report}".contains("heap full")
}

test "the report shows a run that ran out of memory as a full heap, in every row" {
  path: Code = [:push(1200), :allocate]
  program = program_of(path + path + [:store(0)] + path, globals: [65_540])
  expect "{measure(program, heap_pages: 21)}" == """
    blacklisting                      with     without
    words reachable at the end       1,200   heap full
    words of garbage retained            0   heap full
    most words ever retained         1,200   heap full
    pages blacklisted                    1   heap full
    collections                          4   heap full
    heap pages at the end               21   heap full
    """
}

test "a procedure's result reaches the block that it's inside, and not one that it's just past" {
  (distance, reachable_words) = each<(Word, Size)>((1, 30), (30, 0))
  var builder = Builder()
  body: Code = [:push(50), :allocate, :push(30), :allocate, :push(distance), :add]
  procedure = builder.procedure(arguments: 0, results: 1, body)
  report = measure(builder.finish([:call(procedure)]))
  expect report.reachable_words == reachable_words
  expect report.with_blacklisting?.garbage_words == 0
  expect report.without_blacklisting?.garbage_words == 0
}

test "there's no report on a program that faults, misuses an address or never fits" {
  expect measure(program_of([:drop])) fails Fault { reason: :stack_underflow, .. }
  expect measure(program_of([:push(1), :allocate, :select_pen])) fails Fault {
    reason: :misused_address,
    ..,
  }

  expect measure(program_of([:push(0x7fff_ffff), :allocate])) fails Fault {
    reason: :out_of_memory,
    ..,
  }
}

// Hides the address of the point (0, 0), makes garbage, and leaves that point's x. That's 0 with
// unlimited memory, but 1 once the collector has given its slot to another point.
const read_hidden_point: Code = sequence([
  [:push(0), :push(0), :pack(2), :push(-1), :bit_xor, :set(0)],
  count_up(1, [:push(10_000)], [:push(1), :push(1), :pack(2), :drop]),
  [:get(0), :push(-1), :bit_xor, :load(0)],
])

test "the report blames a disguised address, and not the fault that follows from it" {
  with_x = each<Code>(
    [:push(1), :subtract, :push(5), :swap, :divide],
    [:push(1_000_000), :multiply, :allocate],
  )

  expect measure(program_of(read_hidden_point + with_x)) fails fault_at(:misused_address, 4)
}

test "the report ends, though a disguised address would keep the real machine going forever" {
  until_x_is_zero = read_hidden_point + repeat_while([:duplicate], [])
  expect measure(program_of(until_x_is_zero)) fails fault_at(:misused_address, 4)
}

test "an address that's used as a size is a misuse, and not a full heap" {
  program = program_of([:push(1), :allocate, :duplicate, :allocate])
  expect measure(program) fails fault_at(:misused_address, 3)
}

test "blacklisting rids the star trails of the garbage that their catalog keeps" {
  report = measure(samples.star_trails(300))
  expect report.with_blacklisting?.garbage_words == 0
  expect report.without_blacklisting is some(trial) and trial.garbage_words > 100
}

test "the report has the stack that it's given, whether or not tags can follow the program" {
  // The global has a page blacklisted, so that there's a second run.
  start: Code = [:push(2), :allocate] + each<Code>(move_address, [:jump(0), :jump(0)])
  program = program_of(start + [:get(1), :duplicate], globals: [65_540])
  expect measure(program, stack_words: 5) == measure(program)
  expect measure(program, stack_words: 4) fails fault_at(:stack_overflow, 5)
  expect measure(program, stack_words: 1) fails fault_at(:stack_overflow, 0)
}

test "the report allows just so many steps, and the main procedure's return is one" {
  program = program_of([:push(1), :push(2), :line_to])
  expect measure(program, max_steps: 4) == measure(program)
  expect measure(program, max_steps: 3) fails fault_at(:too_many_steps, 3)
  expect measure(program, max_steps: 0) fails fault_at(:too_many_steps, 0)
}

fn fault_within(main: Code, max_steps: Size) -> Fault? {
  fault_of(() => measure(program_of(main), max_steps: max_steps))
}

test "the report on an endless loop fails where its steps run out, unless there's a misuse" {
  set_time_limit(120s)
  expect fault_within([:push(7), :push(8), :pack(2), :drop, :jump(-5)], 1_000_003)
    == fault_at(:too_many_steps, 3)
  expect fault_within([:push(2), :allocate, :push(1), :add, :drop, :jump(-6)], 1_000_003)
    == fault_at(:too_many_steps, 1)
  expect fault_within([:push(2), :allocate, :select_pen, :jump(-4)], 1_000_003)
    == fault_at(:misused_address, 2)
}

test "the report sees a fault only if it comes within max_steps" {
  misuse: Code = [:push(2), :allocate, :select_pen]
  expect fault_within(misuse, 3) == fault_at(:misused_address, 2)
  expect fault_within(misuse, 2) == fault_at(:too_many_steps, 2)

  five_locals = program_of([:get(4)])
  expect measure(five_locals, stack_words: 4, max_steps: 0) fails fault_at(:stack_overflow, 0)
}

test "a report within its steps is unchanged, and any other fails at the next one" (seed: u32) {
  var rng = random.new(seed)
  for program in [graph_program(seed, moves_addresses: seed % 2 == 0), nested_program(seed)] {
    needed = faultless_steps(program)
    for max_steps in [needed, needed + rng.below(200)] {
      expect measure(program, max_steps: max_steps) == measure(program)
    }

    for max_steps in [needed - 1, rng.below(needed)] {
      var exact = Stepper(program)
      expect not exact.run_for(max_steps)
      fault = Fault { reason: :too_many_steps, place: exact.next_place() }
      expect measure(program, max_steps: max_steps) fails fault
    }
  }
}

// The random programs are too short for the report to translate them.
test "the report keeps to max_steps once the engine has taken over, whichever step is the last" {
  (program, max_steps) = (samples.rosette(2, 20), 30_000 + each(0..60))
  var exact = Stepper(program)
  expect not exact.run_for(max_steps)
  fault = Fault { reason: :too_many_steps, place: exact.next_place() }
  expect measure(program, max_steps: max_steps) fails fault
  expect measure(program, max_steps: faultless_steps(program)) == measure(program)
}

test "the report's second run has the same limits, after its first ran out of memory" {
  // With blacklisting, a small block goes on the middle page, which leaves no two pages together.
  start: Code = [:push(1), :allocate, :push(200), :allocate]
  fits_without = program_of(start, globals: [65_540])
  expect measure(fits_without, heap_pages: 3).with_blacklisting is none
  expect measure(fits_without, heap_pages: 3, max_steps: 4) fails fault_at(:too_many_steps, 4)

  runaway = program_of(start + [:push(7), :jump(-2)], globals: [65_540])
  expect fault_of(() => measure(runaway, heap_pages: 3, stack_words: 9, max_steps: 100))
    == fault_at(:stack_overflow, 4)
}

// Fills 10,000 globals in a loop, replaces global 9,000, and then uses each in a second loop. The
// report has to fail at the instruction of `use` that's given.
fn expect_late_misuse(usual: Code, odd_one: Code, use: Code, at: Size) {
  fill = count_up(0, [:push(10_000)], [:get(0)] + usual + [:set_global_at(0)])
  start = fill + odd_one + [:set_global(9000)]
  uses = count_up(0, [:push(10_000)], [:get(0), :get_global_at(0)] + use)
  use_start = start.size + 1 + (uses.find(:get_global_at(0)) else panic("it's there"))
  globals = zeros(10_000)
  expect measure(program_of(start + uses, globals)) fails fault_at(:misused_address, use_start + at)
  expect measure(program_of(fill + uses, globals)) succeeds
}

const draw_point: Code = [:set(1), :get(1), :load(0), :get(1), :load(1), :line_to]

test "the report finds an address that's used as a pen, late in a loop" {
  expect_late_misuse([:push(1)], new_point, [:select_pen], at: 0)
}

test "the report finds an address that's drawn as a point's y, late in a loop" {
  expect_late_misuse(new_point, [:push(1)] + new_point + [:pack(2)], draw_point, at: 5)
}

test "the report finds a number that's read as a point, late in a loop" {
  expect_late_misuse(new_point, [:push(65_536)], draw_point, at: 2)
}
