// Runs programs in heaps that may grow.

import ./instructions { Code, Local, Op, count_up, sequence }
import ./plotter { Builder, Machine, Options, PageCount, Program, Word }
import ./samples

const highest_limit = 16_776_703

fn program_of(main: [Op], globals: [Word] = []) -> Program {
  var builder = Builder()
  _ = builder.globals(globals)
  builder.finish(main) catch error { panic("it's well formed, but {error}") }
}

fn repeated(times: Word, body: [Op]) -> Program { program_of(count_up(0, [:push(times)], body)) }

type Ending = finished(Size) | out_of_memory(Size)

// Says how a program ends, and with how many pages. That's the same a few steps at a time.
fn ending(program: Program, from: PageCount, to: PageCount) -> Ending {
  options = Options { heap_pages: from, max_heap_pages: to }
  var machine = Machine(program, options), has_room = true
  machine.run() catch fault {
    expect fault.reason == :out_of_memory
    has_room = false
  }

  for steps in [1, 1000] {
    var stepped = Machine(program, options)
    while not (stepped.run_for(steps) catch _ { true }) {}
    expect stepped.statistics() == machine.statistics() and stepped.stack == machine.stack
  }

  pages = machine.statistics().heap_pages
  if has_room { :finished(pages) } else { :out_of_memory(pages) }
}

fn chain(links: Word) -> Program { repeated(links, [:push(0), :get(1), :pack(2), :set(1)]) }

test "a heap doubles as a chain fills it, up to its limit" {
  expect ending(chain(1024), 1, 1000) == :finished(16)
  expect ending(chain(1025), 1, 1000) == :finished(32)
  expect ending(chain(1025), 1, 20) == :finished(20)
  expect ending(chain(1025), 1, 16) == :out_of_memory(16)
}

fn points(last: Op) -> Program { repeated(60_000, [:push(7), :push(7), :pack(2), last]) }

test "garbage doesn't grow a heap, and a kept point only does until it's half full" {
  expect ending(points(:drop), 1, highest_limit) == :finished(1)
  expect ending(points(:set(1)), 1, highest_limit) == :finished(2)
}

fn one_block(size: Word) -> Program { program_of([:push(size), :allocate]) }

test "a heap doubles until a large block fits" {
  expect ending(one_block(1000), 4, 100) == :finished(8)
  expect ending(one_block(1025), 4, 100) == :finished(16)
}

test "it doesn't grow for a block that wouldn't fit at its limit" {
  expect ending(one_block(1000), 4, 7) == :out_of_memory(4)
  expect ending(one_block(2_147_483_647), 4, highest_limit) == :out_of_memory(4)
}

test "a block may start in the old pages and end in the new, but not cross a kept one" {
  after_kept_block = program_of([:push(300), :allocate, :push(1000), :allocate])
  expect ending(after_kept_block, 4, 11) == :finished(11)
  expect ending(after_kept_block, 4, 10) == :out_of_memory(4)
}

test "a collection that's asked for never grows a heap" {
  var machine = Machine(chain(1024), Options { heap_pages: 1, max_heap_pages: 1000 })
  machine.run()
  machine.collect()
  expect machine.statistics().retained_words == 16 * 128 and machine.statistics().heap_pages == 16
}

test "a heap has no more than heap_pages unless it's given a limit" {
  var machine = Machine(chain(1025), Options { ..Options {}, heap_pages: 16 })
  expect machine.run() fails plotter.Fault { reason: :out_of_memory, .. }
}

test "the star trails draw the same in a heap that outgrows its blacklist" {
  set_time_limit(120s)
  var fixed = Machine(samples.star_trails(10_000))
  var growing = Machine(samples.star_trails(10_000), Options { max_heap_pages: 100_000 })
  fixed.run()
  growing.run()
  expect growing.drawing.lines.size == 400_000 and growing.drawing == fixed.drawing
  expect growing.statistics().heap_pages == 4096 and growing.statistics().blacklist_overrides == 0
}
