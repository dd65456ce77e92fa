// Runs programs in heaps that may grow.

import ./instructions { Code, Op, sequence, when }
import ./plotter { Builder, Machine, Options, PageCount, Program, Word }
import ./retention { Report, Trial }
import ./samples
import ./test/helpers { chain, move_address, new_point, program_of, repeated, zeros }

const highest_limit = 16_776_703

type Ending = finished(Size) | out_of_memory(Size)

// Says how a program ends, and with how many pages. That's the same a few steps at a time.
fn ending(program: Program, from: PageCount, to: PageCount) -> Ending {
  options = Options { heap_pages: from, max_heap_pages: to }
  var machine = Machine(program, options), has_room = true
  machine.run() catch fault {
    expect fault.reason == :out_of_memory
    has_room = false
  }

  for steps in [1, 1000] {
    var stepped = Machine(program, options)
    while not (stepped.run_for(steps) catch _ { true }) {}
    expect stepped.statistics() == machine.statistics() and stepped.stack == machine.stack
  }

  pages = machine.statistics().heap_pages
  if has_room { :finished(pages) } else { :out_of_memory(pages) }
}

test "a heap doubles as a chain fills it, up to its limit" {
  expect ending(program_of(chain(1024)), 1, 1000) == :finished(16)
  expect ending(program_of(chain(1025)), 1, 1000) == :finished(32)
  expect ending(program_of(chain(1025)), 1, 20) == :finished(20)
  expect ending(program_of(chain(1025)), 1, 16) == :out_of_memory(16)
}

fn points(last: Op) -> Program { program_of(repeated(60_000, new_point + [last])) }

test "garbage doesn't grow a heap, and a kept point only does until it's half full" {
  expect ending(points(:drop), 1, highest_limit) == :finished(1)
  expect ending(points(:set(1)), 1, highest_limit) == :finished(2)
}

fn points_under(globals: Size) -> Program {
  program_of(repeated(6400, new_point + [:drop]), zeros(globals))
}

fn collections(program: Program, from: PageCount, to: PageCount) -> Int {
  var machine = Machine(program, Options { heap_pages: from, max_heap_pages: to })
  machine.run()
  machine.statistics().collections
}

// The counter and a point's two words are on the stack, and a page holds 128 words of points.
test "a heap doubles if it fills before a quarter of what the last collection read" {
  (globals, limit, pages, count) =
    each<(Size, PageCount, Size, Int)>((512, 1000, 1, 100), (513, 1000, 2, 51), (100_000, 3, 3, 35))
  expect ending(points_under(globals), 1, limit) == :finished(pages)
  expect collections(points_under(globals), 1, limit) == count
}

// Makes the same points at the bottom of a recursion, which runs `before_call` at each level.
fn points_under_calls(levels: Word, before_call: Code) -> Program {
  var builder = Builder()
  left = builder.globals([levels])
  make_points = builder.procedure(arguments: 0, results: 0, repeated(6400, new_point + [:drop]))
  descend = builder.declare(arguments: 0, results: 0)
  count_down: Code = [:get_global(left), :push(1), :subtract, :set_global(left)]
  go_deeper = sequence([count_down, before_call, [:call(descend)]])
  builder.define(descend, when([:get_global(left)], go_deeper, otherwise: [:call(make_points)]))
  builder.finish([:call(descend)])
}

test "the words of unfinished calls can make a collection early, but the calls themselves can't" {
  (levels, before_call, pages, count) = each<(Word, Code, Size, Int)>(
    (1000, [], 1, 100),
    (511, [:push(0)], 1, 100),
    (512, [:push(0)], 2, 51),
  )

  program = points_under_calls(levels, before_call)
  expect ending(program, 1, 1000) == :finished(pages)
  expect collections(program, 1, 1000) == count
}

// A page of 128 words is used up long before a quarter of these globals.
fn under_many_globals(main: [Op]) -> Program { program_of(main, zeros(10_000)) }

const dropped_page: Code = [:push(128), :allocate, :drop]

test "a first collection is never early, but one may be after a collection that's asked for" {
  expect ending(under_many_globals(dropped_page), 1, 100) == :finished(1)
  expect ending(under_many_globals(dropped_page + dropped_page), 1, 100) == :finished(2)

  main = dropped_page + dropped_page
  var machine = Machine(under_many_globals(main), Options { heap_pages: 1, max_heap_pages: 100 })
  for _ in 0..2 {
    if each(true, false) { machine.collect() } else { _ = machine.shrink_heap(1) }
  }

  expect machine.statistics().heap_pages == 1
  machine.run()
  expect machine.statistics().heap_pages == 2 and machine.statistics().collections == 3
}

test "the block that brings an early collection doesn't count, and may double the heap further" {
  large_block: Code = [:push(3000), :allocate]
  expect ending(under_many_globals([:push(2900), :allocate, :drop] + large_block), 32, 100)
    == :finished(32)
  expect ending(under_many_globals([:push(2400), :allocate, :drop] + large_block), 32, 100)
    == :finished(64)
  expect ending(under_many_globals(dropped_page + large_block), 1, 100) == :finished(32)
}

test "an early collection doesn't grow a heap for a block that wouldn't fit at its limit" {
  expect ending(under_many_globals(dropped_page + [:push(1000), :allocate]), 1, 7)
    == :out_of_memory(1)
}

// The globals blacklist every fourth page, so only the first four can hold one of these paths.
fn paths_in_one_gap(paths: Word) -> Program {
  globals = List.filled_by(1024, n => Word(65_536 + (n + 1) * 512))
  program_of(repeated(paths, [:push(512), :allocate, :drop]), globals)
}

test "a heap doubles if its blocks come to under a quarter of a word for each page" {
  expect ending(paths_in_one_gap(2), 4099, 10_000) == :finished(4099)
  expect ending(paths_in_one_gap(2), 4100, 10_000) == :finished(8200)
  expect ending(paths_in_one_gap(1), 4100, 10_000) == :finished(4100)
}

test "a collection that's early for the heap's pages doubles it, and still counts as one" {
  globals = List.filled_by(1025, n => Word(65_536 + 384 * (n + 1)))
  program = program_of(repeated(2, [:push(384), :allocate, :drop]), globals)
  expect ending(program, 3075, 10_000) == :finished(3075)
  expect ending(program, 3076, 10_000) == :finished(6152)
  expect collections(program, 3075, 10_000) == 2 and collections(program, 3076, 10_000) == 2

  // At its limit, a heap uses blacklisted pages instead.
  var fixed = Machine(program, Options { heap_pages: 3076 })
  fixed.run()
  expect fixed.statistics().collections == 1
}

fn one_block(size: Word) -> Program { program_of([:push(size), :allocate]) }

test "a heap doubles until a large block fits" {
  expect ending(one_block(1000), 4, 100) == :finished(8)
  expect ending(one_block(1025), 4, 100) == :finished(16)
}

test "a heap doesn't grow for a block that wouldn't fit at its limit" {
  expect ending(one_block(1000), 4, 7) == :out_of_memory(4)
  expect ending(one_block(2_147_483_647), 4, highest_limit) == :out_of_memory(4)
}

test "a block may start in the old pages and end in the new, but not cross a kept one" {
  after_kept_block = program_of([:push(300), :allocate, :push(1000), :allocate])
  expect ending(after_kept_block, 4, 11) == :finished(11)
  expect ending(after_kept_block, 4, 10) == :out_of_memory(4)
}

test "a collection that's asked for never grows a heap" {
  var machine = Machine(program_of(chain(1024)), Options { heap_pages: 1, max_heap_pages: 1000 })
  machine.run()
  machine.collect()
  expect machine.statistics().retained_words == 16 * 128 and machine.statistics().heap_pages == 16
}

test "a heap has no more than heap_pages unless it's given a limit" {
  var machine = Machine(program_of(chain(1025)), Options { ..Options {}, heap_pages: 16 })
  expect machine.run() fails plotter.Fault { reason: :out_of_memory, .. }
}

test "the star trails draw the same in a heap that outgrows its blacklist" {
  set_time_limit(120s)
  var fixed = Machine(samples.star_trails(10_000))
  var growing = Machine(samples.star_trails(10_000), Options { max_heap_pages: 100_000 })
  fixed.run()
  growing.run()
  expect growing.drawing.lines.size == 400_000 and growing.drawing == fixed.drawing
  expect growing.statistics().heap_pages == 4096 and growing.statistics().blacklist_overrides == 0
}

fn report(program: Program, from: PageCount, to: PageCount) -> Report {
  retention.measure(program, heap_pages: from, max_heap_pages: to)
}

data Figures { pages: Size, blacklisted: Size = 0, garbage: Size = 0, overrides: Int = 0 }

fn figures(trial: Trial) -> Figures {
  Figures {
    pages: trial.statistics.heap_pages,
    blacklisted: trial.statistics.blacklisted_pages,
    garbage: trial.garbage_words,
    overrides: trial.statistics.blacklist_overrides,
  }
}

// There's one of these for each of the report's two methods.
const openings: List<Code> = [[], sequence([[:push(1), :allocate], move_address, [:drop]])]

test "the report's heaps grow as a machine's does, but not for its last collection" {
  program = program_of(each(openings) + chain(960))
  expect ending(program, 1, 1000) == :finished(16)
  measured = report(program, 1, 1000)
  expect measured.reachable_words == 1920
  expect measured.with_blacklisting.map(figures) == Figures { pages: 16 }
  expect measured.without_blacklisting.map(figures) == Figures { pages: 16 }
}

test "the report has room for a block that's larger than its heap at first" {
  program = program_of(each(openings) + [:push(1025), :allocate])
  expect report(program, 4, 100).with_blacklisting.map(figures) == Figures { pages: 16 }
  expect report(program, 4, 8) fails plotter.Fault { reason: :out_of_memory, .. }
}

const dropped_block: Code = [:push(100), :allocate, :drop]

test "a new page that a global lands on is blacklisted, and counts toward the next doubling" {
  program = program_of(dropped_block, globals: [65_536, 65_664, 65_792])
  expect "{report(program, 2, 100)}" == """
    blacklisting                      with     without
    words reachable at the end           0           0
    words of garbage retained            0         100
    most words ever retained             0         100
    pages blacklisted                    3           0
    collections                          2           2
    heap pages at the end                8           2
    """

  expect report(program, 2, 3).with_blacklisting.map(figures)
    == Figures { pages: 3, blacklisted: 2, garbage: 100, overrides: 1 }
}

test "a new page that a kept word lands on is blacklisted" {
  measured = report(program_of([:push(65_664), :pack(1), :set(0)] + dropped_block), 1, 100)
  expect measured.reachable_words == 1
  expect measured.with_blacklisting.map(figures) == Figures { pages: 4, blacklisted: 1 }
  expect measured.without_blacklisting.map(figures) == Figures { pages: 2, garbage: 100 }
}

test "a run whose only blacklisted page was new isn't taken for the one without blacklisting" {
  forget: Code = [:push(0), :set(0)]
  measured = report(program_of([:push(65_664), :pack(1), :set(0)] + dropped_block + forget), 1, 100)
  expect measured.with_blacklisting.map(figures) == Figures { pages: 4 }
  expect measured.without_blacklisting.map(figures) == Figures { pages: 2 }
}

test "blacklisting rids 10,000 star trails of their garbage, once the heap can grow" {
  set_time_limit(120s)
  expect report(samples.star_trails(10_000), 512, 100_000).with_blacklisting.map(figures)
    == Figures { pages: 4096, blacklisted: 1434 }
}
