import ../instructions { Code, count_up, sequence, when }
import ../samples
import ./program { Builder }
import ./reference

test "the samples need no help from the reference machine" {
  program = each(samples.dragon(4), samples.rosette(3, 10), samples.star_trails(5))
  exact = reference.run(program) else panic("a sample ends")
  expect run_with_tags(program, Options {})?.reachable_words == exact.reachable_words
}

test "a load from an empty block needs no help from the reference machine" {
  expect run_with_tags(Builder().finish([:pack(0), :load(0)]), Options {}) fails Fault {
    reason: :not_an_address,
    ..,
  }
}

test "the reference machine makes any block that the heap could hold, and no larger one" {
  options = Options { heap_pages: 2 }
  expect run_beside_reference(Builder().finish([:push(256), :allocate]), options).reachable_words
    == 256
  too_large = Builder().finish([:push(each(257, Word.max_value())), :allocate])
  expect run_beside_reference(too_large, options) fails Fault { reason: :out_of_memory, .. }
}

type Hoard = nothing | globals | locals | stack | calls | blocks

// Holds on to many things of one kind, and then makes garbage.
fn hoarder(hoard: Hoard, garbage_size: Word) -> Program {
  var builder = Builder()
  levels_left = builder.globals([if hoard == :calls { 3000 } else { 0 }])
  descend = builder.declare(arguments: 0, results: 0)
  go_deeper = sequence([
    [:get_global(levels_left), :push(1), :subtract, :set_global(levels_left)],
    [:call(descend)],
  ])

  garbage = count_up(0, [:push(8000 / garbage_size)], [:push(garbage_size), :allocate, :drop])
  make_garbage = builder.procedure(arguments: 0, results: 0, garbage)
  builder.define(descend, when([:get_global(levels_left)], go_deeper, [:call(make_garbage)]))

  if hoard == :globals { _ = builder.globals([0; 3000]) }
  start: Code = match hoard {
    :locals => [:push(0), :set(3000)]
    :stack => List.filled(3000, :push(0))
    :blocks => [:push(384), :allocate]
    :nothing | :globals | :calls => []
  }

  builder.finish(start + [:call(descend)])
}

test "forgetting costs a few steps for each word allocated, whatever a program holds on to" {
  program = hoarder(each(Hoard.all), garbage_size: each(1, 100))
  var exact = Reference<NoDrawing>.new(program), cost = 0
  var machine = Machine<Word, NoDrawing>.new(program, Options { heap_pages: 4 })
  while not exact.step() {
    _ = machine.run_for(1)
    if not is_time_to_forget(exact, machine) { continue }
    cost += reference.cost_of_forgetting(exact)
    exact.forget_garbage()
  }

  expect 0 < cost <= 3 * machine.statistics().allocated_words
}

test "the real machine isn't asked for a block whose size is an address" {
  program = Builder().finish([:push(1), :allocate, :allocate])
  options = Options { heap_pages: 1, heap_start: 1 << 30 }
  expect run_beside_reference(program, options) fails Fault { reason: :misused_address, .. }
}
