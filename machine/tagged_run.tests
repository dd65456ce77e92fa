import ../samples
import ./program { Builder }
import ./reference

test "the samples need no help from the reference machine" {
  program = each(samples.dragon(4), samples.rosette(3, 10), samples.star_trails(5))
  exact = reference.run(program) else panic("a sample ends")
  expect run_with_tags(program, Options {})?.reachable_words == exact.reachable_words
}

test "nor does a load from an empty block" {
  expect run_with_tags(Builder().finish([:pack(0), :load(0)]), Options {}) fails Fault {
    reason: :not_an_address,
    ..,
  }
}

test "the reference machine makes any block that the heap could hold, and no larger one" {
  options = Options { heap_pages: 2 }
  expect run_beside_reference(Builder().finish([:push(256), :allocate]), options).reachable_words
    == 256
  too_large = Builder().finish([:push(each(257, Word.max_value())), :allocate])
  expect run_beside_reference(too_large, options) fails Fault { reason: :out_of_memory, .. }
}
