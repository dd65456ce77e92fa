import ../samples
import ./reference

test "the samples need no help from the reference machine" {
  program = each(samples.dragon(4), samples.rosette(3, 10), samples.star_trails(5))
  exact = reference.run(program) else panic("a sample ends")
  expect run(program, Options {}).reachable_words == exact.reachable_words
}
