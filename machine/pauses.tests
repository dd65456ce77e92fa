// A program can be paused at any step, collected, and run on.

import random
import ./graph_programs { graph_program }
import ./interpreter { Options, eager_machine, plausible_blocks }
import ./nested_programs { nested_program }
import ./program { Program }
import ./reference { Stepper }

// Pauses a program at random steps, and usually collects there. If none of its numbers looks like
// an address, that has to keep just what the program can reach.
fn expect_same_through_pauses(program: Program, seed: u32, has_noise: Bool) {
  var rng = random.new(seed), exact = Stepper(program), has_ended = false
  var machine =
    eager_machine(program, Options { heap_pages: 256, is_blacklisting: rng.chance(0.5) })
  while not has_ended {
    // The engine only takes the longer stretches.
    steps = rng.below(if rng.chance(0.7) { 20 } else { 600 })
    has_ended = exact.run_for(steps)
    expect machine.run_for(steps) == has_ended
    if rng.chance(0.2) { continue }

    machine.collect()
    (expected, retained) = (exact.so_far(), machine.statistics().retained_words)
    expect machine.drawing == expected.drawing
    expect retained == plausible_blocks(machine).sum(block => block.size)
    expect if has_noise {
      retained >= expected.reachable_words
    } else {
      retained == expected.reachable_words
    }
  }

  expect machine.drawing == exact.so_far().drawing
}

test "a graph program can be paused and collected at any step" (seed: u32, has_noise: Bool) {
  expect_same_through_pauses(graph_program(seed, has_noise: has_noise), seed, has_noise)
}

test "a nested program can be paused and collected at any step" (seed: u32) {
  expect_same_through_pauses(nested_program(seed), seed, has_noise: false)
}
