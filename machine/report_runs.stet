// The three ways in which the report runs a program. Each collects just as the real machine would,
// and they differ in how they learn what the program can really reach:
// - `run_with_tags` has a tag on each word, which says whether it's an address. It's tried first.
// - `run_beside_reference` asks the slow reference machine, if tags can't follow the program.
// - `Run.again` takes an earlier run's answer, and so needs only a plain machine.
//
// The report has no use for the drawing, so every one of these machines has a `NoDrawing`.

import ../collector/cell { Cell, Tagged }
import ../collector/heap { Statistics }
import ../collector/layout { Word }
import ./drawing { NoDrawing }
import ./faults { Fault }
import ./interpreter { Machine, Options }
import ./program { Program }
import ./reference { Reference }

pub data Run { statistics: Statistics, has_ever_blacklisted: Bool, reachable_words: Size }

// Runs the program to its end, and then collects once more. It fails at the first misuse of an
// address, or any other fault, or if it's still going after `max_steps`.
pub fn run(program: Program, options: Options, max_steps: Size?) -> Run fails Fault {
  run_with_tags(program, options, max_steps) else run_beside_reference(program, options, max_steps)
}

// Runs a program again with other options. It's known by now to misuse no address, so it takes
// the same steps as before, and they needn't be counted.
pub fn Run.again(self, program: Program, options: Options) -> Run fails Fault {
  var machine = Machine<Word, NoDrawing>.new(program, options)
  machine.run()
  finish(machine, _ => @reachable_words)
}

// Returns none if the program does something with an address that tags can't follow.
fn run_with_tags(program: Program, options: Options, max_steps: Size? = none) -> Run? fails Fault {
  var machine = Machine<Tagged, NoDrawing>.new(program, options)
  match max_steps {
    none => machine.run()
    some(steps) => if not machine.run_for(steps) { fail too_many_steps(machine) }
  }

  if machine.is_in_doubt() { none } else { finish(machine, ended => ended.reachable_words()) }
}

fn run_beside_reference(program: Program, options: Options, max_steps: Size? = none) -> Run
    fails Fault {
  var exact = Reference<NoDrawing>.new(program, stack_words: options.stack_words)
  var machine = Machine<Word, NoDrawing>.new(program, options), steps = 0
  while max_steps != steps {
    steps += 1
    if step_both(edit exact, edit machine) { return finish(machine, _ => exact.reachable_words()) }
    if is_time_to_forget(exact, machine) { exact.forget_garbage() }
  }

  fail too_many_steps(machine)
}

// Says whether the program has ended.
inline fn step_both(
  edit exact: Reference<NoDrawing>,
  edit machine: Machine<Word, NoDrawing>,
) -> Bool fails Fault {
  // Asking for a block is no misuse, and the reference mustn't make one that the heap would refuse,
  // which may be as large as the heap's limit.
  if exact.is_asking_for_block() {
    _ = machine.run_for(1)
    return exact.step()
  }

  // The reference takes any other step first. After a misuse the real machine might do anything,
  // such as fault somewhere else or never end.
  _ = exact.step()
  machine.run_for(1)
}

fn too_many_steps<C: Cell>(machine: Machine<C, NoDrawing>) -> Fault {
  Fault { reason: :too_many_steps, place: machine.next_place() }
}

// What's reachable fits in the heap, so by then there's enough garbage to pay for finding it.
fn is_time_to_forget(exact: Reference<NoDrawing>, machine: Machine<Word, NoDrawing>) -> Bool {
  outside_heap = machine.stack.size + machine.globals.size + exact.call_depth()
  exact.held_words() > 2 * machine.heap_words() + outside_heap
}

fn finish<C: Cell>(
  take machine: Machine<C, NoDrawing>,
  count_reachable: fn(take Machine<C, NoDrawing>) -> Size,
) -> Run {
  machine.collect()
  Run {
    statistics: machine.statistics(),
    has_ever_blacklisted: machine.has_ever_blacklisted(),
    reachable_words: count_reachable(machine),
  }
}
