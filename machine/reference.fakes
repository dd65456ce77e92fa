// Whole runs of the reference machine, and pauses in one, for tests to compare with.

import ./program { Place }

// `reachable_words` is counted where the program has ended, faulted or paused.
pub data Outcome { drawing: Drawing, reachable_words: Size, fault: Fault? = none }

// Runs a program, and returns none if it's still going after `max_steps` instructions. It keeps
// every word that the program ever allocates.
pub fn run(
  program: Program,
  max_steps: Int = Int.max_value(),
  stack_words: Int = Int.max_value(),
) -> Outcome? {
  var stepper = Stepper { machine: Reference(program, stack_words: stack_words) }
  has_ended = stepper.run_for(max_steps) catch fault {
    return Outcome { ..stepper.so_far(), fault }
  }

  if has_ended { stepper.so_far() } else { none }
}

pub type Stepper { machine: Reference }

pub fn Stepper.new(take program: Program) -> Stepper { Stepper { machine: Reference(program) } }

// Runs at most this many more instructions, and says whether the program has ended.
pub fn Stepper.run_for(edit self, steps: Int) -> Bool fails Fault {
  for _ in 0..steps {
    if @machine.step() { return true }
  }

  false
}

pub fn Stepper.so_far(self) -> Outcome {
  Outcome { drawing: @machine.drawing, reachable_words: @machine.reachable_words() }
}

pub fn Stepper.next_place(self) -> Place { @machine.program.place_of(@machine.current.next) }

pub fn Stepper.forget_garbage(edit self) { @machine.forget_garbage() }

// Counts the instructions that a program runs with unlimited memory, but not one that faults.
pub fn faultless_steps(program: Program) -> Size {
  var exact = Stepper(program), steps = 0, has_ended = false
  while not has_ended {
    has_ended = exact.run_for(1) catch _ { break }
    steps += 1
  }

  steps
}

// Takes a step, but runs out of memory at a request for more words than `largest_block`. The
// reference would otherwise make any block that a random program asks for.
pub fn step_within(edit machine: Reference, largest_block: Int) -> Bool fails Fault {
  if machine.is_asking_for_block()
      and machine.stack.last() is some(:number(size))
      and size > largest_block {
    fail Fault { reason: :out_of_memory, place: machine.program.place_of(machine.current.next) }
  }

  machine.step()
}

pub fn drawn_by(machine: Reference) -> Drawing { machine.drawing }

// Counts all that forgetting has to go through. The pattern names every field, so that a new one
// can't be left out.
pub fn cost_of_forgetting<P: Paper>(machine: Reference<P>) -> Int {
  Reference {
    program: _,
    stack_words: _,
    drawing: _,
    globals,
    stack,
    current: _,
    callers,
    memory,
    blocks,
  } = machine

  calls = callers.size + 1
  globals.size + stack.size + calls + memory.size + blocks.size
}
