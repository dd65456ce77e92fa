// A reference machine that tests can pause, to see what a program can reach at that step.

pub type Stepper { program: Program, machine: Reference }

pub fn Stepper.new(take program: Program) -> Stepper {
  globals = program.globals.map(word => Value.number(word))
  Stepper {
    machine: Reference { globals, current: activation(program, program.main, []) },
    program,
  }
}

// Runs at most this many more instructions, and says whether the program has ended.
pub fn Stepper.run_for(edit self, steps: Size) -> Bool fails Reason {
  for _ in 0..steps {
    op = @program.code[@machine.current.next]
    if op == :leave and @machine.callers.is_empty() { return true }
    @machine.current.next += 1
    @machine.perform(op, @program)
  }

  false
}

pub fn Stepper.so_far(self) -> Outcome { (copy @machine).outcome(none) }
