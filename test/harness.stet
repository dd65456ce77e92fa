// How every script here applies a case's limits, prints its verdict and sets the exit code.

import plotter { BuildError, Fault }
import tasks

pub type Verdicts { failures: Size }

pub fn Verdicts.new() -> Verdicts { Verdicts { failures: 0 } }

// A case passes if it returns what's expected, within its limits.
//
// A limit on time is many times what its case takes, so that only a change in how the work grows
// should reach it.
pub fn Verdicts.check<R: Equal + Copy + Owned + Shown>(
  edit self,
  name: Str,
  limits: tasks.Limits,
  expected: R,
  case: concurrent fn() -> R fails Fault | BuildError,
) {
  start = Clock.monotonic()
  found = tasks.isolated(limits, case) catch failure { return @add(name, false, "{failure}") }
  if found == expected {
    @add(name, true, "{(Clock.monotonic() - start).ms()} ms")
  } else {
    @add(name, false, "expected {expected}, but got {found}")
  }
}

// Records a case that the script has judged for itself.
pub fn Verdicts.add(edit self, name: Str, has_passed: Bool, details: Str) {
  Console.print("{if has_passed { "passed" } else { "FAILED" }}: {name}: {details}")
  if not has_passed { @failures += 1 }
}

pub fn Verdicts.exit_code(self) -> u8 {
  if @failures == 0 { 0 } else { 1 }
}
