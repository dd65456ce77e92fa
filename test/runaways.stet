// Runs programs that never end into the default limit on the stack, within a limit on memory.

import plotter { Builder, Fault, Machine, Program }
import tasks
import plotter/instructions { Code, Op }
import plotter/retention
import ./harness { Verdicts }
import ./helpers { fault_at, fault_of, move_address, moved_path }

// Procedure 0 runs `body` again and again, and overflows at that `instruction`.
data Runaway {
  name: Text,
  body: Code,
  arguments: u16 = 1,
  instruction: Size,
  lines: Size = 0,
  bytes: Size = 1 << 30,  // The slow reference machine needs the most of this.
}

const runaways: List<Runaway> = [
  Runaway {
    name: "a drawing without a base case",
    body: [:get(0), :get(0), :line_to, :get(0), :push(1), :add, :call(0)],
    instruction: 1,
    lines: 1_864_134,
  },
  Runaway { name: "a loop that pushes", body: [:push(7), :jump(-2)], instruction: 0 },
  Runaway { name: "the largest frames", body: [:get(65_535), :call(0)], instruction: 1 },
  Runaway {
    name: "a recursion that moves addresses",
    body: [:push(2), :allocate] + move_address + [:drop, :get(0), :call(0)],
    instruction: 2,
  },
  Runaway {
    name: "a recursion that packs paths",
    body: moved_path(50) + [:call(0)],
    arguments: 0,
    instruction: 48,
    bytes: 500_000_000,
  },
]

fn Runaway.program(self) -> Program {
  var builder = Builder()
  procedure = builder.procedure(@arguments, results: 0, @body)
  builder.finish(List.filled(@arguments, Op.push(1)) + [:call(procedure)])
}

// Returns the run's fault, the report's, and how many lines the run drew.
fn Runaway.ending(self) -> (Fault?, Fault?, Size) {
  program = @program()
  var machine = Machine(program)
  of_run = fault_of(() => machine.run())
  (of_run, fault_of(() => retention.measure(program)), machine.drawing.lines.size)
}

fn main() -> u8 {
  var verdicts = Verdicts()
  for runaway in runaways {
    limits = tasks.Limits { memory: runaway.bytes, cpu: :total(60s) }
    overflow: Fault? = fault_at(:stack_overflow, runaway.instruction)
    expected = (overflow, overflow, runaway.lines)
    verdicts.check(runaway.name, limits, expected, () => runaway.ending())
  }

  verdicts.exit_code()
}
