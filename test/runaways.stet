// Runs programs that never end into the default limit on the stack, within a limit on memory.

import plotter { Builder, Fault, Machine, Options, Place, Program }
import tasks
import plotter/instructions { Code }
import plotter/retention

// The slow reference machine needs the most of this.
const limits = tasks.Limits { memory: 1 << 30, cpu: :total(60s) }

// Procedure 0 runs `body` again and again, and overflows at that `instruction`.
data Runaway { name: Text, body: Code, instruction: Size, lines: Size = 0 }

const runaways: List<Runaway> = [
  Runaway {
    name: "a drawing without a base case",
    body: [:get(0), :get(0), :line_to, :get(0), :push(1), :add, :call(0)],
    instruction: 1,
    lines: 1_864_134,
  },
  Runaway { name: "a loop that pushes", body: [:push(7), :jump(-2)], instruction: 0 },
  Runaway { name: "the largest frames", body: [:get(65_535), :call(0)], instruction: 1 },
  Runaway {
    name: "a recursion that moves addresses",
    body: [:push(2), :allocate, :push(1), :add, :drop, :get(0), :call(0)],
    instruction: 2,
  },
]

fn Runaway.program(self) -> Program {
  var builder = Builder()
  procedure = builder.procedure(arguments: 1, results: 0, @body)
  builder.finish([:push(1), :call(procedure)]) catch error {
    panic("it's well formed, but {error}")
  }
}

fn Runaway.is_stopped(self) -> Bool {
  expected = Fault {
    reason: :stack_overflow,
    place: Place { procedure: 0, instruction: @instruction },
  }

  var machine = Machine(@program(), Options {}), faults = List<Fault>()
  machine.run() catch fault { faults.push(fault) }
  _ = retention.measure(@program()) catch fault { faults.push(fault) }
  faults == [expected, expected] and machine.drawing.lines.size == @lines
}

fn main() -> u8 {
  var code: u8 = 0
  for runaway in runaways {
    is_stopped = tasks.isolated(limits, () => runaway.is_stopped())
    Console.print("{runaway.name}: {if is_stopped { "stopped" } else { "WRONG" }}")
    if not is_stopped { code = 1 }
  }

  code
}
