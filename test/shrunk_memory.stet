// Keeps many paused machines whose heaps were once large, within a limit on memory.

import plotter { Machine, Options, Point }
import tasks
import plotter/instructions { Code, sequence }
import ./harness { Verdicts }
import ./helpers { chain, drop_chain, ends_of_lines, program_of, repeated }

const options = Options { heap_pages: 1, max_heap_pages: 100_000, heap_start: 1 << 30 }

// Each machine takes `steps` steps of `main`, which has then dropped all that it made.
data Case { name: Text, main: Code, steps: Size, peak_pages: Size, machines: Size, bytes: Size }

const cases: List<Case> = [
  Case {
    name: "a chain",
    main: chain(1_000_000) + drop_chain,
    steps: 13_000_008,
    peak_pages: 16_384,
    machines: 50,
    bytes: 50_000_000,
  },
  // The last allocation collects, which has all of these words waiting to be marked at once.
  Case {
    name: "a table of addresses",
    main: sequence([
      [:push(100_000), :allocate, :set(1)],
      repeated(100_000, [:get(1), :get(0), :get(1), :store_at]),
      [:push(100_000), :allocate, :drop, :push(0), :set(1)],
    ]),
    steps: 1_300_014,
    peak_pages: 2048,
    machines: 100,
    bytes: 8_000_000,
  },
  // The pool has an entry for each length of run, up to the longest that was asked for.
  Case {
    name: "a long path",
    main: [:push(500_000), :allocate, :drop],
    steps: 3,
    peak_pages: 4096,
    machines: 200,
    bytes: 10_000_000,
  },
]

fn Case.is_right(self) -> Bool {
  program = program_of(@main + [:push(3), :push(4), :line_to])
  var machines = List<Machine>()
  for _ in 0..@machines {
    var machine = Machine(program, options)
    if machine.run_for(@steps) or machine.statistics().heap_pages != @peak_pages { return false }
    if machine.shrink_heap(1) != 1 { return false }
    machines.push(machine)
  }

  for edit machine in machines { machine.run() }
  machines.all(machine => ends_of_lines(machine.drawing) == [Point { x: 3, y: 4 }])
}

fn main() -> u8 {
  var verdicts = Verdicts()
  for case in cases {
    verdicts.check(case.name, tasks.Limits { memory: case.bytes }, true, () => case.is_right())
  }

  verdicts.exit_code()
}
