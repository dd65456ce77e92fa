// Runs programs that need little memory, and their reports, with the highest limit on the heap.

import plotter { Machine, Options, Program, Word }
import tasks
import plotter/instructions { Code }
import plotter/retention
import ./harness { Verdicts }
import ./helpers { move_address, new_point, program_of, repeated }

const limits = tasks.Limits { memory: 4 << 20, cpu: :total(20s) }
const max_heap_pages = 16_776_703

// `pages` is the heap's size at the end, or none if the program runs out of memory.
data Case { name: Text, main: Code, pages: Size? }

const cases: List<Case> = [
  Case { name: "dropped points", main: repeated(60_000, new_point + [:drop]), pages: 1 },
  Case { name: "a kept point", main: repeated(60_000, new_point + [:set(1)]), pages: 2 },
  Case {
    name: "moved paths",
    main: repeated(60_000, [:push(100), :allocate] + move_address + [:drop]),
    pages: 1,
  },
  Case { name: "the largest block", main: [:push(Word.max_value()), :allocate], pages: none },
  Case {
    name: "a block that would only fit alone",
    main: new_point + move_address + [:push(max_heap_pages * 128), :allocate],
    pages: none,
  },
]

fn pages_after_run(program: Program) -> Size? {
  var machine = Machine(program, Options { heap_pages: 1, max_heap_pages })
  machine.run() catch fault {
    if fault.reason == :out_of_memory { return none }
    fail fault
  }

  machine.statistics().heap_pages
}

fn pages_after_report(program: Program) -> Size? {
  report = retention.measure(program, heap_pages: 1, max_heap_pages: max_heap_pages) catch fault {
    if fault.reason == :out_of_memory { return none }
    fail fault
  }

  report.with_blacklisting?.statistics.heap_pages
}

fn main() -> u8 {
  var verdicts = Verdicts()
  for case in cases {
    program = program_of(case.main)
    verdicts.check(case.name, limits, (case.pages, case.pages), () => {
      (pages_after_run(program), pages_after_report(program))
    })
  }

  verdicts.exit_code()
}
