// Runs programs that need little memory, and their reports, with the highest limit on the heap.

import plotter { Builder, Machine, Options, Program, Word }
import tasks
import plotter/instructions { Code, count_up }
import plotter/retention

const limits = tasks.Limits { memory: 4 << 20, cpu: :total(20s) }
const max_heap_pages = 16_776_703

// `pages` is the heap's size at the end, or none if the program runs out of memory.
data Case { name: Text, main: Code, pages: Size? }

const new_point: Code = [:push(7), :push(7), :pack(2)]

// Moving an address has the report use its reference machine.
const moved: Code = [:push(1), :add]

fn repeated(times: Word, body: Code) -> Code { count_up(0, [:push(times)], body) }

const cases: List<Case> = [
  Case { name: "dropped points", main: repeated(60_000, new_point + [:drop]), pages: 1 },
  Case { name: "a kept point", main: repeated(60_000, new_point + [:set(1)]), pages: 2 },
  Case {
    name: "moved paths",
    main: repeated(60_000, [:push(100), :allocate] + moved + [:drop]),
    pages: 1,
  },
  Case { name: "the largest block", main: [:push(Word.max_value()), :allocate], pages: none },
  Case {
    name: "a block that would only fit alone",
    main: new_point + moved + [:push(max_heap_pages * 128), :allocate],
    pages: none,
  },
]

fn pages_after_run(program: Program) -> Size? {
  var machine = Machine(program, Options { heap_pages: 1, max_heap_pages })
  machine.run() catch fault {
    if fault.reason == :out_of_memory { return none }
    fail fault
  }

  machine.statistics().heap_pages
}

fn pages_after_report(program: Program) -> Size? {
  report = retention.measure(program, heap_pages: 1, max_heap_pages: max_heap_pages) catch fault {
    if fault.reason == :out_of_memory { return none }
    fail fault
  }

  report.with_blacklisting?.statistics.heap_pages
}

fn main() -> u8 {
  var code: u8 = 0
  for case in cases {
    program = Builder().finish(case.main)
    ends = tasks.isolated(limits, () => [pages_after_run(program), pages_after_report(program)])
    is_right = ends.all(pages => pages == case.pages)
    Console.print("{case.name}: {if is_right { "right" } else { "WRONG" }}")
    if not is_right { code = 1 }
  }

  code
}
