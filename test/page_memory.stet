// Fills heaps to their limits, and holds the resident memory to the most that README.md gives.

import exec
import plotter { Machine, Options, PageCount }
import unix { Process }
import plotter/instructions { Code, Op, sequence }
import plotter/retention
import ./harness { Verdicts }
import ./helpers { program_of, repeated }

// These are README.md's figures.
table Use     | bytes_per_page: Int {
  run         | 1250
  report      | 1750
  slow_report | 20_000
}

const bytes_besides = 20_000_000

const heap_start = 1 << 30

// The program ends with this many words reachable, in a heap that's at its limit.
data Filling {
  name: Text,
  main: Code,
  words: Size,
  first_pages: PageCount = 512,
  pages: PageCount = 250_000,
  uses: List<Use> = [:run, :report],
}

// A collection lists the addresses that it has still to follow, so most of these are full of them.
const fillings: List<Filling> = [
  Filling {
    name: "a table of one point's address",
    main: sequence([
      [:push(30_000_000), :allocate, :set(1), :push(2), :allocate, :set(2)],
      repeated(30_000_000, [:get(1), :get(0), :get(2), :store_at]),
    ]),
    words: 30_000_002,
  },
  Filling {
    name: "a chain of points",
    main: repeated(16_000_000, [:push(7), :get(1), :pack(2), :set(1)]),
    words: 32_000_000,
  },
  Filling {
    name: "a chain of small blocks that are all addresses",
    main: repeated(500_000, List.filled(64, Op.get(1)) + [:pack(64), :set(1)]),
    words: 32_000_000,
  },
  // This grows by a few pages while its list is at its longest.
  Filling {
    name: "a table of its own address, and then another block",
    main: sequence([
      [:push(31_990_000), :allocate, :set(1)],
      repeated(31_990_000, [:get(1), :get(0), :get(1), :store_at]),
      [:push(9000), :allocate],
    ]),
    words: 31_999_000,
    first_pages: 249_950,
  },
  // The reference machine has a record for each of these blocks, and for each word of garbage.
  Filling {
    name: "a table of the ends of dead blocks, and then garbage",
    main: sequence([
      [:push(300_000), :allocate, :set(1)],
      repeated(300_000, [:get(1), :get(0), :push(65), :allocate, :push(65), :add, :store_at]),
      repeated(1_400_000, [:push(1), :allocate, :drop]),
    ]),
    words: 300_000,
    pages: 2500,
    uses: [:slow_report],
  },
]

fn Filling.is_run(self) -> Bool {
  options = Options { heap_pages: @first_pages, heap_start, max_heap_pages: @pages }
  var machine = Machine(program_of(@main), options)
  machine.run()
  machine.collect()
  machine.statistics().retained_words == @words and machine.statistics().heap_pages == @pages
}

fn Filling.is_reported(self) -> Bool {
  program = program_of(@main)
  report = retention.measure(program, @first_pages, heap_start: heap_start, max_heap_pages: @pages)
  report.reachable_words == @words and report.with_blacklisting?.statistics.heap_pages == @pages
}

fn Filling.check(self, use: Use, edit verdicts: Verdicts) {
  is_right = if use == :run { @is_run() } else { @is_reported() }
  :ok(_, _, peak) = Process.resource_usage() else panic("the peak is known")
  allowed = @pages * use.bytes_per_page + bytes_besides
  details = "{peak / 1_000_000} MB, of {allowed / 1_000_000}"
  verdicts.add("{use.name} of {@name}", is_right and peak <= allowed, details)
}

// The harness's limits don't count resident memory. A process's peak never goes down, so each case
// is measured by a new copy of this script, which prints its own verdict.
fn main() -> u8 {
  var verdicts = Verdicts()
  cases = fillings.flat_map(filling => filling.uses.map(use => (filling, use)))
  if Env.args() is [number] {
    (filling, use) = cases[number.to_int() else panic("it's a case's number")]
    filling.check(use, edit verdicts)
  } else {
    for number in 0..cases.size {
      code = exec.run("/proc/self/exe {number}", exec.Start { output: :inherit }).code()
      if code != 0 { verdicts.add("case {number}", false, "its process failed") }
    }
  }

  verdicts.exit_code()
}
