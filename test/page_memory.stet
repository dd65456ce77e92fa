// Fills heaps to their limits, and holds the resident memory to the most that README.md gives.

import plotter { Builder, Machine, Options, Program, Word }
import unix { Process }
import plotter/instructions { Code, count_up, sequence }
import plotter/retention

// These are README.md's figures.
const bytes_per_page = 670
const bytes_per_page_in_report = 1200

const heap_start = 1 << 30
const pages = 250_000

// The program ends with this many words reachable, in a heap that's at its limit.
data Filling { name: Text, main: Code, words: Size }

fn repeated(times: Word, body: Code) -> Code { count_up(0, [:push(times)], body) }

const fillings: List<Filling> = [
  Filling {
    name: "a table of one point's address",
    main: sequence([
      [:push(30_000_000), :allocate, :set(1), :push(2), :allocate, :set(2)],
      repeated(30_000_000, [:get(1), :get(0), :get(2), :store_at]),
    ]),
    words: 30_000_002,
  },
]

fn Filling.is_run(self) -> Bool {
  var machine = Machine(Builder().finish(@main), Options { heap_start, max_heap_pages: pages })
  machine.run()
  machine.collect()
  machine.statistics().retained_words == @words and machine.statistics().heap_pages == pages
}

fn Filling.is_reported(self) -> Bool {
  program = Builder().finish(@main)
  report = retention.measure(program, heap_start: heap_start, max_heap_pages: pages)
  report.reachable_words == @words and report.with_blacklisting?.statistics.heap_pages == pages
}

fn has_stayed_within(bytes: Int, name: Str) -> Bool {
  :ok(_, _, peak) = Process.resource_usage() else panic("the peak is known")
  Console.print("{name}: {peak / 1_000_000} MB so far, of {bytes / 1_000_000}")
  peak <= bytes
}

// The peak never goes down, so the lowest limit comes first.
fn main() -> u8 {
  var results = List<Bool>()
  for filling in fillings {
    results.push(filling.is_run() and has_stayed_within(pages * bytes_per_page, filling.name))
  }

  for filling in fillings {
    bytes = pages * bytes_per_page_in_report
    results.push(filling.is_reported() and has_stayed_within(bytes, "a report on {filling.name}"))
  }

  if results.has(false) { 1 } else { 0 }
}
