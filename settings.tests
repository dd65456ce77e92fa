// Heaps at the top of the address space, and the settings that are refused.

import sim
import tasks
import ./instructions { Code, Op, sequence }
import ./plotter { Machine, Options, PageCount, Point }
import ./retention
import ./test/helpers { drawing_of, ends_of_lines, fault_at, program_of }

const highest_page = Options { heap_pages: 1, heap_start: 2_147_483_519 }

fn report_on_highest_page(main: [Op]) -> retention.Report {
  retention.measure(program_of(main), heap_pages: 1, heap_start: highest_page.heap_start)
}

test "the address just past the highest heap is still a word" {
  main = sequence([
    [:push(128), :allocate, :duplicate, :push(128), :add, :swap, :subtract],
    [:push(0), :line_to],
  ])

  expect ends_of_lines(drawing_of(program_of(main), highest_page)) == [Point { x: 128, y: 0 }]
  expect report_on_highest_page(main) succeeds
}

test "what counts as a misuse doesn't move with the heap" {
  compare = each<Op>(:less, :equal)
  small: Code = [:push(1), :allocate, :push(65_535), compare]
  large: Code = [:push(1), :allocate, :push(65_536), compare]
  expect report_on_highest_page(small) succeeds
  expect report_on_highest_page(large) fails fault_at(:misused_address, 3)

  load: Code = [:push(65_536), :load(0)]
  store: Code = [:push(65_536), :push(7), :store(0)]
  expect report_on_highest_page(load) fails fault_at(:misused_address, 1)
  expect report_on_highest_page(store) fails fault_at(:misused_address, 2)

  var machine = Machine(program_of(load), highest_page)
  for _ in 0..2 { expect machine.run() fails fault_at(:not_an_address, 1) }
  expect machine.drawing.lines.is_empty()
}

fn panics(action: fn()) -> Bool {
  tasks.isolated(() => action()) catch tasks.StopReport(_) { return true }
  false
}

// Says whether a machine's options refuse these settings. The report has to do the same.
fn is_refused(heap_start: Int, heap_pages: Int, max_heap_pages: PageCount? = none) -> Bool {
  by_options = panics(() => { _ = Options { heap_start, heap_pages, max_heap_pages } })
  by_report = panics(() => {
    _ = retention.measure(
      program_of([]),
      heap_pages,
      heap_start: heap_start,
      max_heap_pages: max_heap_pages,
    ) catch _ {
      return
    }
  })

  expect by_report == by_options
  by_options
}

test "settings are refused if an address would be too low or too high" {
  sim.allow_panics(8)
  expect is_refused(65_536, 0) and not is_refused(65_536, 1)
  expect is_refused(65_535, 1)
  expect is_refused(2_147_483_520, 1) and not is_refused(2_147_483_519, 1)
  expect is_refused(2_147_483_392, 2) and not is_refused(2_147_483_391, 2)
}

test "a limit is refused if it's under the first size, or would pass the highest address" {
  sim.allow_panics(6)
  expect is_refused(65_536, 2, 1) and not is_refused(65_536, 2, 2)
  expect is_refused(2_147_483_392, 1, 2) and not is_refused(2_147_483_391, 1, 2)
  expect is_refused(65_664, 1, 16_776_703) and not is_refused(65_663, 1, 16_776_703)
}

fn is_shrinking_refused(pages: Int) -> Bool {
  panics(() => {
    var machine = Machine(program_of([]))
    _ = machine.shrink_heap(pages)
  })
}

test "shrinking a heap to no pages is refused" {
  sim.allow_panics(2)
  expect is_shrinking_refused(0) and is_shrinking_refused(-1) and not is_shrinking_refused(1)
}
