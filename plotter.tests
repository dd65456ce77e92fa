// The package as README.md shows it. Each other subject has a .tests file that's named for it.

import ./instructions { Local, count_up, sequence }
import ./retention
import ./test/helpers { drawing_of, ends_of_lines, program_of }

test "the README's curve draws and prints what the README says" {
  (i, ends) = (Local(0), Local(1))
  stroke = sequence([
    [:get(i), :push(200), :get(i), :subtract, :pack(2), :set(ends)],
    [:get(ends), :load(0), :push(0), :move_to],
    [:push(0), :get(ends), :load(1), :line_to],
  ])

  curve = Builder().finish(count_up(i, [:push(200)], stroke))
  expect drawing_of(curve, Options { heap_pages: 1 }).lines == List.filled_by(200, n => Line {
    from: Point { x: Word(n), y: 0 },
    to: Point { x: 0, y: Word(200 - n) },
    pen: 0,
  })

  expect "{retention.measure(curve, heap_pages: 1)}" == """
    blacklisting                      with     without
    words reachable at the end           2           2
    words of garbage retained            0           0
    most words ever retained             2           2
    pages blacklisted                    0           0
    collections                          5           5
    heap pages at the end                1           1
    """
}

test "a zigzag makes 10,000 points in a heap of 512 words" {
  (i, point) = (Local(0), Local(1))
  corner = sequence([
    [:get(i), :get(i), :push(2), :remainder, :pack(2), :set(point)],
    [:get(point), :load(0), :get(point), :load(1), :line_to],
  ])

  zigzag = Builder().finish(count_up(i, [:push(10_000)], corner))
  var machine = Machine(zigzag, Options { heap_pages: 4 })
  machine.run()
  expect ends_of_lines(machine.drawing)
    == List.filled_by(10_000, n => Point { x: Word(n), y: Word(n % 2) })
  expect machine.statistics().allocated_words == 20_000
  expect machine.statistics().peak_retained_words == 2
}

test "a program's SVG has a new path for a new pen, but not for a move that goes nowhere" {
  main = sequence([
    [:push(10), :push(0), :line_to, :push(10), :push(0), :move_to, :push(10), :push(10), :line_to],
    [:push(6), :select_pen, :push(0), :push(10), :line_to],
  ])

  svg = drawing_of(program_of(main)).svg()
  expect svg.contains(`viewBox="-1 -11 12 12"`)
  expect svg.lines().filter(line => line.starts_with("<path")) == [
    `<path stroke="#22262e" d="M0 0L10 0L10 -10"/>`,
    `<path stroke="#22262e" d="M10 -10L0 -10"/>`,
  ]
}
