// The package as README.md shows it. Each other subject has a .tests file that's named for it.

import ./instructions { Local, count_up, sequence }
import ./test/helpers { ends_of_lines }

test "the README's zigzag makes 10,000 points in a heap of 512 words" {
  (i, point) = (Local(0), Local(1))
  corner = sequence([
    [:get(i), :get(i), :push(2), :remainder, :pack(2), :set(point)],
    [:get(point), :load(0), :get(point), :load(1), :line_to],
  ])

  zigzag = Builder().finish(count_up(i, [:push(10_000)], corner))
  var machine = Machine(zigzag, Options { heap_pages: 4 })
  machine.run()
  expect ends_of_lines(machine.drawing)
    == List.filled_by(10_000, n => Point { x: Word(n), y: Word(n % 2) })
  expect machine.statistics().allocated_words == 20_000
  expect machine.statistics().peak_retained_words == 2
}
