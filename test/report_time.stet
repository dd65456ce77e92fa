// Makes the report on a program that's deep in calls while it makes garbage, within a time limit.

import plotter { Builder }
import tasks
import plotter/instructions { sequence, when }
import plotter/retention

// It takes a second or two, so only a change in how the work grows should reach this.
const time_limit = 20s

fn main() {
  var builder = Builder()
  levels_left = builder.globals([500_000])
  descend = builder.declare(arguments: 0, results: 0)

  // Moving the address is what has the report use its reference machine.
  builder.define(descend, when([:get_global(levels_left)], sequence([
    [:get_global(levels_left), :push(1), :subtract, :set_global(levels_left)],
    [:push(100), :allocate, :push(1), :add, :drop, :call(descend)],
  ])))

  program = builder.finish([:call(descend)])
  limits = tasks.Limits { cpu: :total(time_limit) }
  Console.print("{tasks.isolated(limits, () => retention.measure(program, heap_pages: 4))}")
}
