// Makes the report on recursions that make a path in each call and keep none, within limits on
// memory.

import plotter { Builder, Fault, Place }
import tasks
import plotter/instructions { Code, Op, when }
import plotter/retention

// Moving the address is what has the report use its reference machine.
fn dropped_path(size: u16) -> Code {
  List.filled(size, Op.push(7)) + [:pack(size), :push(1), :add, :drop]
}

fn runaway_overflows() -> Bool {
  var builder = Builder()
  turn = builder.declare(arguments: 0, results: 0)
  builder.define(turn, dropped_path(50) + [:call(turn)])
  _ = retention.measure(builder.finish([:call(turn)])) catch Fault(fault) {
    place = Place { procedure: turn, instruction: 48 }
    return fault == Fault { reason: :stack_overflow, place }
  }

  false
}

fn recursion_keeps_nothing() -> Bool {
  var builder = Builder()
  turn = builder.declare(arguments: 1, results: 0)
  go_deeper: Code = [:get(0), :push(1), :subtract, :call(turn)]
  builder.define(turn, when([:get(0)], dropped_path(5000) + go_deeper))
  report = retention.measure(builder.finish([:push(20_000), :call(turn)]))
  report.reachable_words == 0
    and report.with_blacklisting?.garbage_words == 0
    and report.without_blacklisting?.garbage_words == 0
}

fn main() -> u8 {
  results = [
    tasks.isolated(tasks.Limits { memory: 50_000_000 }, recursion_keeps_nothing),
    tasks.isolated(tasks.Limits { memory: 500_000_000 }, runaway_overflows),
  ]

  if results.has(false) { 1 } else { 0 }
}
