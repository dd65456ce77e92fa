// Makes the report on programs that allocate far more than they keep, within a limit on memory.

import plotter { Builder }
import tasks
import plotter/instructions { Code, count_up }
import plotter/retention

const memory_limit = 32 << 20

fn fits(name: Str, main: Code, reachable_words: Size) -> Bool {
  program = Builder().finish(main)
  limits = tasks.Limits { memory: memory_limit }
  report = tasks.isolated(limits, () => retention.measure(program)) catch tasks.StopReport(stop) {
    Log.line("{name}: {stop}")
    return false
  }

  Console.print("{name}: {report.reachable_words} words reachable")
  report.reachable_words == reachable_words
}

fn main() -> u8 {
  read_second_word: Code = [:push(1000), :allocate, :push(1), :add, :load(0), :select_pen]
  if fits("second words", count_up(0, [:push(200_000)], read_second_word), 0) { 0 } else { 1 }
}
