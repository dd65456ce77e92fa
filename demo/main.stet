// With no arguments, this times the sample drawings and reports the garbage that each retains. With
// the name of one, it prints that drawing as SVG.

import plotter { Machine, Program }
import plotter/retention
import plotter/samples

type Sample = dragon | rosette | stars

fn Sample.program(self) -> Program {
  match self {
    :dragon => samples.dragon(folds: 13)
    :rosette => samples.rosette(curves: 240, steps: 500)
    :stars => samples.star_trails(stars: 1000)
  }
}

fn print_report(sample: Sample) {
  program = sample.program()
  var machine = Machine(program)
  start = Clock.monotonic()
  machine.run()
  elapsed = Clock.monotonic() - start

  lines = machine.drawing.lines.size.with_commas()
  allocations = machine.statistics().allocations.with_commas()
  Console.print("{sample.name}: {lines} lines and {allocations} allocations in {elapsed.ms()} ms")
  Console.print("{retention.measure(program)}\n")
}

fn main() -> u8 {
  arguments = Env.args()
  if arguments.is_empty() {
    for sample in Sample.all { print_report(sample) }
    return 0
  }

  if arguments is [name] and Sample.from_name(name) is some(sample) {
    var machine = Machine(sample.program())
    machine.run()
    Console.print(machine.drawing.svg())
    return 0
  }

  Log.line("usage: demo [dragon | rosette | stars]")
  2
}
