// Times a batch of large drawings. Their figures go to standard output, so that two builds can be
// compared, and their times go to the log. With arguments, it runs only the jobs that they name.

import plotter { Machine, Options, Program }
import plotter/retention
import plotter/samples
import ./programs

type Job =
  | rosette
  | dragon
  | stars
  | many_stars
  | koch
  | paths
  | rosette_report
  | stars_report
  | moved_rosette
  | grown_dragon

fn Job.run(self) {
  match self {
    :rosette => draw(samples.rosette(curves: 1000, steps: 1000))
    :dragon => draw(samples.dragon(folds: 22), Options { heap_pages: 150_000 })
    :stars => for _ in 0..30 { draw(samples.star_trails(stars: 5000)) }
    :many_stars => draw(samples.star_trails(stars: 20_000))
    :koch => draw(programs.koch(depth: 11))
    :paths => draw(programs.recent_paths(count: 50_000, kept: 40))
    :rosette_report => report(samples.rosette(curves: 1000, steps: 1000))
    :stars_report => report(samples.star_trails(stars: 5000))
    :moved_rosette => draw(samples.rosette(1000, 1000), Options { heap_start: 1 << 30 })
    :grown_dragon => draw(samples.dragon(22), Options { heap_pages: 1, max_heap_pages: 150_000 })
  }
}

fn draw(take program: Program, options: Options = Options {}) {
  var machine = Machine(program, options)
  machine.run()
  lines = machine.drawing.lines
  Console.print("{lines.size} lines, ending {lines.last_items(1)}, {machine.statistics()}")
}

fn report(program: Program) { Console.print("{retention.measure(program)}") }

fn main() -> u8 {
  jobs = Env.args().filter_map(name => Job.from_name(name))
  if jobs.size < Env.args().size {
    Log.line("usage: bench [{Job.all.map(job => job.name).join(" | ")}]...")
    return 2
  }

  for job in Job.all {
    if not jobs.is_empty() and not jobs.has(job) { continue }
    start = Clock.monotonic()
    job.run()
    Log.line("{job.name}: {(Clock.monotonic() - start).ms()} ms")
  }

  0
}
