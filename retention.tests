import ./instructions { Op }
import ./plotter { Builder, Word }
import ./samples

fn with_globals(globals: [Word], main: [Op]) -> Program {
  var builder = Builder()
  _ = builder.globals(globals)
  builder.finish(main) catch _ { panic("the test's program is well formed") }
}

test "garbage is what's kept beyond the blocks that the program can reach" {
  // The global lands on the first page, where the dropped block goes unless it's blacklisted.
  program = with_globals([65_540], [:push(100), :allocate, :drop, :push(7), :allocate, :set(0)])
  expect "{measure(program)}" == """
    blacklisting                      with     without
    words reachable at the end           7           7
    words of garbage retained            0         100
    most words ever retained             7         107
    pages blacklisted                    1           0
    collections                          2           2
    """
}

test "a number that comes after its page is in use keeps garbage either way" {
  report = measure(with_globals([], [:push(100), :allocate, :drop, :push(65_540), :set(0)]))
  expect report.reachable_words == 0 and report.with_blacklisting?.garbage_words == 100
  expect report.without_blacklisting?.garbage_words == 100
}

test "a run that the garbage crowds out is reported, if the other one fits" {
  // The dropped block and the one that it refers to take both pages, if the first is on page 0.
  link_two: List<Op> = [:push(100), :allocate, :push(100), :allocate, :store(0)]
  report = measure(with_globals([65_540], link_two + [:push(100), :allocate]), heap_pages: 2)
  expect report.with_blacklisting is not none and report.without_blacklisting is none
  expect "{report}".contains("heap full")
}

test "there's no report on a program that faults, misuses an address or never fits" {
  expect measure(with_globals([], [:drop])) fails Fault { reason: :stack_underflow, .. }
  expect measure(with_globals([], [:push(1), :allocate, :select_pen])) fails Fault {
    reason: :misused_address,
    ..,
  }

  expect measure(with_globals([], [:push(0x7fff_ffff), :allocate])) fails Fault {
    reason: :out_of_memory,
    ..,
  }
}

test "blacklisting rids the star trails of the garbage that their catalog keeps" {
  report = measure(samples.star_trails(300))
  expect report.with_blacklisting?.garbage_words == 0
  expect report.without_blacklisting is some(trial) and trial.garbage_words > 100
}
