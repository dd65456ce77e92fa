// Measures how much garbage the collector keeps, with and without blacklisting.

pub module

import ./machine/report_runs { Run, run }
import ./plotter { Fault, HeapStart, Options, PageCount, Program, Statistics }

// One run, followed by a collection. `garbage_words` is what that kept and the program can't reach.
pub data Trial { garbage_words: Size, statistics: Statistics }

// A trial is none if it ran out of memory.
pub data Report { reachable_words: Size, with_blacklisting: Trial?, without_blacklisting: Trial? }

// Runs a program with blacklisting and without it. A tag on each word tells addresses from numbers,
// and so finds what's really reachable at the end. If the program calculates with addresses, it's
// run beside a slow machine that checks each use of one.
//
// It fails with the program's first fault or misuse of an address, unless the program runs out of
// memory both ways before that. Each run may take `max_steps` steps, as `run_for` counts them, and
// it's a fault to need more. The other settings are those of `Options`, and are refused as they
// are.
pub fn measure(
  program: Program,
  heap_pages: PageCount = Options {}.heap_pages,
  stack_words: Size = Options {}.stack_words,
  max_steps: Size? = none,
  heap_start: HeapStart = Options {}.heap_start,
  max_heap_pages: PageCount? = none,
) -> Report fails Fault {
  options = Options { heap_pages, is_blacklisting: true, stack_words, heap_start, max_heap_pages }
  first = run(program, options, max_steps) catch fault {
    if fault.reason != :out_of_memory { fail fault }
    none
  }

  second = run_second(
    program,
    Options { ..options, is_blacklisting: false },
    max_steps,
    first,
  ) catch fault {
    if fault.reason != :out_of_memory or first is none { fail fault }
    none
  }

  finished = first else second else panic("one of the runs had room")
  Report {
    reachable_words: finished.reachable_words,
    with_blacklisting: first.map(trial),
    without_blacklisting: second.map(trial),
  }
}

fn run_second(program: Program, options: Options, max_steps: Size?, with_blacklisting: Run?) -> Run
    fails Fault {
  first = with_blacklisting else return run(program, options, max_steps)

  // If blacklisting did nothing, a second run would be just the same.
  if first.has_ever_blacklisted { first.again(program, options) } else { first }
}

fn trial(run: Run) -> Trial {
  Trial {
    garbage_words: run.statistics.retained_words - run.reachable_words,
    statistics: run.statistics,
  }
}

Report is Shown {
  fn text(self) -> Text {
    lines = [
      columns("blacklisting", "with", "without"),
      @row("words reachable at the end", _ => @reachable_words),
      @row("words of garbage retained", trial => trial.garbage_words),
      @row("most words ever retained", trial => trial.statistics.peak_retained_words),
      @row("pages blacklisted", trial => trial.statistics.blacklisted_pages),
      @row("collections", trial => trial.statistics.collections),
      @row("heap pages at the end", trial => trial.statistics.heap_pages),
    ]

    lines.join("\n")
  }
}

fn Report.row(self, title: Str, figure: fn(Trial) -> Int) -> Text {
  columns(title, cell(@with_blacklisting, figure), cell(@without_blacklisting, figure))
}

fn cell(trial: Trial?, figure: fn(Trial) -> Int) -> Text {
  if trial is some(finished) { figure(finished).with_commas() } else { "heap full" }
}

fn columns(title: Str, first: Str, second: Str) -> Text {
  "{title.pad_end(26)} {first.pad_start(11)} {second.pad_start(11)}"
}
