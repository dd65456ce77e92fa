// Measures how much garbage the collector keeps, with and without blacklisting.

pub module

import ./machine/reference
import ./machine/tagged_run { Run, run }
import ./plotter { Fault, Options, PageCount, Program, Statistics }

// One run, followed by a collection. `garbage_words` is what that kept and the program can't reach.
pub data Trial { garbage_words: Size, statistics: Statistics }

// A trial is none if it ran out of memory.
pub data Report { reachable_words: Size, with_blacklisting: Trial?, without_blacklisting: Trial? }

// Runs a program with blacklisting and without it, with a tag on each word that tells addresses
// from numbers, and so finds what's really reachable at the end. If the program calculates with
// addresses, that takes another run, on a slow machine that checks each use of one. That machine
// frees nothing, so it needs memory for all that the program allocates.
//
// It fails if the program has a fault, misuses an address, or runs out of memory both ways.
pub fn measure(program: Program, heap_pages: PageCount = Options {}.heap_pages) -> Report
    fails Fault {
  with_blacklisting = run(program, Options { heap_pages, is_blacklisting: true }) catch fault {
    if fault.reason != :out_of_memory { fail fault }
    none
  }

  without_blacklisting = if with_blacklisting?.has_ever_blacklisted == false {
    with_blacklisting  // Blacklisting did nothing, so a second run would be just the same.
  } else {
    run(program, Options { heap_pages, is_blacklisting: false }) catch fault {
      if fault.reason != :out_of_memory or with_blacklisting is none { fail fault }
      none
    }
  }

  finished = with_blacklisting else without_blacklisting
  reachable_words = finished?.reachable_words else reachable_on_reference(program)
  Report {
    reachable_words,
    with_blacklisting: with_blacklisting.map(run => trial(run, reachable_words)),
    without_blacklisting: without_blacklisting.map(run => trial(run, reachable_words)),
  }
}

fn reachable_on_reference(program: Program) -> Size fails Fault {
  exact = reference.run(program) else panic("no program runs for 2^63 steps")
  if exact.fault is some(fault) { fail fault }
  exact.reachable_words
}

fn trial(run: Run, reachable_words: Size) -> Trial {
  Trial {
    garbage_words: run.statistics.retained_words - reachable_words,
    statistics: run.statistics,
  }
}

Report is Shown {
  fn text(self) -> Text {
    lines = [
      columns("blacklisting", "with", "without"),
      @row("words reachable at the end", _ => @reachable_words),
      @row("words of garbage retained", trial => trial.garbage_words),
      @row("most words ever retained", trial => trial.statistics.peak_retained_words),
      @row("pages blacklisted", trial => trial.statistics.blacklisted_pages),
      @row("collections", trial => trial.statistics.collections),
    ]

    lines.join("\n")
  }
}

fn Report.row(self, title: Str, figure: fn(Trial) -> Int) -> Text {
  columns(title, cell(@with_blacklisting, figure), cell(@without_blacklisting, figure))
}

fn cell(trial: Trial?, figure: fn(Trial) -> Int) -> Text {
  if trial is some(finished) { figure(finished).with_commas() } else { "heap full" }
}

fn columns(title: Str, first: Str, second: Str) -> Text {
  "{title.pad_end(26)} {first.pad_start(11)} {second.pad_start(11)}"
}
