// Runs a program just as the real machine would, but with a tag on each word.

import ../collector/cell { Cell, Tagged }
import ../collector/heap { Statistics }
import ../collector/layout { Word }
import ./faults { Fault }
import ./interpreter { Machine, Options }
import ./program { Program }

// `reachable_words` is none if the program did something with an address that tags can't follow.
pub data Run { statistics: Statistics, has_ever_blacklisted: Bool, reachable_words: Size? }

// Runs the program to its end, and then collects once more.
pub fn run(program: Program, options: Options) -> Run fails Fault {
  var machine = Machine<Tagged>.new(program, options)
  machine.run()
  if not machine.is_in_doubt() { return finish(machine) }

  var untagged = Machine<Word>.new(program, options)
  untagged.run()
  finish(untagged)
}

fn finish<C: Cell>(take machine: Machine<C>) -> Run {
  machine.collect()
  Run {
    statistics: machine.statistics(),
    has_ever_blacklisted: machine.has_ever_blacklisted(),
    reachable_words: machine.reachable_words(),
  }
}
