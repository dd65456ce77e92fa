// Builds a program from procedures and globals, and checks all that can be checked before it runs.

import ../collector/layout { Word }
import ../instructions { Global, Op, Procedure }

// What each unfinished call adds to the stack's size, besides its locals and working words.
pub const words_per_call = 8

// `locals` includes the arguments, and `entry` is a position in the program's code.
pub data Definition { entry: Size, arguments: Size, locals: Size, results: Size }
  where arguments <= locals

// Every jump in it stays inside its procedure, and every procedure and global that it names exists.
pub type Program {
  pub readonly code: List<Op>,
  pub readonly procedures: List<Definition>,
  pub readonly globals: List<Word>,
  pub readonly main: Procedure,
}

// An instruction, by its position in its procedure's body.
pub data Place { procedure: Procedure, instruction: Size }

Place is Shown {
  fn text(self) -> Text { "instruction {@instruction} of procedure {@procedure}" }
}

pub type BuildError =
  | not_declared(Procedure)
  | not_defined(Procedure)
  | defined_twice(Procedure)
  | bad_jump(Place)
  | no_such_procedure(Place)
  | no_such_global(Place)

BuildError is Shown {
  fn text(self) -> Text {
    match self {
      :not_declared(procedure) => "procedure {procedure} wasn't declared"
      :not_defined(procedure) => "procedure {procedure} was declared, but has no body"
      :defined_twice(procedure) => "procedure {procedure} already has a body"
      :bad_jump(place) => "{place} jumps out of its procedure"
      :no_such_procedure(place) => "{place} calls a procedure that doesn't exist"
      :no_such_global(place) => "{place} names a global that doesn't exist"
    }
  }
}

type Draft { arguments: u16, results: u16, body: List<Op>? }

pub type Builder { drafts: List<Draft>, initial_globals: List<Word> }

pub fn Builder.new() -> Builder { Builder { drafts: [], initial_globals: [] } }

// Adds a global for each of these starting values, and returns the first.
pub fn Builder.globals(edit self, words: [Word]) -> Global {
  first = Global(@initial_globals.size)
  @initial_globals.extend(words)
  first
}

// Adds a procedure, which returns when it reaches the end of its body.
pub fn Builder.procedure(edit self, arguments: u16, results: u16, body: [Op]) -> Procedure {
  @drafts.push(Draft { arguments, results, body: copy body })
  Procedure(@drafts.size - 1)
}

// Adds a procedure whose body `define` gives later, so that it can call itself.
pub fn Builder.declare(edit self, arguments: u16, results: u16) -> Procedure {
  @drafts.push(Draft { arguments, results, body: none })
  Procedure(@drafts.size - 1)
}

pub fn Builder.define(edit self, procedure: Procedure, body: [Op]) fails BuildError {
  edit draft = @drafts.get(procedure) else fail :not_declared(procedure)
  if draft.body is not none { fail :defined_twice(procedure) }
  draft.body = copy body
}

// Returns the program that starts by running `main`.
pub fn Builder.finish(take self, main: [Op]) -> Program fails BuildError {
  main_procedure = @procedure(0, 0, main)
  var code = List<Op>(), procedures = List<Definition>()
  for number, draft in @drafts {
    procedure = Procedure(number)
    body = draft.body else fail :not_defined(procedure)
    @check(procedure, body, main_procedure)

    locals = max(Int(draft.arguments), locals_used(body))
    procedures.push(Definition {
      entry: code.size,
      arguments: draft.arguments,
      locals,
      results: draft.results,
    })

    code.extend(body)
    code.push(:leave)
  }

  Program { code, procedures, globals: @initial_globals, main: main_procedure }
}

fn Builder.check(self, procedure: Procedure, body: [Op], main: Procedure) fails BuildError {
  for instruction, op in body {
    place = Place { procedure, instruction }
    match op {
      :jump(distance) | :jump_if_zero(distance) => {
        if not 0 <= instruction + 1 + distance <= body.size { fail :bad_jump(place) }
      }
      :call(callee) => if callee >= main { fail :no_such_procedure(place) }
      :get_global(global) | :set_global(global) => {
        if global >= @initial_globals.size { fail :no_such_global(place) }
      }
      else => {}
    }
  }
}

fn locals_used(body: [Op]) -> Size {
  var count = 0
  for op in body {
    if op is :get(local) | :set(local) { count = max(count, Int(local) + 1) }
  }

  count
}

// Returns the place of a position in the code.
pub fn Program.place_of(self, position: Size) -> Place {
  require position < @code.size

  procedure = @procedures.partition_point(definition => definition.entry <= position) - 1
  Place { procedure: Procedure(procedure), instruction: position - @procedures[procedure].entry }
}
