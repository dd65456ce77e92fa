// Small programs, and ways to run them, that the .tests files and the scripts here share.

import plotter { Builder, Drawing, Fault, Machine, Options, Place, Point, Program, Reason, Word }
import plotter/instructions { Code, Op, Procedure, count_up }

// Returns a program whose only procedure is `main`.
pub fn program_of(main: [Op], globals: [Word] = []) -> Program {
  var builder = Builder()
  _ = builder.globals(globals)
  builder.finish(main) catch error { panic("a test's program is well formed, but {error}") }
}

pub fn zeros(count: Size) -> List<Word> { List.filled(count, Word(0)) }

// Counts its passes in local 0.
pub fn repeated(times: Word, body: [Op]) -> Code { count_up(0, [:push(times)], body) }

// Makes a linked list of pairs, which local 1 holds. It takes 13 steps for each link, and 6 more.
pub fn chain(links: Word) -> Code { repeated(links, [:push(0), :get(1), :pack(2), :set(1)]) }

pub const drop_chain: Code = [:push(0), :set(1)]

// -> point
pub const new_point: Code = [:push(7), :push(7), :pack(2)]

// point -> x y
pub const coordinates: Code = [:duplicate, :load(0), :swap, :load(1)]

// address -> the next address
// Tags can't follow this, so it has the report run the whole program beside its reference machine.
pub const move_address: Code = [:push(1), :add]

// Packs a path, moves its address and drops it.
pub fn moved_path(size: u16) -> Code {
  List.filled(size, Op.push(7)) + [:pack(size)] + move_address + [:drop]
}

// A way to begin a program for each of the report's two methods, with the method's name.
pub const report_openings: List<(Text, Code)> = [
  ("tags", [:push(2), :allocate, :drop]),
  ("the reference", [:push(2), :allocate] + move_address + [:drop]),
]

pub fn fault_at(reason: Reason, instruction: Size, procedure: Procedure = 0) -> Fault {
  Fault { reason, place: Place { procedure, instruction } }
}

pub fn fault_of<R>(action: fn() -> R fails Fault) -> Fault? {
  _ = action() catch fault { return fault }
  none
}

pub fn drawing_of(program: Program, options: Options = Options {}) -> Drawing {
  var machine = Machine(program, options)
  machine.run()
  machine.drawing
}

pub fn ends_of_lines(drawing: Drawing) -> List<Point> { drawing.lines.map(line => line.to) }
