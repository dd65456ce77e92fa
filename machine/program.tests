test "procedures are laid end to end, each with the locals that it names" {
  var builder = Builder()
  later = builder.declare(arguments: 2, results: 1)
  first = builder.procedure(arguments: 1, results: 0, [:call(later), :set(3)])
  builder.define(later, [:get(0)])
  program = builder.finish([:call(first)])

  expect program.code == [:get(0), :leave, :call(later), :set(3), :leave, :call(first), :leave]
  expect program.procedures.map(each_one => (each_one.entry, each_one.locals))
    == [(0, 2), (2, 4), (5, 0)]
  expect program.place_of(4) == Place { procedure: first, instruction: 2 }
  expect program.place_of(5) == Place { procedure: program.main, instruction: 0 }
}

test "globals are numbered in the order that they're added" {
  var builder = Builder()
  expect builder.globals([7, 8]) == 0 and builder.globals([9]) == 2
  expect builder.finish([:get_global(2)]).globals == [7, 8, 9]
}

test "a jump may go to either end of its procedure, and no further" {
  expect Builder().finish([:drop, :jump(-2), :jump_if_zero(0)]) succeeds
  expect Builder().finish([:drop, each(Op.jump(1), :jump_if_zero(-3))]) fails :bad_jump(Place {
    procedure: 0,
    instruction: 1,
  })
}

test "what an instruction names has to exist" {
  expect Builder().finish([:call(0)]) fails :no_such_procedure(_)
  expect Builder().finish([each(Op.get_global(0), :set_global(0))]) fails :no_such_global(_)
}

test "a procedure needs exactly one body" {
  var builder = Builder()
  expect builder.define(0, []) fails :not_declared(0)
  procedure = builder.declare(0, 0)
  expect (copy builder).finish([]) fails :not_defined(0)
  builder.define(procedure, [])
  expect builder.define(procedure, []) fails :defined_twice(0)
}

fn error_text(take builder: Builder, main: [Op]) -> Text? {
  _ = builder.finish(main) catch error { return "{error}" }
  none
}

test "a build error says what's wrong, and where" {
  var builder = Builder()
  expect error_text(builder, [:jump(1)])
    == "instruction 0 of procedure 0 jumps out of its procedure"
  _ = builder.declare(0, 0)
  expect error_text(builder, []) == "procedure 0 was declared, but has no body"
}
