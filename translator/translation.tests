import ../instructions { Op, count_up }
import ../machine/program { Builder }
import ./code { Kind }

fn translated(main: [Op]) -> Translation {
  program = Builder().finish(main)
  var translation = Translation(program, is_metered: false)
  expect translation.start_of(program, Label { position: 0, depth: 1 }) == 0
  expect translation.start_of(program, Label { position: 0, depth: 2 }) is none
  translation
}

test "a loop is one trace that leads back to itself" {
  code = translated(count_up(0, [:push(9)], [:get(0), :select_pen])).code
  expect code.count(instruction => instruction.kind == :select_pen) == 1
  expect code[code[code.size - 1].m].kind == :select_pen
}

test "a loop that grows the stack stops after one pass" {
  code = translated(count_up(0, [:push(9)], [:get(0)])).code
  expect code.last_items(2).map(instruction => instruction.kind) == [Kind.stop, :stop]
}
