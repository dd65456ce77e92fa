import ./code { max_frame }

type Slot = Int where 0 <= it < 6

test "any shuffle of the frame is put in order, and keeps the branch's input" (
  picks: List<Slot?>,
  condition: Slot,
) {
  frame =
    picks.first_items(max_frame).map(pick => pick.map(n => Value.variable(n)) else :constant(-1))
  branch = Step { kind: :branch, inputs: [condition], constants: [], outputs: [], snapshot: 0 }
  var registers = List.filled_by(256, register => Word(register))
  for placed in assign_registers(Trace { depth: 6, variables: 6, frame, steps: [branch] }) {
    instruction = placed.instruction
    match instruction.kind {
      :move => registers[instruction.out] = registers[instruction.a]
      :constant => registers[instruction.out] = instruction.k
      else => expect registers[instruction.a] == condition
    }
  }

  for slot, pick in picks.first_items(max_frame) { expect registers[slot] == (pick else -1) }
}
