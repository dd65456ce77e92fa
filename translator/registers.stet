// Gives each of a trace's variables a register, and puts the frame in order at the trace's end.

import ../collector/layout { Word }
import ./code { Checkpoint, Instruction, Kind, Register, Source }
import ./trace { Snapshot, Step, Trace, Value, Variable, variables_in }

// Each instruction that may stop has a checkpoint.
pub data Placed { instruction: Instruction, checkpoint: Checkpoint? }

type Assignment {
  trace: read Trace,
  register_of: List<Register>,
  last_use: List<Int>,  // For each variable, the last step that needs it, or -1.
  busy_until: [Int; 256] = [-1; 256],
  code: List<Placed> = [],
}

pub fn assign_registers(trace: Trace) -> List<Placed> {
  var assignment = Assignment {
    trace,
    register_of: List.filled(trace.variables, Register(0)),
    last_use: last_uses(trace),
  }

  for variable in 0..trace.depth { assignment.put(variable, variable, after: -1) }
  for at, step in trace.steps {
    if at == trace.steps.size - 1 { assignment.put_frame_in_order(step.inputs) }
    for variable in step.outputs {
      assignment.put(variable, assignment.choose(variable, at), at)
    }

    assignment.emit(step)
  }

  assignment.merge_count()
  assignment.code
}

// Merges the step that ends a counted loop with the branch that follows it.
fn Assignment.merge_count(edit self) {
  branch = @code[@code.size - 1].instruction
  kind: Kind = match branch.kind {
    :branch_less if branch.a != branch.b => :count_to
    :branch_less_k => :count_to_k
    else => return
  }

  count = Instruction { kind: :add_k, out: branch.a, a: branch.a, k: 1 }
  for at in reverse 0..@code.size - 1 {
    instruction = @code[at].instruction
    if instruction == count {
      @code.remove(at)
      @code[@code.size - 1].instruction.kind = kind
      return
    }

    if instruction.kind != :move or branch.a == instruction.a or branch.a == instruction.out {
      return
    }
  }
}

fn last_uses(trace: Trace) -> List<Int> {
  var last_use = List.filled(trace.variables, -1)
  for at, step in trace.steps {
    for variable in trace.needs_of(step) { last_use[variable] = at }
  }

  for variable in variables_in(trace.frame) { last_use[variable] = trace.steps.size - 1 }
  last_use
}

// Even an output that nothing needs is written, so it can't share with its step's other output.
fn Assignment.put(edit self, variable: Variable, register: Size, after: Int) {
  @register_of[variable] = Register(register)
  @busy_until[register] = max(@last_use[variable], after + 1)
}

// An instruction reads all of its inputs first, so it may write to one that it's the last to need.
fn Assignment.choose(self, variable: Variable, at: Size) -> Size {
  for slot, value in @trace.frame {
    if value == :variable(variable) and @busy_until[slot] <= at { return slot }
  }

  @spare_register(at)
}

fn Assignment.spare_register(self, at: Int) -> Size {
  first = @trace.frame.size
  free = @busy_until[first..].find_where(until => until <= at)
  first + (free else panic("a trace has fewer variables than there are registers"))
}

type Move { to: Size, from: Register }

// Moves each word of the frame to its own register, without losing the last step's inputs.
fn Assignment.put_frame_in_order(edit self, inputs: [Variable]) {
  frame = @trace.frame
  before_last = @trace.steps.size - 2
  for variable in inputs {
    if @register_of[variable] < frame.size and not frame.has(:variable(variable)) {
      spare = @spare_register(before_last)
      @emit_move(spare, @register_of[variable])
      @put(variable, spare, before_last)
    }
  }

  var moves = List<Move>()
  for slot, value in frame {
    if value is :variable(variable) and @register_of[variable] != slot {
      moves.push(Move { to: slot, from: @register_of[variable] })
    }
  }

  @move_all_at_once(moves, spare: @spare_register(before_last))
  for slot, value in frame {
    match value {
      :variable(variable) => @register_of[variable] = Register(slot)
      :constant(k) => @emit_plain(Instruction { kind: :constant, out: Register(slot), k })
    }
  }
}

fn Assignment.move_all_at_once(edit self, take moves: List<Move>, spare: Size) {
  while not moves.is_empty() {
    if moves.find_where(move => not moves.any(other => other.from == move.to)) is some(at) {
      move = moves.swap_remove(at)
      @emit_move(move.to, move.from)
      continue
    }

    // Only cycles are left, so one is broken by setting a word aside.
    blocked = moves[0].from
    @emit_move(spare, blocked)
    moves[0].from = Register(spare)
  }
}

fn Assignment.emit_move(edit self, to: Size, from: Register) {
  @emit_plain(Instruction { kind: :move, out: Register(to), a: from })
}

fn Assignment.emit_plain(edit self, instruction: Instruction) {
  @code.push(Placed { instruction, checkpoint: none })
}

fn Assignment.emit(edit self, step: Step) {
  [out, second_out, ..] = @registers(step.outputs)
  [a, b, c, d, e] = @registers(step.inputs)
  var constants = [Word(0); 3]
  constants[..step.constants.size].copy_from(step.constants)
  [k, m, n] = constants

  @code.push(Placed {
    instruction: Instruction { kind: step.kind, out, second_out, a, b, c, d, e, k, m, n },
    checkpoint: if step.kind.may_stop {
      @checkpoint(@trace.snapshots[step.snapshot])
    } else {
      none
    },
  })
}

// The fields that a step doesn't use are 0.
fn Assignment.registers(self, variables: [Variable]) -> [Register; 5] {
  var registers = [Register(0); 5]
  for i, variable in variables { registers[i] = @register_of[variable] }
  registers
}

fn Assignment.checkpoint(self, snapshot: Snapshot) -> Checkpoint {
  Checkpoint {
    position: snapshot.position,
    calls: snapshot.calls,
    frame: snapshot.frame.map(value => @source_of(value)),
    steps_undone: @trace.length - snapshot.length,
  }
}

fn Assignment.source_of(self, value: Value) -> Source {
  match value {
    :variable(variable) => :register(@register_of[variable])
    :constant(word) => :constant(word)
  }
}
