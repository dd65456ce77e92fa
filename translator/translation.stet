// Translates the parts of a program that a machine reaches, and links their traces together.

import ../collector/layout { Word }
import ../machine/program { Program }
import ./code { Call, Checkpoint, Instruction, Label, Register, max_frame }
import ./fusion { fuse }
import ./registers { assign_registers }
import ./trace { Trace, stop_at, trace_from }

// A position is translated for the first depth that it's reached with. If a loop makes the stack
// grow, its other passes are left to the stack machine.
type Entry { depth: u8, start: u32, is_worth_entering: Bool }

// Handing over to the engine and back takes about as long as this many of the stack machine's
// steps.
const handover_steps = 16

// A field of an instruction that still has to be given the start of its target.
type Link { instruction: Size, is_second: Bool, target: Label }

pub type Translation {
  // Whether each trace first checks that there are steps left for it, and room on the stack.
  pub readonly is_metered: Bool,
  pub readonly code: List<Instruction> = [],
  pub readonly calls: List<Call> = [],
  checkpoints: List<Checkpoint?> = [],
  peak: Size = 0,  // The highest of its traces' peaks.
  is_join: List<Bool>,
  entries: List<Entry?>,
}

pub fn Translation.new(program: Program, is_metered: Bool) -> Translation {
  var is_join = List.filled(program.code.size, false)
  for position, op in program.code {
    if op is :jump(distance) | :jump_if_zero(distance) { is_join[position + 1 + distance] = true }
  }

  Translation { is_metered, is_join, entries: List.filled(program.code.size, none) }
}

// Says whether a label has register code that's worth running, or is still to be translated.
pub inline fn Translation.may_start_at(self, label: Label) -> Bool {
  entry = @entries[label.position] else return label.depth <= max_frame
  entry.is_worth_entering and entry.depth == label.depth
}

// Returns where a label's register code starts, if it has any that's worth running.
pub fn Translation.start_of(edit self, program: Program, label: Label) -> Size? {
  if not @may_start_at(label) { return none }
  if @entries[label.position] is none { @translate_all_from(program, label) }
  if @may_start_at(label) { Int(try @entries[label.position]?.start) } else { none }
}

// Returns how much of the stack has to be free from the start of a frame, before any of this code
// is run in it. Metered code checks for itself.
pub inline fn Translation.headroom(self) -> Size {
  if @is_metered { 0 } else { @peak }
}

pub fn Translation.checkpoint_of(self, instruction: Size) -> read Checkpoint {
  @checkpoints[instruction] else panic("an instruction that stops has a checkpoint")
}

fn Translation.translate_all_from(edit self, program: Program, label: Label) {
  var links = List<Link>()
  _ = @translate(program, label, edit links)
  while links.pop() is some(link) {
    start = Word(@translate(program, link.target, edit links))
    edit instruction = @code[link.instruction]
    if link.is_second { instruction.n = start } else { instruction.m = start }
  }
}

// Returns where a label's trace starts, and adds the trace if it's new.
fn Translation.translate(
  edit self,
  program: Program,
  label: Label,
  edit links: List<Link>,
) -> Size {
  start = @code.size
  match @entries[label.position] {
    some(entry) if entry.depth == label.depth => return entry.start
    some(_) => @add(program, stop_at(program, label), edit links)
    none => {
      trace = trace_from(program, @is_join, label, @is_metered)
      is_worth_entering = not trace.targets.is_empty() or trace.length > handover_steps
      @entries[label.position] = Entry {
        depth: u8(label.depth),
        start: u32(start),
        is_worth_entering,
      }

      @add(program, trace, edit links)
    }
  }

  start
}

fn Translation.add(edit self, program: Program, take trace: Trace, edit links: List<Link>) {
  @peak = max(@peak, trace.peak)
  fuse(edit trace)
  for placed in take assign_registers(trace) {
    @code.push(placed.instruction)
    @checkpoints.push(placed.checkpoint)
  }

  last = @code.size - 1
  for i, target in trace.targets {
    links.push(Link { instruction: last, is_second: i == 1, target })
  }

  call = trace.call else return
  callee = program.procedures[call.procedure]
  @code[last] = Instruction {
    ..@code[last],
    out: Register(trace.frame.size),
    second_out: Register(call.shift + callee.arguments),
    d: Register(call.shift),
    e: u8(callee.locals - callee.arguments),
    k: Word(@calls.size),
  }

  @calls.push(call)
}
