// Follows a straight stretch of a program without running it, and lists the steps that do real
// work. Pushing, shuffling, and getting and setting locals only change which word is where, and
// so do calls of short procedures that don't branch, which are inlined.

import ../collector/layout { Word }
import ../instructions { Global, Op, Procedure }
import ../machine/program { Definition, Program, words_per_call }
import ./code { Call, Kind, Label, call_arguments, max_frame, max_trace_length }

// The first variables are the words of the starting frame, and each later one is a step's output.
pub type Variable = Size
pub type Value = variable(Variable) | constant(Word)

// An instruction that has no registers yet. `snapshot` is the one to go back to if it stops.
pub data Step {
  kind: Kind,
  inputs: List<Variable>,
  constants: List<Word>,
  outputs: List<Variable>,
  snapshot: Size,
}

// The stack machine's state, after `length` of the trace's instructions.
pub data Snapshot { position: Size, calls: List<Call>, frame: List<Value>, length: Size }

// `frame` is what has to be in its own registers before the last step, which goes to `targets`.
// `peak` is the largest size that the stack reaches, counting from the start of the frame.
pub data Trace {
  depth: Size,
  variables: Size,
  frame: List<Value>,
  steps: List<Step> = [],
  snapshots: List<Snapshot> = [],
  length: Size = 0,
  peak: Size = 0,
  targets: List<Label> = [],
  call: Call? = none,
}

const max_inlined_length = 80

type Tracer {
  program: read Program,
  trace: Trace,
  position: Size,
  procedure: Procedure,
  inlined: List<Call> = [],  // The calls that it's inside, on top of that procedure.
  needs_snapshot: Bool = true,
  constants: Map<Word, Variable> = Map(),

  // The words that have been read or written, and that nothing since could have changed.
  known_globals: Map<Global, Value> = Map(),
  known_words: Map<(Value, Word), Value> = Map(),
}

fn Tracer.new(program: Program, label: Label, is_metered: Bool) -> Tracer {
  frame = List.filled_by(label.depth, slot => Value.variable(slot))
  var tracer = Tracer {
    program,
    trace: Trace { depth: label.depth, variables: label.depth, frame },
    position: label.position,
    procedure: program.place_of(label.position).procedure,
  }

  if is_metered { tracer.add(:charge, [], [0, 0]) }
  tracer
}

// `is_join` says which positions are the targets of jumps.
pub fn trace_from(program: Program, is_join: [Bool], label: Label, is_metered: Bool) -> Trace {
  var tracer = Tracer(program, label, is_metered)
  while tracer.follow() {
    if not tracer.inlined.is_empty() { continue }
    is_too_long = tracer.trace.length == max_trace_length
    if is_too_long
        or (is_join[tracer.position] and not ends_soon(program.code[tracer.position..])) {
      tracer.jump_here()
      break
    }
  }

  if is_metered {
    tracer.trace.steps[0].constants = [Word(tracer.trace.length), Word(tracer.trace.peak)]
  }

  tracer.trace
}

// Returns a trace that hands over to the stack machine at once.
pub fn stop_at(program: Program, label: Label) -> Trace {
  var tracer = Tracer(program, label, is_metered: false)
  tracer.stop()
  tracer.trace
}

// A short stretch, such as a loop's condition, is copied into each trace that leads to it.
fn ends_soon(code: [Op]) -> Bool {
  control =
    code.first_items(16).first_where(op => op is :jump(_) | :jump_if_zero(_) | :call(_) | :leave)
  control is some(:jump_if_zero(_) | :leave)
}

// Returns how many instructions a call runs, if it doesn't branch and they're within the limit.
fn straight_length(program: Program, procedure: Procedure, limit: Int) -> Size? {
  var length = 0
  for op in program.code[program.procedures[procedure].entry..] {
    length += 1
    if length > limit or op is :jump(_) | :jump_if_zero(_) { return none }

    // allow(may-not-terminate): each level takes at least one from a limit of `max_inlined_length`.
    if op is :call(callee) {
      length += try straight_length(program, callee, limit - length)
    }

    if op == :leave { break }
  }

  length
}

fn Tracer.definition(self) -> Definition {
  @program.procedures[@inlined.last()?.procedure else @procedure]
}

// Returns where the innermost call's locals start.
fn Tracer.base(self) -> Size { @inlined.sum(call => Int(call.shift)) }

// Follows one instruction, and says whether the trace goes on.
fn Tracer.follow(edit self) -> Bool {
  op = @program.code[@position]
  var rest = @trace.frame.size - @operand_count(op)
  if rest < @base() + @definition().locals or not @can_follow(op, rest) {
    @stop()
    return false
  }

  operands = copy @trace.frame[rest..]
  var results = List<Value>(), next = @position + 1
  match op {
    :jump(distance) => next += distance
    :jump_if_zero(distance) => {
      @add(:branch, operands)
      return @end(rest, [next, next + distance].map(position => Label { position, depth: rest }))
    }
    :call(procedure) => {
      if not @can_inline(procedure, rest) { return @call(procedure, rest) }
      callee = @program.procedures[procedure]
      @inlined.push(Call { procedure, shift: rest - @base(), resume_at: next })
      results = operands + List.filled(callee.locals - callee.arguments, Value.constant(0))
      next = callee.entry
    }
    :leave => {
      base = @base()
      call = @inlined.pop() else return @leave(operands)
      (results, rest, next) = (operands, base, call.resume_at)
    }
    else => results = @perform(op, operands)
  }

  @trace.frame.replace_range(rest, @trace.frame.size, results)
  @trace.peak = max(@trace.peak, @trace.frame.size + words_per_call * @inlined.size)
  @position = next
  @trace.length += 1
  true
}

fn Tracer.operand_count(self, op: Op) -> Size {
  match op {
    :push(_) | :get(_) | :get_global(_) | :jump(_) => 0
    :drop | :duplicate | :set(_) | :set_global(_) | :get_global_at(_) | :jump_if_zero(_) => 1
    :allocate | :load(_) | :select_pen => 1
    :swap | :set_global_at(_) | :store(_) | :load_at | :move_to | :line_to => 2
    :add | :subtract | :multiply | :divide | :remainder | :equal | :less => 2
    :bit_and | :bit_or | :bit_xor | :shift_left | :shift_right => 2
    :store_at => 3
    :pack(size) => size
    :call(procedure) => @program.procedures[procedure].arguments
    :leave => @definition().results
  }
}

// `rest` is the size of the frame without the instruction's operands.
fn Tracer.can_follow(self, op: Op, rest: Int) -> Bool {
  match op {
    :call(procedure) if not @can_inline(procedure, rest) => {
      callee = @program.procedures[procedure]
      @inlined.is_empty() and callee.locals <= max_frame and rest + callee.results <= max_frame
    }
    :leave => @procedure != @program.main or not @inlined.is_empty()
    else => rest + 2 <= max_frame
  }
}

fn Tracer.can_inline(self, procedure: Procedure, base: Int) -> Bool {
  room = min(max_inlined_length, max_trace_length - @trace.length - 1)
  base + @program.procedures[procedure].locals <= max_frame
    and straight_length(@program, procedure, room) is not none
}

// Adds the steps for an instruction that goes on to the next, and returns what it pushes.
fn Tracer.perform(edit self, op: Op, operands: [Value]) -> List<Value> {
  match op {
    :push(word) => return [:constant(word)]
    :drop => {}
    :duplicate => return operands + operands
    :swap => return operands.reversed()
    :get(local) => return [@trace.frame[@base() + local]]
    :set(local) => {
      // A new snapshot lets go of the old word, so that the new one can have its register.
      @trace.frame[@base() + local] = operands[0]
      if @inlined.is_empty() { @needs_snapshot = true }
    }
    :get_global(global) => return [@get_global(global)]
    :set_global(global) => {
      @add(:set_global, operands, [Word.wrap(global)])
      @known_globals[global] = operands[0]
    }
    :get_global_at(first) => return [@compute(:get_global_at, operands, [Word.wrap(first)])]
    :set_global_at(first) => {
      @add(:set_global_at, operands, [Word.wrap(first)])
      @known_globals.clear()
    }
    :allocate => return [@compute(:allocate, operands)]
    :pack(_) => return [@pack(operands)]
    :load(index) => return [@load(operands[0], :constant(index))]
    :store(index) => @store(operands[0], :constant(index), operands[1])
    :load_at => return [@load(operands[0], operands[1])]
    :store_at => @store(operands[0], operands[1], operands[2])
    :move_to => @add(:move_to, operands)
    :line_to => @add(:line_to, operands)
    :select_pen => @add(:select_pen, operands)
    else => return [@compute(arithmetic_kind(op), operands)]
  }

  []
}

table arithmetic_kind(op: Op) -> Kind {
  :add         => :add
  :subtract    => :subtract
  :multiply    => :multiply
  :divide      => :divide
  :remainder   => :remainder
  :bit_and     => :bit_and
  :bit_or      => :bit_or
  :bit_xor     => :bit_xor
  :shift_left  => :shift_left
  :shift_right => :shift_right
  :equal       => :equal
  :less        => :less
  else         => panic("only arithmetic is left")
}

fn Tracer.get_global(edit self, global: Global) -> Value {
  if @known_globals.get(global) is some(value) { return value }
  value = @compute(:get_global, [], [Word.wrap(global)])
  @known_globals[global] = value
  value
}

fn Tracer.load(edit self, address: Value, index: Value) -> Value {
  :constant(k) = index else return @compute(:load_at, [address, index])
  if @known_words.get((address, k)) is some(value) { return value }
  value = @compute(:load, [address], [k])
  @known_words[(address, k)] = value
  value
}

// Any two addresses might be the same, so a store forgets every other word.
fn Tracer.store(edit self, address: Value, index: Value, word: Value) {
  @known_words.clear()
  :constant(k) = index else return @add(:store_at, [address, index, word])
  @add(:store, [address, word], [k])
  @known_words[(address, k)] = word
}

fn Tracer.pack(edit self, words: [Value]) -> Value {
  block = if words.size == 2 { @compute(:pack_two, words) } else { @pack_by_stores(words) }
  for index, word in words { @known_words[(block, Word(index))] = word }
  block
}

fn Tracer.pack_by_stores(edit self, words: [Value]) -> Value {
  // The stack machine has no state between these steps, but it needs none, as the stores can't
  // stop.
  block = @compute(:allocate, [:constant(Word(words.size))])
  for index, word in words {
    @needs_snapshot = false
    @add(:store, [block, word], [Word(index)])
  }

  block
}

fn Tracer.call(edit self, procedure: Procedure, base: Size) -> Bool {
  callee = @program.procedures[procedure]
  placed = max(base, @trace.frame.size - call_arguments)
  @add_with_own_snapshot(:call, copy @trace.frame[placed..])
  @trace.call = Call { procedure, shift: base, resume_at: @position + 1 }
  @trace.peak = max(@trace.peak, base + callee.locals + words_per_call)
  @end(placed, [
    Label { position: callee.entry, depth: callee.locals },
    Label { position: @position + 1, depth: base + callee.results },
  ])
}

fn Tracer.leave(edit self, results: [Value]) -> Bool {
  // If this stops, the stack machine's first act is to drop the locals, so any words will do.
  @trace.frame = List.filled(@definition().locals, Value.constant(0)) + results
  @add_with_own_snapshot(:leave, [])
  @trace.frame = copy results
  @end(results.size, [])
}

// Counts the instruction that ends the trace, and returns false.
fn Tracer.end(edit self, depth: Size, take targets: List<Label>) -> Bool {
  @trace.frame.truncate(depth)
  @trace.targets = targets
  @trace.length += 1
  false
}

fn Tracer.jump_here(edit self) {
  @add(:jump, [])
  @trace.targets = [Label { position: @position, depth: @trace.frame.size }]
}

fn Tracer.stop(edit self) {
  @add_with_own_snapshot(:stop, [])
  @trace.frame.clear()
}

// An earlier snapshot is no use to a last step, since the frame is put in order before it.
fn Tracer.add_with_own_snapshot(edit self, kind: Kind, inputs: [Value]) {
  variables = inputs.map(value => @variable_of(value))
  @needs_snapshot = true
  @push_step(kind, variables, [], outputs: [])
}

fn Tracer.add(edit self, kind: Kind, inputs: [Value], constants: [Word] = []) {
  @push_step(kind, inputs.map(value => @variable_of(value)), constants, outputs: [])
}

fn Tracer.compute(edit self, kind: Kind, inputs: [Value], constants: [Word] = []) -> Value {
  :variable(@push_step_with_output(kind, inputs.map(value => @variable_of(value)), constants))
}

fn Tracer.variable_of(edit self, value: Value) -> Variable {
  match value {
    :variable(variable) => variable
    :constant(word) => {
      if @constants.get(word) is some(variable) { return variable }
      variable = @push_step_with_output(:constant, [], [word])
      @constants[word] = variable
      variable
    }
  }
}

fn Tracer.push_step_with_output(
  edit self,
  kind: Kind,
  inputs: [Variable],
  constants: [Word],
) -> Variable {
  variable = @trace.variables
  @trace.variables += 1
  @push_step(kind, inputs, constants, outputs: [variable])
  variable
}

// The steps since the last effect can all be done again, so they share a snapshot.
fn Tracer.push_step(
  edit self,
  kind: Kind,
  inputs: [Variable],
  constants: [Word],
  outputs: [Variable],
) {
  if @needs_snapshot {
    @trace.snapshots.push(Snapshot {
      position: @position,
      calls: @inlined,
      frame: @trace.frame,
      length: @trace.length,
    })
  }

  @trace.steps.push(Step { kind, inputs, constants, outputs, snapshot: @trace.snapshots.size - 1 })
  @needs_snapshot = kind.has_effect
}

// Returns the variables that a step needs, to do its work or to stop.
pub fn Trace.needs_of(self, step: Step) -> List<Variable> {
  if not step.kind.may_stop { return step.inputs }
  step.inputs + variables_in(@snapshots[step.snapshot].frame)
}

pub fn variables_in(values: [Value]) -> List<Variable> {
  values.filter_map(value => if value is :variable(variable) { some(variable) } else { none })
}
