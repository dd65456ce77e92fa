// Rewrites a trace to have fewer steps, since choosing the next costs more than most of them do.

import ../collector/layout { Word }
import ./code { Kind }
import ./divisor { reciprocal_of }
import ./trace { Step, Trace, Variable, variables_in }

pub fn fuse(edit trace: Trace) {
  embed_constants(edit trace)
  absorb_operands(edit trace)
  pair_loads(edit trace)
  combine_axes(edit trace)
  absorb_operands(edit trace)
}

// Returns how many times each variable is needed.
fn count_uses(trace: Trace) -> List<Int> {
  var uses = List.filled(trace.variables, 0)
  for step in trace.steps {
    for variable in trace.needs_of(step) { uses[variable] += 1 }
  }

  for variable in variables_in(trace.frame) { uses[variable] += 1 }
  uses
}

// Puts a constant operand in its instruction, where there's a kind for that.
fn embed_constants(edit trace: Trace) {
  var constants = List.filled<Word?>(trace.variables, none)
  for edit step in trace.steps {
    if step.kind == :constant { constants[step.outputs[0]] = step.constants[0] }
    for operand in reverse 0..step.inputs.size {
      k = constants[step.inputs[operand]] else continue
      (step.kind, step.constants) = with_constant(step.kind, operand, k) else continue
      step.inputs.remove(operand)
      break
    }
  }

  uses = count_uses(trace)
  trace.steps.retain(step => step.kind != :constant or uses[step.outputs[0]] > 0)
}

fn with_constant(kind: Kind, operand: Size, k: Word) -> (Kind, List<Word>)? {
  match (kind, operand) {
    (:add, _) => (:add_k, [k])
    (:subtract, 1) => (:add_k, [0 -% k])
    (:multiply, _) => (:multiply_k, [k])
    (:divide, 1) if k >= 1 => (:divide_k, reciprocal_of(k).list())
    (:remainder, 1) if k >= 1 => (:remainder_k, reciprocal_of(k).list() + [k])
    (:bit_and, _) => (:bit_and_k, [k])
    (:shift_left, 1) => (:multiply_k, [Word(1) <<% (k & 31)])
    (:shift_right, 1) => (:shift_right_k, [k])
    (:equal, _) => (:equal_k, [k])
    (:less, 1) => (:less_k, [k])
    (:less, 0) => (:greater_k, [k])
    (:allocate, _) => (:allocate_k, [k])
    else => none
  }
}

// The kind that does an inner step and then an outer one, where the inner's outputs are the outer's
// inputs from `operand` on. The inner's inputs take their place, and its constants come first.
table fused_kind(inner: Kind, outer: Kind, operand: Size) -> Kind? {
  :add                | :add        | 0 => :add_add
  :add                | :subtract   | 0 => :add_subtract
  :subtract           | :add        | 0 => :subtract_add
  :multiply           | :add        | 0 => :multiply_add
  :multiply_k         | :add        | 0 => :multiply_k_add
  :multiply_k         | :add_k      | 0 => :multiply_k_add_k
  :shift_right_k      | :bit_and_k  | 0 => :bit_field
  :multiply           | :divide     | 0 => :scale
  :subtract           | :multiply   | 0 => :difference_times
  :difference_times   | :divide     | 0 => :scale_difference
  :scale_difference   | :add        | 0 => :interpolate
  :multiply_k         | :divide_k   | 0 => :scale_k
  :subtract           | :multiply_k | 0 => :difference_times_k
  :subtract           | :divide_k   | 0 => :difference_over_k
  :difference_times_k | :divide_k   | 0 => :scale_difference_k
  :scale_difference_k | :add        | 0 => :interpolate_k
  :divide_k           | :add        | 0 => :add_quotient_k
  :divide_k           | :subtract   | 1 => :subtract_quotient_k
  :scale_k            | :add        | 0 => :add_scaled_k
  :scale_k            | :subtract   | 1 => :subtract_scaled_k
  :add_k              | :load_at    | 1 => :load_at_k
  :pack_two           | :pack_two   | 0 => :pack_link
  :pack_two           | :store_at   | 2 => :store_new_pair
  :load_point         | :line_to    | 0 => :line_to_point
  :equal              | :branch     | 0 => :branch_equal
  :equal_k            | :branch     | 0 => :branch_equal_k
  :less               | :branch     | 0 => :branch_less
  :less_k             | :branch     | 0 => :branch_less_k
  :greater_k          | :branch     | 0 => :branch_greater_k
  _                   | _           | _ => none
}

// Merges each step with one whose outputs nothing else needs.
fn absorb_operands(edit trace: Trace) {
  uses = count_uses(trace)
  var steps = List<Step>()
  for step in take trace.steps.take() {
    var outer = step
    if not absorb(edit steps, edit outer, uses) and outer.kind is :add | :multiply {
      outer.inputs.reverse()
      _ = absorb(edit steps, edit outer, uses)
    }

    steps.push(outer)
  }

  trace.steps = steps
}

// Takes one of the earlier steps into the outer one, and says whether any would go.
fn absorb(edit earlier: List<Step>, edit outer: Step, uses: [Int]) -> Bool {
  for operand in 0..outer.inputs.size {
    variable = outer.inputs[operand]
    at = earlier.find_last_where(step => step.outputs.first() == variable) else continue
    inner = earlier[at]
    kind = fused_kind(inner.kind, outer.kind, operand) else continue
    if not outer.inputs[operand..].starts_with(inner.outputs) { continue }
    if not can_absorb(inner, outer, uses, is_adjacent: at == earlier.size - 1) { continue }

    if inner.kind.has_effect { outer.snapshot = inner.snapshot }
    outer.kind = kind
    outer.inputs.replace_range(operand, operand + inner.outputs.size, inner.inputs)
    outer.constants = inner.constants + outer.constants
    earlier.remove(at)
    return true
  }

  false
}

fn can_absorb(inner: Step, outer: Step, uses: [Int], is_adjacent: Bool) -> Bool {
  // The merged step goes back to before the effect if it stops, so the snapshot that followed that
  // is dropped, along with its use of the output.
  if inner.kind.has_effect {
    return is_adjacent and outer.kind.has_effect and uses[inner.outputs[0]] == 2
  }

  // A step that may stop can't be put off until after an effect.
  inner.outputs.all(output => uses[output] == 1)
    and (not inner.kind.may_stop or inner.snapshot == outer.snapshot)
}

// Reads two neighboring words, such as a point's x and y, when the first of them is wanted.
fn pair_loads(edit trace: Trace) {
  var steps = List<Step>(), after_store = 0
  for step in trace.steps {
    if may_change_a_block(step.kind) { after_store = steps.size }
    match steps[after_store..].find_where(earlier => are_neighbors(earlier, step)) {
      some(at) => steps[after_store + at] = paired(steps[after_store + at], step)
      none => steps.push(step)
    }
  }

  trace.steps = steps
}

// A load can't be moved ahead of such a step, since any two addresses might be in the same block.
// Every effect counts, unless it's listed here as leaving the existing blocks alone.
fn may_change_a_block(kind: Kind) -> Bool {
  match kind {
    :set_global | :set_global_at => false
    :allocate | :allocate_k | :pack_two | :pack_link => false
    :move_to | :line_to | :line_to_point | :select_pen => false
    else => kind.has_effect
  }
}

fn paired(first: Step, second: Step) -> Step {
  index = min(index_of(first), index_of(second))
  Step {
    ..first,
    kind: if first.kind != :load {
      :load_pair_at
    } else if index == 0 {
      :load_point
    } else {
      :load_pair
    },
    constants: [Word(index)],
    outputs: if index == index_of(first) {
      first.outputs + second.outputs
    } else {
      second.outputs + first.outputs
    },
  }
}

fn are_neighbors(a: Step, b: Step) -> Bool {
  is_load(a) and is_load(b) and a.inputs == b.inputs and (index_of(a) - index_of(b)).abs() == 1
}

fn is_load(step: Step) -> Bool { step.kind is :load | :load_at | :load_at_k }

// Returns the constant part of a load's index.
fn index_of(load: Step) -> Int {
  if load.kind == :load_at { 0 } else { load.constants[0] }
}

table point_kind(kind: Kind) -> Kind? {
  :add           => :add_points
  :subtract      => :subtract_points
  :interpolate   => :between
  :interpolate_k => :between_k
  else           => none
}

// Finds where two points are read only to do the same to their xs as to their ys.
fn combine_axes(edit trace: Trace) {
  var at = 0
  while at < trace.steps.size {
    (positions, combined) = axes_from(trace, at) else {
      at += 1
      continue
    }

    // The last of the four steps has all that the others need.
    [first, second, third, last] = positions.sorted() else panic("there are four")
    trace.steps[last] = combined
    for position in [third, second, first] { trace.steps.remove(position) }
    at = first
  }
}

// If the step at a position works on the xs of two points, returns the positions of the steps that
// read those and work on both axes, and one step that does all of it.
fn axes_from(trace: Trace, x_at: Size) -> (List<Int>, Step)? {
  x = trace.steps[x_at]
  kind = try point_kind(x.kind)
  a_at = try trace.steps.find_where(step => reads_point(step, x: x.inputs[0]))
  b_at = try trace.steps.find_where(step => reads_point(step, x: x.inputs[1]))
  (a, b) = (trace.steps[a_at], trace.steps[b_at])

  // An interpolation's last input is where it starts from, which has to be b.
  is_between = kind is :between | :between_k
  shared = if is_between { x.inputs[2..x.inputs.size - 1] } else { x.inputs[2..] }
  y_at = try trace.steps.find_where(step => {
    step.kind == x.kind
      and step.constants == x.constants
      and step.inputs == axis_inputs(a, b, 1, shared, is_between)
  })

  if a_at == b_at or x.inputs != axis_inputs(a, b, 0, shared, is_between) { return none }
  positions: List<Int> = [a_at, b_at, x_at, y_at]
  if positions.any(position => trace.steps[position].snapshot != x.snapshot) { return none }

  uses = count_uses(trace)
  if a.outputs.any(output => uses[output] != 1) { return none }
  if b.outputs.any(output => uses[output] != 1 + Int(is_between)) { return none }

  // The earlier axis is put off until the later one, so nothing between may need it.
  (earlier, later) = (min(x_at, y_at), max(x_at, y_at))
  early_output = trace.steps[earlier].outputs[0]
  if trace.steps[earlier..later].any(step => step.inputs.has(early_output)) { return none }

  outputs = x.outputs + trace.steps[y_at].outputs
  (positions, Step { ..x, kind, inputs: a.inputs + b.inputs + shared, outputs })
}

fn reads_point(step: Step, x: Variable) -> Bool {
  step.kind == :load_point and step.outputs[0] == x
}

fn axis_inputs(
  a: Step,
  b: Step,
  axis: Size,
  shared: [Variable],
  is_between: Bool,
) -> List<Variable> {
  var inputs: List<Variable> = [a.outputs[axis], b.outputs[axis]]
  inputs.extend(shared)
  if is_between { inputs.push(b.outputs[axis]) }
  inputs
}
