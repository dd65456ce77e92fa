// Register code, which a program's loops are translated into so that they run faster.
//
// Register n is word n of the running procedure's frame, which is its locals and then its stack.
// That's only kept true between traces, which are the straight stretches of the code. Inside one, a
// word may be in any register, or be a constant that's in none.
//
// Register code never faults or collects. An instruction that would have to stops instead, before
// it has changed anything. Its checkpoint then rebuilds the real stack as it was a little earlier,
// and the stack machine goes on from there.

import ../collector/layout { Word }
import ../instructions { Procedure }

pub type Register = u8

// Code with a larger frame is left to the stack machine. The other registers are for a trace's
// intermediate results, of which each of its instructions makes at most one.
pub const max_frame = 96
pub const max_trace_length = 150

// `a` to `e` are the registers that it reads, and `k`, `m` and `n` are constants.
pub data Instruction {
  kind: Kind,
  out: Register = 0,
  second_out: Register = 0,
  a: Register = 0,
  b: Register = 0,
  c: Register = 0,
  d: Register = 0,
  e: Register = 0,
  k: Word = 0,
  m: Word = 0,
  n: Word = 0,
}

// An effect is something that mustn't be done again after a stop.
pub table Kind        | may_stop: Bool | has_effect: Bool {
  // Starts a metered trace. It takes k steps from the allowance, and needs m words of the stack.
  charge              | true           | false
  move                | false          | false  // a
  constant            | false          | false  // k
  add                 | false          | false  // a + b, and so on
  subtract            | false          | false
  multiply            | false          | false
  divide              | true           | false
  remainder           | true           | false
  bit_and             | false          | false
  bit_or              | false          | false
  bit_xor             | false          | false
  shift_left          | false          | false
  shift_right         | false          | false
  equal               | false          | false
  less                | false          | false
  // A divisor that's written (k, m) or (m, n) is given by its reciprocal, as in divisor.stet.
  add_k               | false          | false  // a + k
  multiply_k          | false          | false  // a * k
  divide_k            | false          | false  // a / (k, m)
  remainder_k         | false          | false  // a % n, where n is also (k, m)
  bit_and_k           | false          | false  // a & k
  shift_right_k       | false          | false  // a >> k
  equal_k             | false          | false  // a == k
  less_k              | false          | false  // a < k
  greater_k           | false          | false  // a > k
  add_add             | false          | false  // a + b + c
  add_subtract        | false          | false  // a + b - c
  subtract_add        | false          | false  // a - b + c
  multiply_add        | false          | false  // a * b + c
  multiply_k_add      | false          | false  // a * k + b
  multiply_k_add_k    | false          | false  // a * k + m
  bit_field           | false          | false  // (a >> k) & m
  difference_times    | false          | false  // (a - b) * c
  scale               | true           | false  // a * b / c
  scale_difference    | true           | false  // (a - b) * c / d
  interpolate         | true           | false  // (a - b) * c / d + e
  difference_times_k  | false          | false  // (a - b) * k
  difference_over_k   | false          | false  // (a - b) / (k, m)
  scale_k             | false          | false  // a * k / (m, n)
  scale_difference_k  | false          | false  // (a - b) * k / (m, n)
  interpolate_k       | false          | false  // (a - b) * k / (m, n) + c
  add_quotient_k      | false          | false  // a / (k, m) + b
  subtract_quotient_k | false          | false  // a - b / (k, m)
  add_scaled_k        | false          | false  // a * k / (m, n) + b
  subtract_scaled_k   | false          | false  // a - b * k / (m, n)
  get_global          | false          | false  // global k
  set_global          | false          | true   // global k = a
  get_global_at       | true           | false  // global k + a
  set_global_at       | true           | true   // global k + a = b
  allocate            | true           | true   // a zeros
  allocate_k          | true           | true   // k zeros
  pack_two            | true           | true   // [a, b]
  pack_link           | true           | true   // [[a, b], c]
  load                | true           | false  // a[k]
  load_at             | true           | false  // a[b]
  load_at_k           | true           | false  // a[b + k]
  load_point          | true           | false  // a[0] and a[1]
  load_pair           | true           | false  // a[k] and a[k + 1]
  load_pair_at        | true           | false  // a[b + k] and a[b + k + 1]
  // These do the same to the x and the y of the points at a and b.
  add_points          | true           | false  // a + b
  subtract_points     | true           | false  // a - b
  between             | true           | false  // (a - b) * c / d + b
  between_k           | true           | false  // (a - b) * k / (m, n) + b
  store               | true           | true   // a[k] = b
  store_at            | true           | true   // a[b] = c
  store_new_pair      | true           | true   // a[b] = [c, d]
  move_to             | false          | true   // a, b
  line_to             | false          | true   // a, b
  line_to_point       | true           | true   // a[0], a[1]
  select_pen          | false          | true   // a
  // Each trace ends with one of the rest.
  stop                | true           | false
  jump                | false          | false  // Goes to m.
  branch              | false          | false  // Goes to m if a isn't 0, and otherwise to n.
  branch_equal        | false          | false  // Likewise, if a == b
  branch_equal_k      | false          | false  // a == k
  branch_less         | false          | false  // a < b
  branch_less_k       | false          | false  // a < k
  branch_greater_k    | false          | false  // a > k
  count_to            | false          | false  // Adds 1 to a, and then branches if a < b.
  count_to_k          | false          | false  // The same, if a < k.
  // Makes call k of the translation, which starts at m and returns to n. The callee's frame begins
  // at register d. Its last arguments are a, b and c, which go to `out` and on, and its e other
  // locals begin at `second_out`.
  call                | true           | true
  leave               | true           | true
}

// The most arguments that a call copies by itself.
pub const call_arguments = 3

// A place where a trace starts: a position in the program's code, and the size of the frame there.
pub data Label { position: Size, depth: Size }

// `shift` is how far the callee's frame is above its caller's.
pub data Call { procedure: Procedure, shift: Size, resume_at: Size }

pub type Source = register(Register) | constant(Word)

// A state of the stack machine. `frame` goes on through the frames of any inlined `calls` that are
// under way. `steps_undone` were charged for, and are still to come from there.
pub data Checkpoint { position: Size, calls: List<Call>, frame: List<Source>, steps_undone: Size }
