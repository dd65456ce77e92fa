// The machine's instructions, and the calls that join them into branches and loops.

pub module

import ./collector/layout { Word }

// A word of the running procedure's own. Its arguments come first, and the rest start as 0.
pub type Local = u16

// A position among the program's globals, as `Builder.globals` returns.
pub type Global = u32

// A procedure's number, as `Builder.procedure` and `Builder.declare` return.
pub type Procedure = u32

// Each comment shows the top of the stack before and after, with the topmost word last.
pub type Op =
  | push(Word)             // -> word
  | drop                   // a ->
  | duplicate              // a -> a a
  | swap                   // a b -> b a
  | get(Local)             // -> word
  | set(Local)             // word ->
  | get_global(Global)     // -> word
  | set_global(Global)     // word ->
  | get_global_at(Global)  // index -> word, from that many globals further on
  | set_global_at(Global)  // index word ->
  // These all do a b -> result. Arithmetic wraps at 32 bits, and division rounds toward 0.
  | add
  | subtract
  | multiply
  | divide
  | remainder
  | bit_and
  | bit_or
  | bit_xor
  | shift_left   // Both shifts use the low five bits of b.
  | shift_right  // It keeps the sign.
  | equal        // Both comparisons give 1 or 0.
  | less
  // A jump counts from the instruction after it, and stays inside its procedure.
  | jump(i32)
  | jump_if_zero(i32)  // a ->
  | call(Procedure)  // arguments -> results
  | leave  // Returns the results on top of the stack. In the main procedure, it ends the program.
  // An empty block has the address 0. A load or store has to stay in the block that its address
  // lands in.
  | allocate  // size -> address, of that many zeros
  | pack(u16)  // that many words -> address, of a block that holds them in order
  | load(i32)  // address -> word, from that many words further on
  | store(i32)  // address word ->
  | load_at  // address index -> word
  | store_at  // address index word ->
  | move_to  // x y ->, with the pen up
  | line_to  // x y ->, with the pen down
  | select_pen  // pen ->

// Jumps are relative, so pieces of code can be joined with `+`, in any order.
pub type Code = List<Op>

// Joins pieces of code, so that a long body can be written with a statement on each line.
pub fn sequence(pieces: [Code]) -> Code { pieces.flatten() }

// Runs `condition` and pops the word that it leaves. Runs `otherwise` if that's 0, or else `then`.
pub fn when(condition: [Op], then: [Op], otherwise: [Op] = []) -> Code {
  skip_otherwise: Code = if otherwise.is_empty() { [] } else { [:jump(i32(otherwise.size))] }
  skip_then: Code = [:jump_if_zero(i32(then.size + skip_otherwise.size))]
  condition + skip_then + then + skip_otherwise + otherwise
}

// Runs `body` for as long as `condition` leaves a word that isn't 0.
pub fn repeat_while(condition: [Op], body: [Op]) -> Code {
  when(condition, body + [:jump(i32(-(condition.size + body.size + 2)))])
}

// Runs `body` with `counter` at 0, 1 and so on, while it's less than the word that `limit` leaves.
pub fn count_up(counter: Local, limit: [Op], body: [Op]) -> Code {
  start: Code = [:push(0), :set(counter)]
  current: Code = [:get(counter)]
  start + repeat_while(current + limit + [:less], body + current + [:push(1), :add, :set(counter)])
}
