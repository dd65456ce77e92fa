// Makes code from any instructions in any order, so that most of it soon faults.

import random
import ../collector/layout { Word }
import ../instructions { Code, Op, sequence, when }
import ./program { Builder }

pub const loose_ops: Code = sequence([
  [:drop, :duplicate, :swap, :get(0), :get(1), :set(0), :set(1), :call(0), :leave],
  [:get_global(0), :set_global(1), :get_global_at(1), :set_global_at(1)],
  [:add, :subtract, :multiply, :divide, :remainder, :equal, :less],
  [:bit_and, :bit_or, :bit_xor, :shift_left, :shift_right],
  [:pack(0), :pack(1), :pack(3), :load(0), :load(-1), :load(2), :store(0), :store(1)],
  [:load_at, :store_at, :move_to, :line_to, :select_pen],
])

const loose_numbers: List<Word> = [
  0, 0, 1, 1, 2, 3, -1, -7, 31, 33, 65_536, 0x7fff_ffff, -0x8000_0000,
]

pub fn loose_step(edit rng: random.Rng) -> Code {
  op = loose_ops[rng.below(loose_ops.size)]
  match rng.below(10) {
    0..=2 => [:push(loose_numbers[rng.below(loose_numbers.size)])]
    3 => [:push(Word(rng.below(6) - 1)), :allocate]
    4 => when([], [op])
    else => [op]
  }
}

// Returns a builder that has the globals that `loose_ops` names, and its procedure, with this body.
pub fn loose_builder(body: [Op]) -> Builder {
  var builder = Builder()
  _ = builder.globals([5, 6, 7])
  _ = builder.procedure(arguments: 2, results: 2, body)
  builder
}
