// The pieces of code that the translator rewrites, and the small changes that make a rewrite wrong.
// Random programs seldom come this close to a rewrite's conditions.

import ../collector/layout { Word }
import ../instructions { Code, Local, Op, sequence }

// These locals hold numbers. `by` is never 0 and `index` is 0, until something goes wrong.
pub const m: Local = 0
pub const n: Local = 1
pub const by: Local = 2
pub const index: Local = 3
pub const counter: Local = 4
pub const spare: Local = 5

// These hold blocks of three words.
pub const a: Local = 6
pub const b: Local = 7

const difference: Code = [:get(m), :get(n), :subtract]
const fraction: Code = [:get(n), :multiply, :get(by), :divide]
const fraction_k: Code = [:push(5), :multiply, :push(3), :divide]
const pair: Code = [:get(m), :get(n), :pack(2)]
const count: Code = [:get(counter), :push(1), :add, :set(counter)]

fn of_axis(axis: Word, rest: [Op]) -> Code { [:get(a), :load(axis), :get(b), :load(axis)] + rest }

fn of_axes(axes: [Word], op: Op) -> Code { sequence(axes.map(axis => of_axis(axis, [op]))) }

fn between(axis: Word, part: [Op]) -> Code {
  of_axis(axis, [:subtract]) + part + [:get(b), :load(axis), :add]
}

pub const idioms: List<Code> = [
  difference + [:get(by), :add],
  [:get(m), :get(n), :add, :get(by), :add],
  [:get(m), :get(n), :add, :get(by), :subtract],
  [:get(m), :get(n), :multiply, :get(by), :add],
  [:get(m), :push(5), :multiply, :get(n), :add],
  [:get(m), :push(5), :multiply, :push(3), :add],
  [:get(m), :push(2), :shift_right, :push(5), :bit_and],
  [:get(m), :push(3), :remainder],
  [:get(m), :get(by), :remainder],
  [:get(m)] + fraction,
  [:get(m)] + fraction_k,
  difference + [:get(by), :multiply],
  difference + [:push(5), :multiply],
  difference + fraction,
  difference + fraction_k,
  difference + fraction + [:get(m), :add],
  difference + fraction_k + [:get(by), :add],
  difference + [:push(3), :divide],
  [:get(m), :push(3), :divide, :get(n), :add],
  [:get(n), :get(m), :push(3), :divide, :subtract],
  [:get(m)] + fraction_k + [:get(n), :add],
  [:get(n), :get(m)] + fraction_k + [:subtract],
  [:get(m), :get(counter), :equal],
  [:get(counter), :push(3), :equal],
  [:get(m), :push(1), :add, :get(n), :less],
  [:push(3), :get(counter), :less],
  count + [:get(counter), :get(m), :less],
  count + [:get(counter), :push(5), :less],
  [:get_global(0), :get(index), :get_global_at(0), :get_global(0)],
  [:get(a), :load(0), :get(a), :load(1), :line_to],
  [:get(a), :load(0), :get(a), :load(1)],
  [:get(a), :load(2), :get(a), :load(1)],
  [:get(a), :get(index), :push(1), :add, :load_at],
  [:get(a), :get(index), :load_at, :get(a), :get(index), :push(1), :add, :load_at],
  [:get(a), :get(m), :store(1), :get(a), :load(1)],
  pair + [:get(b), :pack(2)],
  [:get(a), :get(index)] + pair + [:store_at],
  pair + [:load(1)],
  of_axes([0, 1], :add),
  of_axes([1, 0], :subtract),
  of_axes([1, 2], :add),
  between(0, fraction) + between(1, fraction),
  between(1, fraction_k) + between(0, fraction_k),
]

// What may come between two of an idiom's instructions. Each leaves the stack as deep as it was.
pub const interruptions: List<Code> = [
  // Other uses of the word on top.
  [:swap],
  [:duplicate, :set(spare)],
  [:duplicate, :set(counter)],
  [:duplicate, :push(1), :bit_xor, :set(spare)],
  [:duplicate, :select_pen],
  [:duplicate, :bit_or],
  [:push(1), :bit_xor],
  // Changes to locals.
  [:get(counter), :set(spare)],
  [:get(counter), :set(n)],
  [:get(spare), :set(counter)],
  [:get(counter), :push(1), :bit_xor, :set(spare)],
  [:get(m), :get(n), :set(m), :set(n)],
  [:get(a), :get(b), :set(a), :set(b)],
  // Effects, which mustn't be skipped, done twice, or done before a fault.
  [:get(m), :select_pen],
  [:get(m), :get(n), :move_to],
  [:get(m), :get(n), :line_to],
  [:get_global(0), :push(1), :add, :set_global(0)],
  [:get(index), :get_global(0), :push(1), :add, :set_global_at(0)],
  [:get(a), :get(a), :load(0), :push(1), :add, :store(0)],
  [:get(b), :get(m), :store(1)],
  [:get(a), :get(index), :get(m), :store_at],
  [:get(a), :get(index), :push(1), :add] + pair + [:store_at],
  pair + [:set(spare)],
  [:get(m), :pack(1), :set(spare)],
  // A word that's read ahead of an effect, and so isn't read again after it.
  [:get(a), :load(0), :drop, :get(m), :get(n), :line_to],
  [:get(b), :load(0), :drop, :get(m), :get(n), :line_to],
  // Faults.
  [:get(m), :get(by), :divide, :drop],
  [:get(b), :load(2), :set(spare)],
]

// Returns how many more words an instruction leaves on the stack than it found.
pub fn growth(op: Op) -> Int {
  match op {
    :push(_) | :get(_) | :get_global(_) | :duplicate => 1
    :swap | :allocate | :load(_) | :get_global_at(_) => 0
    :pack(size) => 1 - Int(size)
    :store(_) | :set_global_at(_) | :move_to | :line_to => -2
    :store_at => -3
    else => -1
  }
}

// Returns what an instruction could be mistaken for.
pub fn lookalikes(op: Op) -> Code {
  others: Code = match op {
    :get(local) if local == a or local == b => [:get(a), :get(b)]
    :get(_) | :push(_) => [:get(m), :get(counter), :get(index), :push(0), :push(2), :push(-1)]
    :set(_) => [:set(spare), :set(m)]
    :load(_) => [:load(0), :load(1), :load(2)]
    :add | :subtract | :multiply | :divide => [:add, :subtract, :multiply, :divide]
    :equal | :less => [:equal, :less]
    else => []
  }

  others.filter(other => other != op)
}

// Returns each way to change one place in some code.
pub fn variations(code: [Op], at: Size) -> List<Code> {
  interrupted = interruptions.map(extra => code[..at] + extra + code[at..])
  op = code.get(at) else return interrupted
  interrupted + lookalikes(op).map(other => code[..at] + [other] + code[at + 1..])
}
