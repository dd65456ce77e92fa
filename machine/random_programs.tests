// Makes programs that use every instruction, in the shapes that real ones do and in others. They
// always end. A few fault, and some misuse addresses.

import random
import ../collector/layout { Word, first_address }
import ../instructions { Code, Local, Op, Procedure, count_up, sequence, when }
import ./program { Builder, Program }

// In every procedure, locals 0 to 2 hold numbers and 3 to 5 hold blocks of at least two words. The
// arguments are the first few of those, and the loop counters come after them. The globals are laid
// out in the same way.
const first_block = 3
const first_counter = 6

type Callee { procedure: Procedure, arguments: u16, results: u16 }

type Writer {
  rng: random.Rng,
  callees: List<Callee> = [],
  is_tidy: Bool,  // Whether it keeps addresses and numbers apart.
}

pub fn random_program(seed: Int) -> Program {
  var builder = Builder(), writer = Writer { rng: random.new(seed), is_tidy: seed % 3 != 0 }
  _ = builder.globals([5, -7, 70_000, 0, 0, 0, 0])
  for _ in 0..4 {
    (arguments, results) = (u16(writer.rng.below(7)), u16(writer.rng.below(3)))
    var body = writer.new_blocks(from: max(Int(arguments), first_block))
    body += writer.statements(writer.rng.below(3), nesting: writer.rng.below(2))
    for _ in 0..results + writer.rng.below(2) { body += writer.number(2) }
    procedure = builder.procedure(arguments, results, body)
    writer.callees.push(Callee { procedure, arguments, results })
  }

  start = writer.new_blocks(from: first_block)
    + [:get(3), :set_global(3), :get(4), :set_global(4), :get(5), :set_global(5)]
  main = start + count_up(first_counter + 2, [:push(20)], writer.statements(12, nesting: 2))
  builder.finish(main) catch error { panic("a random program is well formed, but {error}") }
}

fn Writer.new_blocks(edit self, from: Int) -> Code {
  var code = Code()
  for local in from..first_counter { code += [:get(0), :get(1), :pack(2), :set(Local(local))] }
  code
}

fn Writer.pick<T: Copy>(edit self, choices: [T]) -> T { choices[@rng.below(choices.size)] }

fn Writer.number_slot(edit self) -> Local { Local(@rng.below(first_block)) }

fn Writer.block_slot(edit self) -> Local { Local(first_block + @rng.below(3)) }

fn Writer.is_rare(edit self) -> Bool { @rng.below(400) == 0 }

const numbers: List<Word> = [
  1, 1, 2, 3, 7, 16, 31, 32, 96, 1000, -1, -2, -9, 65_535, 65_536, 0x7fff_ffff, -0x8000_0000,
]

fn Writer.constant(edit self) -> Code {
  if @rng.chance(0.1) { return [:push(Word(first_address + @rng.below(4096)))] }
  [:push(@pick(numbers))]
}

const operators: Code = sequence([
  [:add, :add, :add, :subtract, :subtract, :subtract, :multiply, :multiply, :divide, :divide],
  [:remainder, :bit_and, :bit_or, :bit_xor, :shift_left, :shift_right, :equal, :less],
])

fn Writer.number(edit self, depth: Int) -> Code {
  if depth > 0 and @rng.chance(0.8) { return @calculation(depth) }
  match @rng.below(12) {
    0..=2 => @constant()
    3 => [:push(0)]
    4 => [:get_global(@number_slot())]
    5 => @index(3) + [:get_global_at(0)]
    6..=7 => [:get(@block_slot()), :load(Word(@rng.below(if @is_rare() { 5 } else { 2 })))]
    8 => @element() + [:load_at]
    11 if @rng.chance(0.2) => [:get(0), :get(1), :get(2), :pack(3), :duplicate, :get(0), :store(0)]
      + [:duplicate, :load(2), :swap, :load(1), :subtract]
    10 if @rng.chance(0.3) => {
      element: Code = [:get(@block_slot()), :get(first_counter + 3)]
      element + [:load_at] + element + [:push(1), :add, :load_at, :subtract]
    }
    9 if not @is_tidy => @block()
    else => [:get(@number_slot())]
  }
}

fn Writer.calculation(edit self, depth: Int) -> Code {
  op = @pick(operators)
  if @rng.chance(0.15) { return @scaling(depth - 1) }
  left = @number(depth - 1)
  if op is :divide | :remainder and not @is_rare() {
    divisor = if @rng.chance(0.5) { @constant() } else { @number(0) + [:push(1), :bit_or] }
    return left + divisor + [op]
  }

  right = if @rng.chance(0.4) { @constant() } else { @number(@rng.below(depth)) }
  match @rng.below(8) {
    0 => left + [:duplicate, op]
    1 => left + right + [:swap, op]
    3 if op == :bit_and => left + @constant() + [:shift_right] + right + [op]
    2 => right + left + [op]
    else => left + right + [op]
  }
}

// Returns some of the parts of (a - b) * c / d + e.
fn Writer.scaling(edit self, depth: Int) -> Code {
  var code = @number(depth)
  is_constant = @rng.chance(0.5)
  if @rng.chance(0.6) { code += @number(0) + [:subtract] }
  if @rng.chance(0.8) {
    code += (if is_constant { @constant() } else { @number(0) }) + [:multiply]
  }

  code += (if is_constant { @constant() } else { @number(0) + [:push(1), :bit_or] }) + [:divide]
  if @rng.chance(0.7) {
    code += @number(0) + @pick<Code>([[:add], [:swap, :subtract]])
  }

  code
}

// Returns a number below the limit, or rarely any number.
fn Writer.index(edit self, limit: Word) -> Code {
  if @is_rare() { return @number(0) }
  if @rng.chance(0.3) { return [:push(Word(@rng.below(limit)))] }
  [:get(@number_slot()), :push(255), :bit_and, :push(limit), :remainder]
}

// Returns a block and an index into it.
fn Writer.element(edit self) -> Code {
  block: Code = [:get(@block_slot())]
  match @rng.below(4) {
    0 => block + @index(1) + [:push(1), :add]
    1 if not @is_tidy => block + [:push(1), :add] + @index(2) + [:push(1), :subtract]
    else => block + @index(2)
  }
}

fn Writer.block(edit self) -> Code {
  match @rng.below(8) {
    0 => [:push(Word(2 + @rng.below(@pick([3, 3, 70, 300])))), :allocate]
    1 => @index(4) + [:push(2), :add, :allocate]
    2 => {
      size = u16(2 + @rng.below(5))
      sequence(List.filled_by(size, _ => @number(0))) + [:pack(size)]
    }
    3..=4 => @point() + [:pack(2)]
    5 => [:get_global(@block_slot())]
    else => [:get(@block_slot())]
  }
}

// Returns an x and a y, which are often the same calculation on two points, or very nearly.
fn Writer.point(edit self) -> Code {
  if @rng.chance(0.5) { return @number(2) + @number(2) }
  (a, b, shape) = (@block_slot(), @block_slot(), @rng.below(5))
  fraction = if @rng.chance(0.5) {
    @constant() + [:multiply] + @constant() + [:divide]
  } else {
    [:get(0), :multiply, :get(2), :divide]
  }

  var code: Code = if @is_rare() { [] } else { [:get(2), :push(1), :bit_or, :set(2)] }
  first_axis = Word(@rng.below(2))
  for axis in [first_axis, 1 - first_axis] {
    code += [:get(a), :load(axis), :get(b), :load(if @rng.chance(0.1) { 0 } else { axis })]
    code += match shape {
      0 => [:add]
      1 => [:subtract]
      else =>
        [:subtract] + fraction + [:get(if @rng.chance(0.1) { a } else { b }), :load(axis), :add]
    }

    if @rng.chance(0.2) {
      code += @pick<Code>([[:duplicate, :select_pen], [:duplicate, :set(1)], [:push(1), :add]])
    }
  }

  code
}

fn Writer.condition(edit self) -> Code {
  match @rng.below(6) {
    0 => @number(1)
    1 => @block()
      + @pick<Code>([[], [:push(0), :equal], [:get(3), :equal], [:push(0), :swap, :less]])
    else => @number(1) + @number(0) + [@pick<Op>([:less, :equal])]
  }
}

fn Writer.statements(edit self, count: Int, nesting: Int) -> Code {
  sequence(List.filled_by(count, _ => @statement(nesting)))
}

fn Writer.statement(edit self, nesting: Int) -> Code {
  pen: Code = [@pick<Op>([:line_to, :line_to, :move_to])]
  match @rng.below(if nesting > 0 { 20 } else { 15 }) {
    0..=1 => @number(4) + [:set(@number_slot())]
    2 => @block() + [:set(@block_slot())]
    3 => @point() + pen
    4 => @block() + [:duplicate, :load(0), :swap, :load(1)] + pen
    5 => @number(2) + [@pick<Op>([:select_pen, :drop, :set_global(@number_slot())])]
    6 => @index(3) + @block() + [:set_global_at(first_block)]
    7 => @element() + @number(2) + [:store_at]
    8 => @block() + @number(1) + [:store(Word(@rng.below(2)))]
    9 => [:get(0), :get(1), :get(2), :set(@number_slot()), :set(0), :set(@number_slot())]
    10 => @through_array()
    12 => @point() + [:pack(2)] + @block() + [:pack(2), :set_global(first_counter)]
    11 => @index(2) + [:allocate, :pack(0), :pack(1), :pack(2), :drop]
    13..=14 => @call()
    15..=16 => when(@condition(), @statements(2, nesting - 1), @statements(@rng.below(2), 0))
    17 => when(@condition(), @number(1), @number(1)) + [:select_pen]
    else => {
      limit =
        @pick<Code>([[:push(3)], [:get(first_counter + 2)], [:get_global(0), :push(3), :bit_and]])
      count_up(Local(first_counter + nesting - 1), limit, @statements(2, nesting - 1))
    }
  }
}

// Puts a new block in an array of two, and takes one of those out again.
fn Writer.through_array(edit self) -> Code {
  sequence([
    @block() + @block() + [:pack(2), :duplicate],
    @index(2) + @block() + [:store_at],
    @index(2) + [:load_at, :set(@block_slot())],
  ])
}

fn Writer.call(edit self) -> Code {
  if @callees.is_empty() { return [] }
  callee = @pick(copy @callees)
  var code = Code()
  for argument in 0..callee.arguments {
    code += if argument < first_block { @number(1) } else { @block() }
  }

  code.push(:call(callee.procedure))
  for _ in 0..callee.results { code.push(:set(@number_slot())) }
  if @is_rare() { code.push(:drop) }
  code
}
