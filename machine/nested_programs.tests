// Makes programs that do little but store words in a few blocks and read them back, by every route
// that there is to a block. They draw what they read. They always end, and never fault or misuse an
// address.

import random
import ../collector/layout { Word }
import ../instructions { Code, Global, Local, Op, Procedure, count_up, sequence }
import ./program { Builder, Program }

// A word of tier 0 is a number, and any other is a block of two or three words of the tier below.
// So tier 1 is a point, 2 is a path and 3 is a block of paths.
type Tier = Int where 0 <= it <= 3

// Each tier has a global and two locals, which often hold the same block. These locals follow them.
const zero: Local = 8
const one: Local = 9
const pass: Local = 10

// A program favors one tier, so that its reads and its stores keep meeting.
type Writer { rng: random.Rng, favorite: Tier, store: Procedure, load: Procedure }

pub fn nested_program(seed: Int) -> Program {
  var builder = Builder(), rng = random.new(seed)
  _ = builder.globals([0; 4])
  var writer = Writer {
    favorite: 1 + rng.below(3),
    store: builder.procedure(arguments: 3, results: 0, [:get(0), :get(1), :get(2), :store_at]),
    load: builder.procedure(arguments: 2, results: 1, [:get(0), :get(1), :load_at]),
    rng,
  }

  var start: Code = [:push(1), :set(one)]
  for tier in 1..=3 {
    start += writer.new_word(tier, depth: 0) + [:duplicate, :duplicate, :set_global(Global(tier))]
    start += [:set(Local(2 * tier)), :set(Local(2 * tier + 1))]
  }

  body = sequence(List.filled_by(12, _ => writer.statement()))
  builder.finish(start + count_up(pass, [:push(6)], body)) catch error {
    panic("a nested program is well formed, but {error}")
  }
}

fn Writer.local(edit self, tier: Tier) -> Local { Local(2 * tier + Int(@rng.chance(0.2))) }

fn Writer.statement(edit self) -> Code {
  tier = if @rng.chance(0.7) { @favorite } else { 1 + @rng.below(3) }
  match @rng.below(10) {
    0 => @write(tier, depth: 1)
    1 => @word(tier, depth: 1) + [@keep(tier)]
    2 => @two_points()
    else => @look(tier) + @write(tier, depth: @rng.below(2)) + @look(tier)
  }
}

// Reads a word from a block of this tier, and draws with it.
fn Writer.look(edit self, tier: Tier) -> Code {
  var code = @read(tier, depth: 1)
  if @rng.chance(0.2) { code += [:duplicate, @keep(tier - 1)] }
  code + @draw(tier - 1)
}

fn Writer.keep(edit self, tier: Tier) -> Op {
  if @rng.chance(0.3) { :set_global(Global(tier)) } else { :set(@local(tier)) }
}

// Draws something that depends on the word on the stack, which may have to wait for a store.
fn Writer.draw(edit self, tier: Tier) -> Code {
  @rare_write() + match tier {
    0 => [:get(pass), :line_to]
    1 => [:duplicate, :load(0)] + @rare_write() + [:swap, :load(1)] + @rare_write() + [:line_to]
    else => [:load(Word(@rng.below(2)))] + @draw(tier - 1)
  }
}

// Draws to the sum of two points, which may change while it's being worked out.
fn Writer.two_points(edit self) -> Code {
  var code = Code()
  for axis in [Word(0), 1] {
    code += [:get(2), :load(axis), :get(3), :load(axis)] + @rare_write() + [:add]
  }

  code + [:line_to]
}

fn Writer.rare_write(edit self) -> Code {
  if @rng.chance(0.1) { @write(@favorite, depth: 0) } else { [] }
}

// Stores a word in a block of this tier.
fn Writer.write(edit self, tier: Tier, depth: Int) -> Code {
  (block, index) = @element(tier, depth)
  word = if @rng.chance(0.6) { @new_word(tier - 1, depth) } else { @word(tier - 1, depth) }
  match @rng.below(4) {
    0 => block + word + [:store(index)]
    1 => block + @index(index) + word + [:call(@store)]
    else => block + @index(index) + word + [:store_at]
  }
}

// Returns a word that's read from a block of this tier.
fn Writer.read(edit self, tier: Tier, depth: Int) -> Code {
  (block, index) = @element(tier, depth)
  match @rng.below(4) {
    0 => block + @index(index) + [:load_at]
    1 => block + @index(index) + [:call(@load)]
    else => block + [:load(index)]
  }
}

// Returns an address in a block, and how far one of its first two words is from there.
fn Writer.element(edit self, tier: Tier, depth: Int) -> (Code, Word) {
  block: Code = if @rng.chance(0.7) { [:get(@local(tier))] } else { @word(tier, depth) }
  index = Word(@rng.below(2))
  if @rng.chance(0.02) { (block + [:push(1), :add], index - 1) } else { (block, index) }
}

// Returns an index, usually in a way that hides it from the translator.
fn Writer.index(edit self, index: Word) -> Code {
  match @rng.below(5) {
    0 => [:push(index)]
    1 => [:get(one), :push(index - 1), :add]
    _ if index == 0 => [:get(zero)]
    else => [:get(zero), :push(index), :add]
  }
}

fn Writer.word(edit self, tier: Tier, depth: Int) -> Code {
  match @rng.below(if depth > 0 { 5 } else { 3 }) {
    0 => [:get_global(Global(tier))]
    3 if tier < 3 => @read(tier + 1, depth - 1)
    4 => @new_word(tier, depth - 1)
    else => [:get(@local(tier))]
  }
}

// Returns a number that's different on each pass, or a new block.
fn Writer.new_word(edit self, tier: Tier, depth: Int) -> Code {
  if tier == 0 {
    return [:get(pass), :push(Word(10 * @rng.below(1000))), :add]
  }

  var words = List<Code>()
  for _ in 0..if @rng.chance(0.8) { 2 } else { 3 } {
    is_new = @rng.chance(if tier == 1 { 0.8 } else { 0.4 })
    words.push(if is_new { @new_word(tier - 1, depth) } else { @word(tier - 1, depth) })
  }

  if @rng.chance(0.9) { return sequence(words) + [:pack(u16(words.size))] }
  var code: Code = [:push(Word(words.size)), :allocate]
  for index, word in words { code += [:duplicate] + word + [:store(Word(index))] }
  code
}
