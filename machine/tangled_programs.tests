// Holds the engine to the stack machine on code that `when` and `count_up` never make: jumps that
// go anywhere and arrive at any depth, calls that recurse, and frames that are at the translator's
// limit.

import random
import ../collector/cell { Cell, Tagged }
import ../collector/layout { Word, first_address }
import ../instructions { Code, Local, Op, Procedure, sequence }
import ../translator/code { max_frame }
import ./interpreter { Options, Pause, expect_same_run, plain_and_fast }
import ./program { Builder, Program }

data Signature { arguments: u16, results: u16 }

// Global 0 is a clock. Each branch and call winds it down, so every program ends by dividing by 0.
// This leaves a word that's often 0.
const tick: Code = sequence([
  [:push(1_000_003), :get_global(0), :push(1), :subtract, :duplicate, :set_global(0)],
  [:remainder, :push(3), :bit_and],
])

// Global 1 always holds a block of two words.
type Tangler { rng: random.Rng, signatures: List<Signature>, locals: Size = 1 }

pub fn tangled_program(seed: Int) -> Program {
  var builder = Builder(), rng = random.new(seed)
  _ = builder.globals([300, 0])
  signatures = List.filled_by(4, _ => Signature {
    arguments: u16(few_or_many(edit rng)),
    results: u16(few_or_many(edit rng)),
  })

  var tangler = Tangler { rng, signatures }
  for signature in signatures {
    body = tangler.body(statements: 1 + tangler.rng.below(8), signature.results)
    _ = builder.procedure(signature.arguments, signature.results, body)
  }

  endless = tangler.body(statements: 30, results: 0) + tick + [:drop]
  main = [:push(2), :allocate, :set_global(1)] + endless + [:jump(i32(-endless.size - 1))]
  builder.finish(main) catch error { panic("a tangled program is well formed, but {error}") }
}

fn few_or_many(edit rng: random.Rng) -> Size {
  if rng.chance(0.85) {
    rng.below(6)
  } else {
    [max_frame / 2, max_frame][rng.below(2)] - 6 + rng.below(9)
  }
}

// A jump goes to the start of any statement. None takes more from the stack than it put there.
fn Tangler.body(edit self, statements: Size, results: Size) -> Code {
  @locals = 1 + few_or_many(edit @rng)
  jumpiness = [0.0, 0.1, 0.4][@rng.below(3)]
  var code = Code(), starts = List<Size>(), jumps = List<Size>()
  for _ in 0..statements {
    starts.push(code.size)
    code += @statement()
    if not @rng.chance(jumpiness) { continue }
    code += tick + [:jump_if_zero(0)]
    jumps.push(code.size - 1)
    if @rng.chance(0.2) {
      code += [:jump(0)]
      jumps.push(code.size - 1)
    }
  }

  starts.push(code.size)
  for at in jumps {
    is_certain = code[at] is :jump(_)
    choices = starts.filter(start => start > at or not is_certain)
    distance = i32(choices[@rng.below(choices.size)] - at - 1)
    code[at] = if is_certain { :jump(distance) } else { :jump_if_zero(distance) }
  }

  code + @words(results)
}

fn Tangler.local(edit self) -> Local { Local(@rng.below(@locals)) }

fn Tangler.words(edit self, count: Size) -> Code { sequence(List.filled_by(count, _ => @word())) }

fn Tangler.word(edit self) -> Code {
  match @rng.below(12) {
    0 => [:push(Word(@rng.below(5)))]
    1 => [:push(Word(first_address + @rng.below(2048)))]
    2 => [:get_global(0)]
    3 => [:get_global(1), :load(i32(@rng.below(2)))]
    4 => [:get_global(0), :get(@local()), :pack(2)]
    5 => [:get_global(0), :push(3), :multiply]
    else => [:get(@local())]
  }
}

// Puts away most of the words on top of the stack, and sometimes leaves one there for good.
fn Tangler.consume(edit self, count: Size) -> Code {
  left = if @rng.chance(0.05) { 1 } else { 0 }
  List.filled_by(max(count - left, 0), _ => if @rng.chance(0.3) { Op.drop } else { :set(@local()) })
}

fn Tangler.statement(edit self) -> Code {
  count = few_or_many(edit @rng)
  match @rng.below(9) {
    0..=1 => @words(count) + @consume(count)
    2 => @words(count) + [:pack(u16(count))] + @consume(1)
    3 => @words(2) + [:pack(2), :set_global(1)]
    4 => [:get_global(1)] + @word() + [:store(i32(@rng.below(2)))]
    5 => @words(2) + [:swap, :equal, :get_global(0), :line_to]
    6 => @words(count + 1) + List.filled(count, Op.add) + @consume(1)
    else => {
      procedure = @rng.below(@signatures.size)
      Signature { arguments, results } = @signatures[procedure]
      tick + [:drop] + @words(arguments) + [:call(Procedure(procedure))] + @consume(results)
    }
  }
}

fn expect_same_through_random_pauses<C: Cell>(program: Program, edit rng: random.Rng) {
  options = Options { heap_pages: 4 + rng.below(40) }
  pauses = List.filled_by(rng.below(6), _ => Pause { steps: rng.below(3000) })
  expect_same_run<C>(program, options, pauses)
}

test "the engine keeps to the stack machine wherever a program jumps" (seed: u32) {
  var rng = random.new(seed)
  program = tangled_program(seed)
  expect_same_through_random_pauses<Word>(program, edit rng)
  expect_same_through_random_pauses<Tagged>(program, edit rng)
}

// The test above would pass if every program faulted at once.
test "most tangled programs run out their clock, through several collections" {
  var finished = 0
  for seed in 0..20 {
    var (_, fast) = plain_and_fast<Word>(tangled_program(seed), Options { heap_pages: 32 })
    fast.run() catch _ {}
    if fast.globals[0] == 0 and fast.statistics().collections >= 3 { finished += 1 }
  }

  expect finished >= 10
}
