// Holds the engine to the stack machine on every idiom that the translator rewrites, and on all
// that's one change away from one. Each runs in a loop, through a collection and into each fault.

import random
import ../collector/layout { Word }
import ../instructions { Code, Local, Op, count_up, repeat_while, sequence, when }
import ../translator/code { Kind, Label }
import ../translator/translation { Translation }
import ./idioms { a, b, by, growth, idioms, index, m, n, spare, variations }
import ./interpreter { Options, Pause, expect_same_run }
import ./program { Builder, Program }

const pass: Local = 8
const last_pass = 5

// What goes wrong before the last pass: this local is given the word that this code leaves.
data Mishap { local: Local, word: Code }

const mishaps: List<Mishap> = [
  Mishap { local: by, word: [:push(0)] },
  Mishap { local: index, word: [:push(3)] },
  Mishap { local: a, word: [:push(0)] },
  Mishap { local: b, word: [:push(0)] },
  Mishap { local: a, word: [:get(a), :push(2), :add] },
  Mishap { local: b, word: [:get(b), :push(2), :add] },
]

// Each pass has other numbers, and `by` changes its sign.
const next_pass: Code = sequence([
  [:get(m), :get(n), :add, :push(23), :remainder, :set(m)],
  [:get(n), :push(7), :multiply, :push(31), :remainder, :set(n)],
  [:push(0), :get(by), :subtract, :set(by)],
  [:get(pass), :push(1), :add, :set(pass)],
])

// The pairs that it starts with nearly fill a page, so one of the next few needs a collection.
fn start(vacant_pairs: Word) -> Code {
  sequence([
    count_up(pass, [:push(64 - vacant_pairs)], [:push(0), :push(0), :pack(2), :drop]),
    [:push(4), :set(m), :push(-11), :set(n), :push(3), :set(by), :push(0), :set(pass)],
    [:push(100), :push(-210), :push(330), :pack(3), :set(a)],
    [:push(17), :push(41), :push(-73), :pack(3), :set(b)],
  ])
}

// The two words below the code are for an interruption to take. All that's left is drawn with, and
// a comparison is branched on.
fn looped(code: [Op], mishap: Mishap?, vacant_pairs: Word) -> Program {
  var body: Code = [:get(m), :get(n)] + code, left = 2 + code.sum(op => growth(op))
  if code.has(:less) or code.has(:equal) {
    body += when([], [:get(pass), :select_pen])
    left -= 1
  }

  for _ in 0..left { body += [:get(spare), :line_to] }
  body += next_pass
  if mishap is some(it) {
    body += when([:get(pass), :push(last_pass), :equal], it.word + [:set(it.local)])
  }

  var builder = Builder()
  _ = builder.globals([6, 7])
  main = start(vacant_pairs) + repeat_while([:get(pass), :push(last_pass + 1), :less], body)
  builder.finish(main) catch error { panic("an idiom is well formed, but {error}") }
}

fn expect_same_whatever_happens(code: [Op], pause_after: Size = 0) {
  var programs: List<Program> = [looped(code, none, vacant_pairs: 2)]
  if code.has(:pack(2)) { programs.push(looped(code, none, vacant_pairs: 3)) }
  for mishap in mishaps {
    if code.has(:get(mishap.local)) { programs.push(looped(code, mishap, vacant_pairs: 64)) }
  }

  for program in programs {
    expect_same_run<Word>(program, Options { heap_pages: 8 }, [Pause { steps: pause_after }])
  }
}

test "no one change to an idiom makes the engine differ from the stack machine" {
  set_time_limit(120s)
  idiom = each(idioms)
  expect_same_whatever_happens(idiom)
  for at in 0..=idiom.size {
    for code in variations(idiom, at) { expect_same_whatever_happens(code) }
  }
}

test "the engine keeps to the stack machine after several changes to an idiom" (seed: u32) {
  var rng = random.new(seed)
  for idiom in idioms {
    var code = idiom
    for _ in 0..2 + rng.below(2) {
      choices = variations(code, rng.below(code.size + 1))
      code = choices[rng.below(choices.size)]
    }

    expect_same_whatever_happens(code, pause_after: rng.below(1300))
  }
}

// These stand for just one instruction, or none. Any other kind of step needs an idiom.
const single_steps: List<Kind> = [
  :charge,
  :multiply,
  :divide,
  :bit_and,
  :bit_or,
  :bit_xor,
  :shift_left,
  :shift_right,
  :equal,
  :less,
  :divide_k,
  :bit_and_k,
  :shift_right_k,
  :equal_k,
  :less_k,
  :greater_k,
  :set_global,
  :set_global_at,
  :allocate,
  :load,
  :load_at,
  :store_at,
  :move_to,
  :branch,
  :call,
  :leave,
]

test "the idioms are rewritten into every kind of merged step" {
  var kinds = Set<Kind>()
  for idiom in idioms {
    program = looped(idiom, none, vacant_pairs: 64)
    var translation = Translation(program, is_metered: false)
    expect translation.start_of(program, Label { position: 0, depth: pass + 1 }) is not none
    for instruction in translation.code { kinds.add(instruction.kind) }
  }

  expect Kind.all.filter(kind => not kinds.has(kind) and not single_steps.has(kind)) == []
}
