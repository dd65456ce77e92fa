// Gives each operand of each kind of step a word with the wrong tag, once, at the end of a loop.
// Nothing else in the program uses that word, so no other check can stand in for a missing one.

import ../collector/cell { Tagged }
import ../collector/layout { Word, first_address }
import ../instructions { Code, Local, Op, count_up, sequence, when }
import ../translator/code { Kind, Label }
import ../translator/translation { Translation }
import ./idioms { a, b, by, counter, growth, idioms, index, m, n, spare }
import ./interpreter { Options, plain_and_fast }
import ./program { Builder, Program }
import ./reference

const odd: Local = 8
const pass: Local = 9

// This is above the address of `b`. A comparison with it is a misuse, and with this many globals
// and words in `a`, an address that's used as an index is in bounds.
const large = 70_000

// The heap can make a block whose size is an address, without collecting.
const options = Options { heap_pages: 10_000 }

const start: Code = sequence([
  [:push(17), :push(41), :push(-73), :pack(3), :set(b), :push(large), :allocate, :set(a)],
  [:push(large), :duplicate, :duplicate, :set(m), :set(n), :set(counter), :push(3), :set(by)],
])

const operators: Code = sequence([
  [:add, :subtract, :multiply, :divide, :remainder, :equal, :less],
  [:bit_and, :bit_or, :bit_xor, :shift_left, :shift_right, :move_to, :line_to],
])

fn with_each_operand(op: Op) -> List<Code> {
  [[:get(m), :get(n), op], [:get(m), :push(large), op], [:push(large), :get(m), op]]
}

const pieces: List<Code> = idioms + operators.flat_map(op => with_each_operand(op)) + [
  [:get(m), :select_pen],
  [:get(by), :allocate],
  [:get(a), :load(1)],
  [:get(a), :get(m), :store(1)],
  [:get(a), :get(index), :load_at],
  [:get(a), :get(index), :get(m), :store_at],
  [:get(index), :get(m), :set_global_at(0)],
]

// Runs some code a few times, and then once more after `spoil`.
fn looped(setup: [Op], code: [Op], spoil: [Op], is_branching: Bool) -> Program {
  var body = copy code, left = code.sum(op => growth(op))
  if is_branching {
    body += when([], [:get(pass), :select_pen])
    left -= 1
  }

  body += List.filled(left, Op.set(spare)) + when([:get(pass), :push(2), :equal], spoil)
  var builder = Builder()
  _ = builder.globals(List.filled(if code.any(is_global_at) { large } else { 1 }, Word(0)))
  builder.finish(start + setup + count_up(pass, [:push(4)], body)) catch error {
    panic("a piece is well formed, but {error}")
  }
}

fn is_global_at(op: Op) -> Bool { op is :get_global_at(_) | :set_global_at(_) }

// Says whether a comparison's result is branched on, or just kept.
fn endings(code: [Op]) -> List<Bool> {
  if code.last() is some(:equal | :less) { [false, true] } else { [false] }
}

// Returns each way to give a local, or a word of its block, the wrong tag.
fn spoilers(local: Local) -> List<Code> {
  if local != a and local != b { return [[:get(b), :set(local)]] }
  made_up: List<Code> = [[:push(first_address), :set(local)]]
  made_up + List.filled_by<Code>(3, word => [:get(local), :get(b), :store(i32(word))])
}

// Says whether tags doubt a program. They have to if the reference finds a misuse.
fn is_doubted(program: Program) -> Bool {
  var (plain, fast) = plain_and_fast<Tagged>(program, options)
  plain.run()
  fast.run()
  expect fast.is_in_doubt() == plain.is_in_doubt()
  expect plain.is_in_doubt() or reference.run(program)?.fault is none

  // A loop that left words on the stack wouldn't be run by the engine.
  expect plain.is_in_doubt() or plain.stack.size == pass + 1
  plain.is_in_doubt()
}

test "no step misses a wrong tag on any of its operands" {
  set_time_limit(120s)
  code = each(pieces)
  for is_branching in endings(code) {
    expect not is_doubted(looped([], code, [], is_branching))
    for at, op in code {
      :get(local) = op else continue
      for spoil in spoilers(local) { _ = is_doubted(looped([], code, spoil, is_branching)) }

      // A number that's read twice is also spoiled in just this place.
      if local == a or local == b { continue }
      alone = code[..at] + [:get(odd)] + code[at + 1..]
      _ = is_doubted(looped([op, :set(odd)], alone, [:get(b), :set(odd)], is_branching))
    }
  }
}

// These use no word as a number or an address.
const unchecked: List<Kind> = [:charge, :set_global, :jump, :branch, :call, :leave]

test "the misused pieces are translated into every kind of step that checks a tag" {
  var kinds = Set<Kind>()
  for code in pieces {
    for is_branching in endings(code) {
      program = looped([], code, [], is_branching)
      var translation = Translation(program, is_metered: false)
      expect translation.start_of(program, Label { position: 0, depth: pass + 1 }) is not none
      for instruction in translation.code { kinds.add(instruction.kind) }
    }
  }

  expect Kind.all.filter(kind => not kinds.has(kind) and not unchecked.has(kind)) == []
}
