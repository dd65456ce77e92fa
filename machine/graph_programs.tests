// Makes programs that rewire a graph, and draw with its nodes. They always end and never misuse an
// address, but may run out of memory.

import random
import ../collector/blocks { Block }
import ../collector/layout { PageCount, Word, first_address, page_words }
import ../instructions { Code, Local, Procedure, count_up, sequence, when }
import ./faults { Fault }
import ./interpreter { Machine, plausible_blocks }
import ./program { Builder, Program }

// A node is a block of at least four words: two links, a number that may look like an address, and
// a count of visits. Locals 0 to 3 and globals 0 to 3 each hold a node or 0.
fn graph_step(
  edit rng: random.Rng,
  keep_through_garbage: Procedure,
  moves_addresses: Bool,
  has_noise: Bool,
) -> Code {
  (a, b) = (Local(rng.below(4)), Local(rng.below(4)))
  link = i32(rng.below(2))
  match rng.below(10) {
    0..=2 => {
      size = Word(4 + rng.below([2, 2, 2, 8, 200][rng.below(5)]))
      noise = Word(rng.below(8192) + if has_noise { first_address } else { 0 })
      sequence([
        [:push(size), :allocate],
        [:duplicate, :get(b), :store(link)],
        [:duplicate, :push(noise), :store(2), :set(a)],
      ])
    }
    3 => [:get(a), :get(b), :push(Word(rng.below(100))), :push(0), :pack(4), :set(a)]
    4 => when([:get(b)], [:get(b), :load(link), :set(a)])
    5 => when([:get(a)], [:get(a), :push(link), :get(b), :store_at])
    6 => [:get(a), :get_global(b), :set(a), :set_global(b)]
    // While garbage is made, the node may be held by nothing but an address of its inside.
    7 if moves_addresses => {
      hold_inside: Code = [:get(a), :push(3), :add, :push(0), :set(a)]
      restore: Code = [:push(3), :subtract, :set(a)]
      when([:get(a)], hold_inside + [:call(keep_through_garbage)] + restore)
    }
    8 => [:get(a), :get(b), :equal, :select_pen, :push(0), :set(b)]
    else => {
      draw: Code = [:get(a), :load(2), :get(a), :load(3), :line_to]
      when([:get(a)], draw + [:get(a), :get(a), :load(3), :push(1), :add, :store(3)])
    }
  }
}

pub fn graph_program(seed: u32, moves_addresses: Bool = true, has_noise: Bool = true) -> Program {
  var rng = random.new(seed), builder = Builder(), steps = Code()
  _ = builder.globals([0; 4])
  garbage = sequence([
    [:push(150), :allocate, :push(-1), :store(3)],
    [:push(4), :allocate, :push(-1), :store(3)],
  ])

  keep_through_garbage = builder.procedure(arguments: 1, results: 1, garbage + [:get(0)])
  for _ in 0..80 {
    steps += graph_step(edit rng, keep_through_garbage, moves_addresses, has_noise)
  }

  builder.finish(count_up(4, [:push(8)], steps))
}

// Says whether a block would fit among these, on empty pages or on one with others of its size.
fn has_room(blocks: [Block], pages: PageCount, size: Size) -> Bool {
  var empty_run = 0
  for page in 0..pages {
    (start, end) = (page * page_words, (page + 1) * page_words)
    here = blocks.filter(block => block.start < end and start < block.start + block.size)
    empty_run = if here.is_empty() { empty_run + 1 } else { 0 }
    if empty_run * page_words >= size { return true }
    if here.any(block => block.size == size) and here.size < min(page_words / size, 64) {
      return true
    }
  }

  false
}

// A graph program can only fault by asking for a block that its live ones leave no room for.
pub fn expect_full(machine: Machine, program: Program, pages: PageCount, fault: Fault) {
  expect fault.reason == :out_of_memory
  at = program.procedures[fault.place.procedure].entry + fault.place.instruction
  size = match (program.code[at - 1], program.code[at]) {
    (:push(size), :allocate) => Size(size)
    (_, :pack(size)) => Size(size)
    else => panic("only those allocate")
  }

  expect not has_room(plausible_blocks(machine), pages, size)
}
