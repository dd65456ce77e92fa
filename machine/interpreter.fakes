// What tests in other modules need to see of a machine.

import ../collector/heap { read_block }

// Returns a machine that hands its loops to the engine from the start.
pub fn eager_machine(program: Program, options: Options) -> Machine {
  Machine { ..Machine<Word>.new(program, options), steps_before_translating: 0 }
}

// Returns the blocks that the stack and the globals lead to, by a plain search that takes any word
// for an address.
pub fn plausible_blocks(machine: Machine) -> List<Block> {
  var blocks = List<Block>(), words = machine.stack + machine.globals
  while words.pop() is some(word) {
    block = machine.heap.block_at(word) else continue
    if blocks.has(block) { continue }
    blocks.push(block)
    words.extend(read_block(machine.heap, block))
  }

  blocks
}

// Returns a machine that never translates, and one that does from the start.
pub fn plain_and_fast<C: Cell>(program: Program, options: Options) -> (Machine<C>, Machine<C>) {
  machine = Machine<C>.new(program, options)
  (
    Machine { ..machine, steps_before_translating: 1 << 50 },
    Machine { ..machine, steps_before_translating: 0 },
  )
}

pub fn expect_same<C: Cell>(plain: Machine<C>, fast: Machine<C>) {
  expect fast.status == plain.status and fast.next == plain.next
  expect fast.stack == plain.stack and fast.globals == plain.globals
  expect fast.frame == plain.frame and fast.callers == plain.callers
  expect fast.drawing == plain.drawing and fast.statistics() == plain.statistics()
  expect fast.heap == plain.heap
}

// What a caller does with a machine that it has paused.
pub type Errand = nothing | collect | shrink(Int)

// `steps` counts from the pause before.
pub data Pause { steps: Size, errand: Errand = :nothing }

// Runs a program to its end on the stack machine and on the engine, and compares them there and at
// each pause.
//
// The engine may check a few steps out of order, and so come to a doubt just ahead of a fault. That
// passes only with `may_doubt_before_fault`.
pub fn expect_same_run<C: Cell>(
  program: Program,
  options: Options,
  pauses: [Pause] = [],
  may_doubt_before_fault: Bool = false,
) {
  var (plain, fast) = plain_and_fast<C>(program, options)
  for pause in pauses {
    _ = plain.run_for(pause.steps) catch _ { true }
    _ = fast.run_for(pause.steps) catch _ { true }
    match pause.errand {
      :nothing => {}
      :collect => {
        plain.collect()
        fast.collect()
      }
      :shrink(pages) => expect plain.shrink_heap(pages) == fast.shrink_heap(pages)
    }

    if not fast.is_in_doubt() { expect_same(plain, fast) }
  }

  plain.run() catch _ {}
  fast.run() catch _ {}
  if fast.is_in_doubt() {
    expect plain.is_in_doubt() or (may_doubt_before_fault and plain.status is :stopped(_))
  } else {
    expect_same(plain, fast)
  }
}

// Says whether the engine runs a program from its start to its end, without handing back.
pub fn engine_runs_all_of(program: Program, options: Options, is_metered: Bool) -> Bool {
  var machine = Machine<Word>.new(program, options)
  machine.translation = Box.of(Translation(program, is_metered))
  start = machine.label()
  while machine.label() == start {
    _ = machine.hand_over(1 << 40) catch _ { return false }
  }

  machine.status is :finished
}
