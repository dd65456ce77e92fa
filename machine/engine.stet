// Runs register code, as translator/code.stet describes it, in the stack machine's place.

part of interpreter

// The frames that register code works on are in a fixed array, so that using a register needs no
// check. A call that doesn't fit stops, which moves those frames to the real stack.
const max_window = 1024
const max_nesting = 256

// A frame's 256 registers are followed by room for a call to clear its callee's locals.
const register_count = max_window + 512

type Window = Int where 0 <= it <= max_window
type Nesting = Int where 0 <= it <= max_nesting

type Engine<C> {
  registers: [C; register_count],
  window: Window = 0,  // Where the running procedure's frame starts.

  // The call instructions that haven't returned, of those run since the engine last took over.
  calls: [u32; max_nesting] = [0; max_nesting],
  nesting: Nesting = 0,
  steps: Int = 0,  // How many more the stack machine would be allowed.
  room: Int = 0,  // How large the stack may grow from the first register, less any headroom.
  divisor: Divisor = Divisor(1),  // The latest that a point was divided by, which seldom changes.
}

type Stop {}

// Runs register code from `start` until it stops. Returns how many of the steps are left, and how
// many of those would reach the end of the trace that it stopped in.
fn Machine.run_translated(
  edit self,
  translation: Translation,
  start: Size,
  steps: Size,
) -> (Size, Size) {
  frame = @stack[@frame.base..]
  @engine.registers[..frame.size].copy_from(frame)
  @stack.truncate(@frame.base)
  (@engine.window, @engine.nesting, @engine.steps) = (0, 0, steps)
  @engine.room = @stack_words - @stack_size_below_frame() - translation.headroom()

  checkpoint = translation.checkpoint_of(@run_until_stop(translation.code, start))
  @stack.extend(@engine.registers[..@engine.window])
  for level in 0..@engine.nesting {
    @enter(translation.calls[translation.code[@engine.calls[level]].k])
  }

  for call in checkpoint.calls { @enter(call) }
  for source in checkpoint.frame {
    @stack.push(match source {
      :register(register) => @cell(register)
      :constant(word) => C.of_number(word)
    })
  }

  @next = checkpoint.position
  left = if translation.is_metered { @engine.steps + checkpoint.steps_undone } else { steps }
  (left, checkpoint.steps_undone)
}

// Returns the position of the instruction that stopped.
simd fn Machine.run_until_stop(edit self, code: [Instruction], start: Size) -> Size {
  var at: Int = start
  loop {
    at = @perform(code, at) catch Stop(_) { return at }
  }
}

// Returns the position of the next instruction.
inline fn Machine.perform(edit self, code: [Instruction], at: Int) -> Int {
  op = code[at]
  match op.kind {
    :charge => {
      @engine.steps -= op.k
      if @engine.steps < 0 or not @has_room(op.m) { fail Stop {} }
    }
    :move => @set(op.out, @cell(op.a))
    :constant => @put(op.out, op.k)
    :add => @put(op.out, @number(op.a) +% @number(op.b))
    :subtract => @put(op.out, @difference(op))
    :multiply => @put(op.out, @number(op.a) *% @number(op.b))
    :divide => @put(op.out, quotient(@number(op.a), @number(op.b)))
    :remainder => @put(op.out, remainder(@number(op.a), @number(op.b)))
    :bit_and => @put(op.out, @number(op.a) & @number(op.b))
    :bit_or => @put(op.out, @number(op.a) | @number(op.b))
    :bit_xor => @put(op.out, @number(op.a) ^ @number(op.b))
    :shift_left => @put(op.out, @number(op.a) <<% (@number(op.b) & 31))
    :shift_right => @put(op.out, @number(op.a) >> (@number(op.b) & 31))
    :equal => @put(op.out, Word(@is_equal(op.a, @cell(op.b))))
    :less => @put(op.out, Word(@is_less(op.a, @cell(op.b))))
    :add_k => @put(op.out, @number(op.a) +% op.k)
    :multiply_k => @put(op.out, @number(op.a) *% op.k)
    :divide_k => @put(op.out, divide_by(@number(op.a), op.k, op.m))
    :remainder_k => @put(op.out, @number(op.a) -% divide_by(@number(op.a), op.k, op.m) *% op.n)
    :bit_and_k => @put(op.out, @number(op.a) & op.k)
    :shift_right_k => @put(op.out, @number(op.a) >> (op.k & 31))
    :equal_k => @put(op.out, Word(@is_equal(op.a, C.of_number(op.k))))
    :less_k => @put(op.out, Word(@is_less(op.a, C.of_number(op.k))))
    :greater_k => @put(op.out, Word(audit.is_less(C.of_number(op.k), @cell(op.a))))
    :add_add => @put(op.out, @number(op.a) +% @number(op.b) +% @number(op.c))
    :add_subtract => @put(op.out, @number(op.a) +% @number(op.b) -% @number(op.c))
    :subtract_add => @put(op.out, @difference(op) +% @number(op.c))
    :multiply_add => @put(op.out, @number(op.a) *% @number(op.b) +% @number(op.c))
    :multiply_k_add => @put(op.out, @number(op.a) *% op.k +% @number(op.b))
    :multiply_k_add_k => @put(op.out, @number(op.a) *% op.k +% op.m)
    :bit_field => @put(op.out, (@number(op.a) >> (op.k & 31)) & op.m)
    :difference_times => @put(op.out, @difference(op) *% @number(op.c))
    :scale => @put(op.out, quotient(@number(op.a) *% @number(op.b), @number(op.c)))
    :scale_difference => @put(op.out, @scaled_difference(op))
    :interpolate => @put(op.out, @scaled_difference(op) +% @number(op.e))
    :difference_times_k => @put(op.out, @difference(op) *% op.k)
    :difference_over_k => @put(op.out, divide_by(@difference(op), op.k, op.m))
    :scale_k => @put(op.out, scaled(@number(op.a), op))
    :scale_difference_k => @put(op.out, scaled(@difference(op), op))
    :interpolate_k => @put(op.out, scaled(@difference(op), op) +% @number(op.c))
    :add_quotient_k => @put(op.out, divide_by(@number(op.a), op.k, op.m) +% @number(op.b))
    :subtract_quotient_k => @put(op.out, @number(op.a) -% divide_by(@number(op.b), op.k, op.m))
    :add_scaled_k => @put(op.out, scaled(@number(op.a), op) +% @number(op.b))
    :subtract_scaled_k => @put(op.out, @number(op.a) -% scaled(@number(op.b), op))
    :get_global => @set(op.out, @globals[u32.wrap(op.k)])
    :set_global => @globals[u32.wrap(op.k)] = @cell(op.a)
    :get_global_at => @set(op.out, @globals[@global_index(op)])
    :set_global_at => {
      index = @global_index(op)
      @globals[index] = @cell(op.b)
    }
    :allocate => @set(op.out, @new_block(@number(op.a)))
    :allocate_k => @set(op.out, @new_block(op.k))
    :pack_two => @set(op.out, @new_pair(@cell(op.a), @cell(op.b)))
    :pack_link => {
      link = @heap.link_before_collection(@cell(op.a), @cell(op.b), next: @cell(op.c))
      @set(op.out, @heap.address_at(link else fail Stop {}))
    }
    :load => @set(op.out, @heap.word_at(@offset(op.a, op.k)))
    :load_at => @set(op.out, @heap.word_at(@offset(op.a, @number(op.b))))
    :load_at_k => @set(op.out, @heap.word_at(@offset(op.a, @number(op.b) +% op.k)))
    :load_point => @set_both(op, @pair(op.a, 0))
    :load_pair => @set_both(op, @pair(op.a, op.k))
    :load_pair_at => @set_both(op, @pair(op.a, @number(op.b) +% op.k))
    :add_points => @combine_points(op, (a, b) => a +% b)
    :subtract_points => @combine_points(op, (a, b) => a -% b)
    :between => @between(op, part: @number(op.c), whole: @number(op.d))
    :between_k => @combine_points(op, (a, b) => scaled(a -% b, op) +% b)
    :store => @store(@offset(op.a, op.k), @cell(op.b))
    :store_at => @store(@offset(op.a, @number(op.b)), @cell(op.c))
    :store_new_pair => {
      offset = @offset(op.a, @number(op.b))
      @store(offset, @new_pair(@cell(op.c), @cell(op.d)))
    }
    :move_to => @drawing.move_to(Point { x: @number(op.a), y: @number(op.b) })
    :line_to => @drawing.line_to(Point { x: @number(op.a), y: @number(op.b) })
    :line_to_point => @drawing.line_to(@point(op.a))
    :select_pen => @drawing.select_pen(@number(op.a))
    :stop => fail Stop {}
    :jump => return op.m
    :branch => return target(op, @cell(op.a).word() != 0)
    :branch_equal => return target(op, @is_equal(op.a, @cell(op.b)))
    :branch_equal_k => return target(op, @is_equal(op.a, C.of_number(op.k)))
    :branch_less => return target(op, @is_less(op.a, @cell(op.b)))
    :branch_less_k => return target(op, @is_less(op.a, C.of_number(op.k)))
    :branch_greater_k => return target(op, audit.is_less(C.of_number(op.k), @cell(op.a)))
    :count_to => return target(op, audit.is_less(@count(op.a), @cell(op.b)))
    :count_to_k => return target(op, @count(op.a).word() < op.k)
    :call => {
      @call(op, at)
      return op.m
    }
    :leave => {
      if @engine.nesting == 0 { fail Stop {} }
      @engine.nesting -= 1
      call = code[@engine.calls[@engine.nesting]]
      @engine.window -= call.d
      return call.n
    }
  }

  at + 1
}

inline fn Machine.cell(self, register: Register) -> C {
  @engine.registers[@engine.window + register]
}

inline fn Machine.number(self, register: Register) -> Word { audit.number(@cell(register)) }

inline fn Machine.set(edit self, register: Register, cell: C) {
  @engine.registers[@engine.window + register] = cell
}

inline fn Machine.put(edit self, register: Register, word: Word) {
  @set(register, C.of_number(word))
}

inline fn Machine.set_both(edit self, op: Instruction, cells: (C, C)) {
  @set(op.out, cells.0)
  @set(op.second_out, cells.1)
}

inline fn Machine.is_equal(self, register: Register, other: C) -> Bool {
  audit.is_equal(@cell(register), other)
}

inline fn Machine.is_less(self, register: Register, other: C) -> Bool {
  audit.is_less(@cell(register), other)
}

inline fn Machine.count(edit self, counter: Register) -> C {
  cell = C.of_number(@number(counter) +% 1)
  @set(counter, cell)
  cell
}

inline fn target(branch: Instruction, condition: Bool) -> Int {
  if condition { branch.m } else { branch.n }
}

inline fn Machine.difference(self, op: Instruction) -> Word { @number(op.a) -% @number(op.b) }

inline fn Machine.scaled_difference(self, op: Instruction) -> Word {
  quotient(@difference(op) *% @number(op.c), @number(op.d))
}

inline fn scaled(word: Word, op: Instruction) -> Word { divide_by(word *% op.k, op.m, op.n) }

inline fn Machine.global_index(self, op: Instruction) -> Size {
  index = Int(u32.wrap(op.k)) + @number(op.a)
  if 0 <= index < @globals.size { index } else { fail Stop {} }
}

inline fn Machine.offset(self, address: Register, index: Word) -> Size {
  @heap.offset_of(audit.address(@cell(address)), index) else fail Stop {}
}

inline fn Machine.pair(self, address: Register, index: Word) -> (C, C) {
  @heap.pair_at(audit.address(@cell(address)), index) else fail Stop {}
}

inline fn Machine.point(self, address: Register) -> Point {
  (x, y) = @pair(address, 0)
  Point { x: audit.number(x), y: audit.number(y) }
}

inline fn Machine.combine_points(
  edit self,
  op: Instruction,
  operation: fn(Word, Word) -> Word fails Stop | Doubt,
) {
  (a, b) = (@point(op.a), @point(op.b))
  @set_both(op, (C.of_number(operation(a.x, b.x)), C.of_number(operation(a.y, b.y))))
}

inline fn Machine.between(edit self, op: Instruction, part: Word, whole: Word) {
  if whole != @engine.divisor.word {
    if whole < 1 {
      return @combine_points(op, (a, b) => quotient((a -% b) *% part, whole) +% b)
    }

    @engine.divisor = Divisor(whole)
  }

  divisor = @engine.divisor
  @combine_points(op, (a, b) => divisor.divide((a -% b) *% part) +% b)
}

inline fn Machine.store(edit self, offset: Size, cell: C) { @heap.store(offset, cell) }

inline fn Machine.new_block(edit self, size: Word) -> C {
  if size < 0 { fail Stop {} }
  if size == 0 { return C.of_number(0) }
  start = @heap.allocate_before_collection(size) else fail Stop {}
  @heap.address_at(start)
}

inline fn Machine.new_pair(edit self, first: C, second: C) -> C {
  start = @heap.pair_before_collection(first, second) else fail Stop {}
  @heap.address_at(start)
}

// Says whether the stack may be this large, counting from the start of the running frame.
inline fn Machine.has_room(self, words: Int) -> Bool {
  @engine.window + words_per_call * @engine.nesting + words <= @engine.room
}

inline fn Machine.call(edit self, op: Instruction, at: Size) {
  window = @engine.window + op.d
  if window > max_window or @engine.nesting == max_nesting { fail Stop {} }
  if not @has_room(Int(op.d) + words_per_call) { fail Stop {} }
  @engine.calls[@engine.nesting] = u32(at)
  @engine.nesting += 1

  // It's quicker to write too many words than to count them, and those above the frame are unused.
  (a, b, c) = (@cell(op.a), @cell(op.b), @cell(op.c))
  (arguments, locals) = (@engine.window + op.out, @engine.window + op.second_out)
  edit registers = @engine.registers
  (registers[arguments], registers[arguments + 1], registers[arguments + 2]) = (a, b, c)
  for i in 0..8 { registers[locals + i] = C.of_number(0) }
  if op.e > 8 { registers[locals..locals + op.e].fill(C.of_number(0)) }
  @engine.window = window
}

inline fn quotient(a: Word, b: Word) -> Word {
  if b > 0 { return a / b }
  if b == 0 { fail Stop {} }
  Word.wrap(Int(a) / b)
}

inline fn remainder(a: Word, b: Word) -> Word {
  if b > 0 { return a % b }
  if b == 0 { fail Stop {} }
  Word(Int(a) % b)
}
