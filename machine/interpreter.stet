// Runs a program on the collected heap. This stack machine defines what each instruction does. Once
// a program has run for a while, its loops are handed to the engine, which does the same faster.

part engine

import ../collector/blocks { Block }
import ../collector/cell { Cell }
import ../collector/heap { Heap, Roots, Statistics }
import ../collector/layout {
  HeapStart, PageCount, Word, first_address, is_possible_heap, page_words,
}
import ../translator/code { Call, Instruction, Label, Register, max_trace_length }
import ../translator/divisor { Divisor, divide_by }
import ../translator/translation { Translation }
import ./audit { Doubt }
import ./drawing { Drawing, Paper, Point }
import ./faults { Fault, Reason }
import ./program { Place, Program, words_per_call }

pub data Options {
  heap_pages: PageCount = 512,  // A page is 128 words, so this is 256 KiB.
  is_blacklisting: Bool = true,

  // The most locals and working words that there may be, counting 8 more for each unfinished call.
  stack_words: Size = 16_777_216,

  // The address of the heap's first word. A number that's below it never keeps garbage alive.
  heap_start: HeapStart = first_address,

  // The heap starts with `heap_pages`, and may grow to this many. None means `heap_pages`.
  max_heap_pages: PageCount? = none,
} where is_possible_heap(heap_start, heap_pages, max_heap_pages else heap_pages)

// A procedure's locals are the stack's words from `base` up to `floor`, and it works above them.
type Frame { base: Size, floor: Size, results: Size }

// These are kept off the stack, so a program can't damage them and the collector needn't read them.
type Caller { frame: Frame, resume_at: Size }

// Only a machine with tags can be in doubt, and it's no use after that.
type Status = running | finished | stopped(Fault) | in_doubt

pub type Machine<C: Cell = Word, P: Paper = Drawing> {
  program: Program,
  heap: Heap<C>,
  pub readonly globals: List<C>,
  pub readonly stack: List<C>,
  pub readonly drawing: P,
  stack_words: Size,
  frame: Frame,
  callers: List<Caller> = [],
  next: Size,
  status: Status,
  steps_before_translating: Size,
  translation: Box<Translation>? = none,
  engine: Engine<C>,
}

pub fn Machine.new(take program: Program, options: Options = Options {}) -> Machine<C, P> {
  claim result.is_within_limit() and result.stack_words == options.stack_words

  main = program.procedures[program.main]
  fits = main.locals <= options.stack_words
  overflow = Fault { reason: :stack_overflow, place: program.place_of(main.entry) }
  Machine {
    heap: Heap(
      options.heap_pages, options.is_blacklisting, options.heap_start, options.max_heap_pages,
    ),
    globals: program.globals.map(word => C.of_number(word)),
    stack: List.filled(if fits { main.locals } else { 0 }, C.of_number(0)),
    drawing: P.blank(),
    stack_words: options.stack_words,
    frame: Frame { base: 0, floor: main.locals, results: 0 },
    next: main.entry,
    status: if fits { :running } else { :stopped(overflow) },

    // Translating takes about this long, so a short program doesn't pay for it.
    steps_before_translating: 2000 + 50 * program.code.size,
    engine: Engine { registers: [C.of_number(0); register_count] },
    program,
  }
}

// Runs the program to its end. After a fault, the drawing has what was drawn before it, and the
// machine goes no further.
pub fn Machine.run(edit self) fails Fault {
  while not @advance(1 << 40, is_metered: false) {}
}

// Runs at most this many more instructions, and says whether the program has ended.
pub fn Machine.run_for(edit self, steps: Size) -> Bool fails Fault {
  @advance(steps, is_metered: true)
}

// Unless it's metered, the engine's steps needn't be counted.
fn Machine.advance(edit self, steps: Size, is_metered: Bool) -> Bool fails Fault {
  if @status is :running {
    @execute(steps, is_metered) catch failure {
      @status = match failure {
        Reason(reason) => :stopped(Fault { reason, place: @program.place_of(@next - 1) })
        Doubt(_) => :in_doubt
      }
    }
  }

  if @status is :stopped(fault) { fail fault }
  @status is not :running
}

// Collects now. Allocation does that by itself, so this is only needed to bring the statistics up
// to date.
pub fn Machine.collect(edit self) {
  claim @heap.has_collected(old @heap, Roots { stack: old @stack, globals: old @globals })

  @heap.collect(Roots { stack: @stack, globals: @globals })
}

// Collects, and then cuts the heap down to this many pages, if it has more, and frees their memory.
// Blocks never move, so the cut stops short at the last page that has a kept one. Returns how many
// pages are left. The heap can still grow to its limit.
pub fn Machine.shrink_heap(edit self, pages: Int) -> Size {
  require pages >= 1
  claim @heap.has_shrunk(old @heap, pages, Roots { stack: old @stack, globals: old @globals })
  claim result * page_words == @heap.size_in_words()

  // Nothing else changes, such as its drawing, or whether it has ended or faulted.
  claim identical(self, Machine { ..old self, heap: @heap })

  @heap.shrink(pages, Roots { stack: @stack, globals: @globals })
  @statistics().heap_pages
}

pub fn Machine.statistics(self) -> Statistics { @heap.statistics() }

internal fn Machine.heap_words(self) -> Size { @heap.size_in_words() }

internal fn Machine.has_ever_blacklisted(self) -> Bool { @heap.has_ever_blacklisted() }

internal fn Machine.is_in_doubt(self) -> Bool { @status is :in_doubt }

// Returns the instruction that a paused machine would run next.
internal fn Machine.next_place(self) -> Place { @program.place_of(@next) }

// Returns how many words the program can really reach.
internal fn Machine.reachable_words(take self) -> Size {
  require C.is_tagged
  claim result == (old @heap).words_reached_from(Roots { stack: old @stack, globals: old @globals })

  (take @heap).reachable_words(Roots { stack: @stack, globals: @globals })
}

inline fn Machine.execute(edit self, steps: Size, is_metered: Bool) fails Reason | Doubt {
  if steps > max_trace_length {
    @execute_with_engine(steps, is_metered)
  } else {
    _ = @interpret(steps)
  }
}

fn Machine.execute_with_engine(edit self, steps: Size, is_metered: Bool) fails Reason | Doubt {
  warm_up = min(steps, @steps_before_translating)
  @steps_before_translating -= warm_up
  _ = @interpret(warm_up)
  if warm_up == steps or @status is :finished { return }

  if @translation?.is_metered != is_metered {
    @translation = Box.of(Translation(@program, is_metered))
  }

  var left = steps - warm_up
  while left > 0 and @status is :running {
    left = @interpret(left)
    while @status is :running and @can_hand_over(left) { left = @hand_over(left) }
  }
}

inline fn Machine.label(self) -> Label {
  Label { position: @next, depth: @stack.size - @frame.base }
}

inline fn Machine.can_hand_over(self, steps: Size) -> Bool {
  steps > max_trace_length
    and @translation is some(translation)
    and translation.may_start_at(@label())
}

// Runs the engine until it stops, and then the rest of that trace. Returns how many steps are left.
fn Machine.hand_over(edit self, steps: Size) -> Size fails Reason | Doubt {
  var translation = @translation.take() else panic("there's a translation to hand over to")
  start = translation.start_of(@program, @label()) else {
    @translation = translation
    return steps
  }

  // Near the stack's limit each trace has to be checked, which only metered code does.
  if @stack_size_below_frame() + translation.headroom() > @stack_words {
    @translation = Box.of(Translation(@program, is_metered: true))
    return steps
  }

  (left, unfinished) = @run_translated(translation, start, steps)
  @translation = translation
  rest_of_trace = min(left, max(unfinished, 1))
  left - rest_of_trace + @interpret(rest_of_trace)
}

// Returns how many of the steps are left. It pauses after a jump if the engine can take over there.
fn Machine.interpret(edit self, steps: Size) -> Size fails Reason | Doubt {
  // No instruction takes the stack past its limit, even if it faults.
  claim if (old self).is_within_limit() { @is_within_limit() }
  claim @stack_words == old @stack_words

  for left in reverse 0..steps {
    invariant @stack_words == old @stack_words
    invariant if (old self).is_within_limit() { @is_within_limit() }

    op = @program.code[@next]
    @next += 1
    match op {
      :push(word) => @grow_stack(C.of_number(word))
      :drop => _ = @pop()
      :duplicate => @grow_stack(@stack[@start_of_top(1)])
      :swap => {
        (a, b) = @pop_two()
        @stack.extend([b, a])
      }
      :get(local) => @grow_stack(@stack[@frame.base + local])
      :set(local) => {
        word = @pop()
        @stack[@frame.base + local] = word
      }
      :get_global(global) => @grow_stack(@globals[global])
      :set_global(global) => @globals[global] = @pop()
      :get_global_at(first) => {
        index = @pop_number()
        @stack.push(@globals.get(Int(first) + index) else fail :no_such_global)
      }
      :set_global_at(first) => {
        word = @pop()
        index = @pop_number()
        edit global = @globals.get(Int(first) + index) else fail :no_such_global
        global = word
      }
      :add => @combine((a, b) => a +% b)
      :subtract => @combine((a, b) => a -% b)
      :multiply => @combine((a, b) => a *% b)
      :divide => @combine((a, b) => Word.wrap(Int(a) / divisor(b)))
      :remainder => @combine((a, b) => Word(Int(a) % divisor(b)))
      :bit_and => @combine((a, b) => a & b)
      :bit_or => @combine((a, b) => a | b)
      :bit_xor => @combine((a, b) => a ^ b)
      :shift_left => @combine((a, b) => a <<% (b & 31))
      :shift_right => @combine((a, b) => a >> (b & 31))
      :equal => {
        (a, b) = @pop_two()
        @stack.push(C.of_number(Word(audit.is_equal(a, b))))
      }
      :less => {
        (a, b) = @pop_two()
        @stack.push(C.of_number(Word(audit.is_less(a, b))))
      }
      :jump(distance) => {
        @next += distance
        if @can_hand_over(left) { return left }
      }
      :jump_if_zero(distance) => {
        if @pop().word() == 0 { @next += distance }
        if @can_hand_over(left) { return left }
      }
      :call(procedure) => {
        callee = @program.procedures[procedure]
        shift = @start_of_top(callee.arguments) - @frame.base
        @expect_room(callee.locals - callee.arguments + words_per_call)
        @enter(Call { procedure, shift, resume_at: @next })
        @stack.grow_to(@frame.floor, C.of_number(0))
        @next = callee.entry
      }
      :leave => {
        from = @start_of_top(@frame.results)
        caller = @callers.pop() else {
          @status = :finished
          return left
        }

        @stack.remove_range(@frame.base, from)
        (@frame, @next) = (caller.frame, caller.resume_at)
      }
      :allocate => {
        size = Size.of(@pop_number()) else fail :negative_size
        if size == 0 {
          @stack.push(C.of_number(0))
        } else {
          block = @allocate(size)
          @stack.push(@heap.address_at(block.start))
        }
      }
      :pack(0) => @grow_stack(C.of_number(0))
      :pack(size) => {
        // The words stay on the stack until there's a block, as they may be the only references.
        from = @start_of_top(size)
        block = @allocate(size)
        @heap.fill(block, @stack[from..])
        @stack.truncate(from)
        @stack.push(@heap.address_at(block.start))
      }
      :load(index) => {
        address = @pop_address()
        @stack.push(@heap.word_at(offset_in(@heap, address, index)))
      }
      :store(index) => {
        word = @pop()
        address = @pop_address()
        @heap.store(offset_in(@heap, address, index), word)
      }
      :load_at => {
        index = @pop_number()
        address = @pop_address()
        @stack.push(@heap.word_at(offset_in(@heap, address, index)))
      }
      :store_at => {
        word = @pop()
        index = @pop_number()
        address = @pop_address()
        @heap.store(offset_in(@heap, address, index), word)
      }
      :move_to => @drawing.move_to(@pop_point())
      :line_to => @drawing.line_to(@pop_point())
      :select_pen => @drawing.select_pen(@pop_number())
    }
  }

  0
}

spec fn Machine.is_within_limit(self) -> Bool { @stack.size + 8 * @callers.size <= @stack_words }

inline fn Machine.stack_size(self) -> Int { @stack.size + words_per_call * @callers.size }

inline fn Machine.stack_size_below_frame(self) -> Int {
  @frame.base + words_per_call * @callers.size
}

inline fn Machine.expect_room(self, words: Int) fails Reason {
  if @stack_size() + words > @stack_words { fail :stack_overflow }
}

// An instruction that has popped a word has room for its result, and needn't use this.
inline fn Machine.grow_stack(edit self, cell: C) fails Reason {
  @expect_room(1)
  @stack.push(cell)
}

inline fn Machine.enter(edit self, call: Call) {
  callee = @program.procedures[call.procedure]
  base = @frame.base + call.shift
  @callers.push(Caller { frame: @frame, resume_at: call.resume_at })
  @frame = Frame { base, floor: base + callee.locals, results: callee.results }
}

// Returns where the topmost words of the stack begin.
inline fn Machine.start_of_top(self, count: Size) -> Size fails Reason {
  if @stack.size - count < @frame.floor { fail :stack_underflow }
  @stack.size - count
}

inline fn Machine.pop(edit self) -> C fails Reason {
  at = @start_of_top(1)
  word = @stack[at]
  @stack.truncate(at)
  word
}

inline fn Machine.pop_two(edit self) -> (C, C) fails Reason {
  b = @pop()
  (@pop(), b)
}

inline fn Machine.pop_number(edit self) -> Word fails Reason | Doubt { audit.number(@pop()) }

inline fn Machine.pop_address(edit self) -> Word fails Reason | Doubt { audit.address(@pop()) }

inline fn Machine.pop_point(edit self) -> Point fails Reason | Doubt {
  y = @pop_number()
  Point { x: @pop_number(), y }
}

inline fn Machine.combine(edit self, operation: fn(Word, Word) -> Word fails Reason)
    fails Reason | Doubt {
  b = @pop_number()
  a = @pop_number()
  @stack.push(C.of_number(operation(a, b)))
}

inline fn Machine.allocate(edit self, size: Size) -> Block fails Reason {
  // Whatever any word of the stack or any global leads to is kept.
  claim @heap.has_kept(old @heap, Roots { stack: old @stack, globals: old @globals })

  @heap.allocate(size, Roots { stack: @stack, globals: @globals }) else fail :out_of_memory
}

fn divisor(word: Word) -> Int fails Reason {
  if word == 0 { fail :division_by_zero }
  word
}

// What lies beside a block depends on the collector, so a program mustn't be let near it.
inline fn offset_in<C: Cell>(heap: Heap<C>, address: Word, index: Word) -> Size fails Reason {
  heap.offset_of(address, index) else {
    fail if heap.block_at(address) is none { :not_an_address } else { :outside_block }
  }
}
