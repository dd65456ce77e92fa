// A plain, slow machine with unlimited memory, whose values say whether they're numbers or
// addresses. It defines what a program should draw and what it can really reach, and it stops one
// that disguises an address or draws with it. It frees nothing unless it's told to.
//
// The real machine is tested against this one, so the two must not share their logic.

import ../collector/layout { Word, first_address }
import ../instructions { Op, Procedure }
import ./drawing { Drawing, Paper, Point }
import ./faults { Fault, Reason }
import ./program { Program }

// An offset may be its block's size, which is just past the end.
type Address { block: u32, offset: u32 }
type Value = number(Word) | address(Address)

// Where a block's words are in `memory`.
type Extent { start: Size, size: Size }

// A call that hasn't returned. Its locals, and then its working words, are on the one stack that
// all calls share. A list of its own would keep room for the most that it had ever held.
type Activation { first_local: Size, first_working: Size, results: Size, next: Size }

pub type Reference<P: Paper = Drawing> {
  program: Program,
  stack_words: Int,
  globals: List<Value>,
  stack: List<Value>,
  current: Activation,
  callers: List<Activation> = [],
  memory: List<Value> = [],
  blocks: List<Extent> = [],
  drawing: P,
}

pub fn Reference.new(take program: Program, stack_words: Int = Int.max_value()) -> Reference<P> {
  main = activation(program, program.main, first_local: 0)
  Reference {
    stack_words,
    globals: program.globals.map(word => Value.number(word)),
    stack: List.filled(main.first_working, Value.number(0)),
    current: main,
    drawing: P.blank(),
    program,
  }
}

// Runs one instruction, and says whether the program has ended.
pub fn Reference.step(edit self) -> Bool fails Fault {
  position = @current.next
  op = @program.code[position]
  {
    @check_stack()  // The main procedure's locals may not fit.
    if op == :leave and @callers.is_empty() { return true }
    @current.next += 1
    @perform(op)
    @check_stack()
  } catch reason {
    fail Fault { reason, place: @program.place_of(position) }
  }

  false
}

// Says whether the next instruction asks for a block, with a number as its size.
pub fn Reference.is_asking_for_block(self) -> Bool {
  @program.code[@current.next] is :allocate
    and @stack[@current.first_working..].last() is some(:number(_))
}

pub fn Reference.stack_size(self) -> Size { @stack.size + 8 * @callers.size }

fn Reference.check_stack(self) fails Reason {
  if @stack_size() > @stack_words { fail :stack_overflow }
}

fn activation(program: Program, procedure: Procedure, first_local: Size) -> Activation {
  definition = program.procedures[procedure]
  first_working = first_local + definition.locals
  Activation { first_local, first_working, results: definition.results, next: definition.entry }
}

fn Reference.perform(edit self, op: Op) fails Reason {
  operands = @pop(operand_count(op, @program, @current.results))
  match op {
    :push(word) => @push(:number(word))
    :drop => {}
    :duplicate => @stack.extend(operands + operands)
    :swap => @stack.extend(operands.reversed())
    :get(local) => @push(@stack[@current.first_local + local])
    :set(local) => @stack[@current.first_local + local] = operands[0]
    :get_global(global) => @push(@globals[global])
    :set_global(global) => @globals[global] = operands[0]
    :get_global_at(first) => @push(@globals[@global_index(first, operands[0])])
    :set_global_at(first) => @globals[@global_index(first, operands[0])] = operands[1]
    :add | :subtract | :equal | :less => @push(@mix(op, operands[0], operands[1]))
    :multiply | :divide | :remainder | :bit_and | :bit_or | :bit_xor | :shift_left
        | :shift_right => {
      @push(calculate(op, number(operands[0]), number(operands[1])))
    }
    :jump(distance) => @current.next += distance
    :jump_if_zero(distance) => if operands[0] == :number(0) { @current.next += distance }
    :call(procedure) => {
      callee = activation(@program, procedure, first_local: @stack.size)
      @stack.extend(operands)
      @stack.grow_to(callee.first_working, :number(0))
      @callers.push(replace(edit @current, callee))
    }
    :leave => {
      @stack.truncate(@current.first_local)
      @stack.extend(operands)
      @current = @callers.pop() else panic("step ends the main procedure itself")
    }
    :allocate => {
      size = Size.of(number(operands[0])) else fail :negative_size
      @push_block(List.filled(size, Value.number(0)))
    }
    :pack(_) => @push_block(operands)
    :load(index) => @push(@memory[@cell(operands[0], :number(index))])
    :store(index) => @memory[@cell(operands[0], :number(index))] = operands[1]
    :load_at => @push(@memory[@cell(operands[0], operands[1])])
    :store_at => @memory[@cell(operands[0], operands[1])] = operands[2]
    :move_to => @drawing.move_to(point(operands))
    :line_to => @drawing.line_to(point(operands))
    :select_pen => @drawing.select_pen(Word(number(operands[0])))
  }
}

fn operand_count(op: Op, program: Program, results: Size) -> Size {
  match op {
    :push(_) | :get(_) | :get_global(_) | :jump(_) => 0
    :drop | :duplicate | :set(_) | :set_global(_) | :get_global_at(_) | :jump_if_zero(_) => 1
    :allocate | :load(_) | :select_pen => 1
    :swap | :set_global_at(_) | :store(_) | :load_at | :move_to | :line_to => 2
    :add | :subtract | :multiply | :divide | :remainder | :equal | :less => 2
    :bit_and | :bit_or | :bit_xor | :shift_left | :shift_right => 2
    :store_at => 3
    :pack(size) => size
    :call(procedure) => program.procedures[procedure].arguments
    :leave => results
  }
}

fn Reference.push(edit self, value: Value) { @stack.push(value) }

fn Reference.pop(edit self, count: Size) -> List<Value> fails Reason {
  if count > @stack.size - @current.first_working { fail :stack_underflow }
  @stack.split_off(@stack.size - count)
}

fn Reference.push_block(edit self, values: [Value]) {
  if values.is_empty() { return @push(:number(0)) }
  @push(:address(Address { block: u32(@blocks.size), offset: 0 }))
  @blocks.push(Extent { start: @memory.size, size: values.size })
  @memory.extend(values)
}

fn number(value: Value) -> Int fails Reason {
  :number(word) = value else fail :misused_address
  word
}

fn point(operands: [Value]) -> Point fails Reason {
  Point { x: Word(number(operands[0])), y: Word(number(operands[1])) }
}

fn calculate(op: Op, a: Int, b: Int) -> Value fails Reason {
  if op is :divide | :remainder and b == 0 { fail :division_by_zero }
  exact = match op {
    :add => a + b
    :subtract => a - b
    :multiply => a * b
    :divide => a / b
    :remainder => a - a / b * b
    :bit_and => a & b
    :bit_or => a | b
    :bit_xor => a ^ b
    :shift_left => a * 2.pow(b.floor_mod(32))
    :shift_right => a.floor_div(2.pow(b.floor_mod(32)))
    :equal => Int(a == b)
    :less => Int(a < b)
    else => panic("only arithmetic is calculated")
  }

  :number(Word.wrap(exact))
}

// Does the arithmetic that may involve addresses, if its answer is the same wherever blocks lie.
fn Reference.mix(self, op: Op, left: Value, right: Value) -> Value fails Reason {
  match (op, left, right) {
    (_, :number(a), :number(b)) => calculate(op, a, b)
    (:add, :address(a), :number(n)) | (:add, :number(n), :address(a)) => @moved(a, n)
    (:subtract, :address(a), :number(n)) => @moved(a, -Int(n))
    (:subtract | :equal | :less, :address(a), :address(b)) if a.block == b.block => {
      calculate(op, a.offset, b.offset)
    }
    (:equal, :address(a), :address(b)) if @is_inside(a) and @is_inside(b) => :number(0)
    (:equal | :less, :address(_), :number(n)) if n < first_address =>
      calculate(op, first_address, n)
    (:equal | :less, :number(n), :address(_)) if n < first_address =>
      calculate(op, n, first_address)
    else => fail :misused_address
  }
}

fn Reference.is_inside(self, address: Address) -> Bool {
  address.offset < @blocks[address.block].size
}

fn Reference.moved(self, address: Address, distance: Int) -> Value fails Reason {
  offset = address.offset + distance
  if not @is_inside(address) or not 0 <= offset <= @blocks[address.block].size {
    fail :misused_address
  }

  :address(Address { block: address.block, offset: u32(offset) })
}

fn Reference.global_index(self, first: Int, index: Value) -> Size fails Reason {
  if not 0 <= first + number(index) < @globals.size { fail :no_such_global }
  first + number(index)
}

// Returns the position in `memory` that a load or a store uses.
fn Reference.cell(self, value: Value, index: Value) -> Size fails Reason {
  match value {
    :number(n) => fail if n < first_address { :not_an_address } else { :misused_address }
    :address(address) => {
      if not @is_inside(address) { fail :misused_address }
      offset = address.offset + number(index)
      if not 0 <= offset < @blocks[address.block].size { fail :outside_block }
      @blocks[address.block].start + offset
    }
  }
}

// Counts the words of the blocks that real addresses lead to.
pub fn Reference.reachable_words(self) -> Size {
  @reachable_blocks().sum(block => @blocks[block].size)
}

// Counts the words of all of its blocks, including the garbage.
pub fn Reference.held_words(self) -> Size { @memory.size }

pub fn Reference.call_depth(self) -> Size { @callers.size }

fn Reference.reachable_blocks(self) -> List<u32> {
  var reached = Set<u32>(), unread = List<u32>()
  @reach(@globals, edit reached, edit unread)
  @reach(@stack, edit reached, edit unread)
  while unread.pop() is some(block) {
    Extent { start, size } = @blocks[block]
    @reach(@memory[start..start + size], edit reached, edit unread)
  }

  reached.keys()
}

// Adds each new block that these values land in to both collections.
fn Reference.reach(self, values: [Value], edit reached: Set<u32>, edit unread: List<u32>) {
  for value in values {
    if value is :address(address) and @is_inside(address) and not reached.has(address.block) {
      reached.add(address.block)
      unread.push(address.block)
    }
  }
}

// Frees the blocks that can't be reached. A program can't tell, as it never sees a block's number.
pub fn Reference.forget_garbage(edit self) {
  var kept = List<Value>()
  for block in @reachable_blocks() {
    Extent { start, size } = @blocks[block]
    @blocks[block].start = kept.size
    kept.extend(@memory[start..start + size])
  }

  @memory = kept

  // An address just past a block's end can still be compared, so that block keeps a number and a
  // size, though it may have no words.
  var numbers = Map<u32, u32>()
  renumber(edit @memory, edit numbers)
  renumber(edit @globals, edit numbers)
  renumber(edit @stack, edit numbers)
  @blocks = numbers.map((block, _) => @blocks[block])
}

// Numbers the blocks again, in the order that their addresses are met.
fn renumber(edit values: [Value], edit numbers: Map<u32, u32>) {
  for edit value in values {
    if edit value is :address(address) {
      address.block = numbers.get_or_insert(address.block, u32(numbers.size))
    }
  }
}
