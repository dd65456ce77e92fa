// The benchmark's programs that aren't among the samples.

import plotter { Builder, Program, Word }
import plotter/instructions { Code, Local, count_up, sequence, when }

// The Koch curve, by a procedure that calls itself for each of a line's four parts.
pub fn koch(depth: Word) -> Program {
  var builder = Builder()
  curve = builder.declare(arguments: 3, results: 0)
  (from, to, level, dx, dy) = (Local(0), Local(1), Local(2), Local(3), Local(4))
  (left, peak, right) = (Local(5), Local(6), Local(7))

  // The peak is above the middle, by a third of the line times the sine of 60 degrees.
  height: Code = [:push(866), :multiply, :push(1000), :divide]
  deeper: Code = [:get(level), :push(1), :subtract, :call(curve)]
  divide_line = sequence([
    [:get(to), :load(0), :get(from), :load(0), :subtract, :push(3), :divide, :set(dx)],
    [:get(to), :load(1), :get(from), :load(1), :subtract, :push(3), :divide, :set(dy)],
    [:get(from), :load(0), :get(dx), :add, :get(from), :load(1), :get(dy), :add],
    [:pack(2), :set(left)],
    [:get(to), :load(0), :get(dx), :subtract, :get(to), :load(1), :get(dy), :subtract],
    [:pack(2), :set(right)],
    [:get(left), :load(0), :get(dx), :push(2), :divide, :add, :get(dy)] + height + [:subtract],
    [:get(left), :load(1), :get(dy), :push(2), :divide, :add, :get(dx)] + height + [:add],
    [:pack(2), :set(peak)],
    [:get(from), :get(left)] + deeper,
    [:get(left), :get(peak)] + deeper,
    [:get(peak), :get(right)] + deeper,
    [:get(right), :get(to)] + deeper,
  ])

  draw_line: Code = [:get(to), :load(0), :get(to), :load(1), :line_to]
  builder.define(curve, when([:get(level)], divide_line, otherwise: draw_line))

  ends: Code = [:push(0), :push(0), :pack(2), :push(1_771_470), :push(0), :pack(2)]
  builder.finish(ends + [:push(depth), :call(curve)])
}

// Makes `count` paths, each an array of 1 to 200 random points, and keeps the latest in globals.
pub fn recent_paths(count: Word, kept: u16) -> Program {
  var builder = Builder()
  seed = builder.globals([1])
  recent = builder.globals(List.filled(kept, Word(0)))

  // limit -> a number below it
  next_below = sequence([
    [:get_global(seed), :push(1_103_515_245), :multiply, :push(12_345), :add, :set_global(seed)],
    [:get_global(seed), :push(16), :shift_right, :push(0x7fff), :bit_and, :get(0), :remainder],
  ])

  below = builder.procedure(arguments: 1, results: 1, next_below)
  (n, size, path, i) = (Local(0), Local(1), Local(2), Local(3))
  coordinate: Code = [:push(30_000), :call(below)]
  add_point = sequence([[:get(path), :get(i)], coordinate, coordinate, [:pack(2), :store_at]])
  add_path = sequence([
    [:push(200), :call(below), :push(1), :add, :set(size), :get(size), :allocate, :set(path)],
    count_up(i, [:get(size)], add_point),
    [:get(n), :push(Word(kept)), :remainder, :get(path), :set_global_at(recent)],
  ])

  builder.finish(count_up(n, [:push(count)], add_path))
}
