// Programs that hold far more blocks, on the stack and in globals, than the random ones do.

import ../collector/layout { Word }
import ../instructions { Code, Local, Op, count_up, sequence, when }
import ../retention
import ../test/helpers { coordinates, drawing_of, ends_of_lines, new_point, program_of, zeros }
import ./drawing { Point }
import ./interpreter { Machine, Options }
import ./program { Builder, Program }

const i: Local = 0
const line_to_point: Code = coordinates + [:line_to]

// Leaves the point (n, -n), for the n in this local.
fn point_of(n: Local) -> Code { [:get(n), :push(0), :get(n), :subtract, :pack(2)] }

fn garbage(counter: Local, count: Word) -> Code {
  count_up(counter, [:push(count)], new_point + [:drop])
}

fn count_wrong(points: [Point], n_of: fn(Int) -> Int) -> Int {
  var wrong = 0
  for at, point in points {
    if point != Point { x: Word(n_of(at)), y: Word(-n_of(at)) } { wrong += 1 }
  }

  wrong
}

test "a point is kept by a local of each of 10,000 unfinished calls" {
  var builder = Builder()
  descend = builder.declare(arguments: 1, results: 0)
  (n, point) = (Local(0), Local(1))
  recurse = sequence([
    point_of(n) + [:set(point)],
    [:get(n), :push(1), :subtract, :call(descend)],
    [:get(point)] + line_to_point,
  ])

  builder.define(descend, when([:get(n)], recurse, otherwise: garbage(point, 100_000)))
  ends = ends_of_lines(drawing_of(builder.finish([:push(10_000), :call(descend)])))
  expect ends.size == 10_000 and count_wrong(ends, at => at + 1) == 0
}

test "a point is kept by the last of 100,000 globals" {
  main = sequence([
    [:push(3), :push(4), :pack(2), :set_global(99_999)],
    garbage(i, 100_000),
    [:get_global(99_999)] + line_to_point,
  ])

  expect ends_of_lines(drawing_of(program_of(main, zeros(100_000)))) == [Point { x: 3, y: 4 }]
}

const held = 150_000
const heap_pages = 5000

// Puts a point of its own in each of `held` globals, and in as many words of the stack.
fn holding_points(rest: [Op]) -> Program {
  hoard = count_up(i, [:push(held)], [:get(i)] + point_of(i) + [:set_global_at(0)] + point_of(i))
  program_of(hoard + rest, zeros(held))
}

test "every word of the stack and every global keeps its point through an allocation" {
  set_time_limit(120s)
  new_block = each<Code>(new_point, [:push(2), :allocate])
  main = sequence([
    count_up(i, [:push(held)], new_block + [:drop]),
    count_up(i, [:push(held)], line_to_point),
    count_up(i, [:push(held)], [:get(i), :get_global_at(0)] + line_to_point),
  ])

  ends = ends_of_lines(drawing_of(holding_points(main), Options { heap_pages }))
  expect ends.size == 2 * held
  expect count_wrong(ends, at => if at < held { held - 1 - at } else { at - held }) == 0
}

test "the stack and the globals all count in a collection that's asked for, and in the report" {
  set_time_limit(120s)
  var machine = Machine(holding_points([]), Options { heap_pages })
  machine.run()
  machine.collect()
  expect machine.statistics().retained_words == 4 * held
  expect retention.measure(holding_points([]), heap_pages).reachable_words == 4 * held
}
