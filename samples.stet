// Drawings to try the machine on. None of them ever frees anything.
//
// A point is a block of x and y. A path is an array of points, or a list of links, each of which is
// a block of a point and the next link.

pub module

import math { tau }
import random
import ./instructions { Code, Local, Procedure, count_up, repeat_while, sequence, when }
import ./plotter { Builder, Program, Word }

// The count of lines has to fit in a word.
pub type Folds = Int where 0 <= it <= 30
pub type Count = u16 where it >= 1

// The dragon curve, which is a strip of paper that's folded in half again and again and then opened
// out. Its whole path stays alive, at 4 words for each of its 2^folds pieces.
pub fn dragon(folds: Folds) -> Program {
  var builder = Builder()
  unfold = add_unfold(edit builder)
  between = add_between(edit builder)
  (path, i) = (Local(0), Local(1))
  pieces = Word(2.pow(folds))

  // The pen joins the middles of the pieces, which cuts the strip's corners.
  next_middle = sequence([
    [:get(path), :load(0), :get(path), :load(1), :load(0), :push(1), :push(2), :call(between)],
    [:get(path), :load(1), :set(path)],
    coordinates(),
  ])

  pen: Code = [:get(i), :push(max(pieces / 8, 1)), :divide, :select_pen]
  main = sequence([
    [:push(0), :push(0), :pack(2), :push(0), :pack(2), :set(path)],
    [:push(2), :push(0), :pack(2), :get(path), :pack(2), :set(path)],
    count_up(i, [:push(Word(folds))], [:get(path), :call(unfold), :set(path)]),
    next_middle + [:move_to],
    count_up(i, [:push(pieces - 1)], pen + next_middle + [:line_to]),
  ])

  finish(builder, main)
}

// path -> path, with a copy of itself in front that's turned a right angle about its first point
fn add_unfold(edit builder: Builder) -> Procedure {
  (path, link, pivot, point) = (Local(0), Local(1), Local(2), Local(3))
  turn_next_point = sequence([
    [:get(link), :load(1), :duplicate, :set(link), :load(0), :set(point)],
    [:get(pivot), :load(0), :get(point), :load(1), :add, :get(pivot), :load(1), :subtract],
    [:get(pivot), :load(1), :get(point), :load(0), :subtract, :get(pivot), :load(0), :add],
    [:pack(2), :get(path), :pack(2), :set(path)],
  ])

  body = sequence([
    [:get(path), :load(0), :set(pivot), :get(path), :set(link)],
    repeat_while([:get(link), :load(1)], turn_next_point),
    [:get(path)],
  ])

  builder.procedure(arguments: 1, results: 1, body)
}

// A flower of Bézier curves, each drawn as `steps` lines. It makes 20 short-lived blocks for each
// line, so 240 curves of 1,000 steps take nearly five million allocations.
pub fn rosette(curves: Count, steps: Count) -> Program {
  var builder = Builder()
  controls = builder.globals(List.filled_by(curves, n => petal(n, curves)).flatten())
  point_on_curve = add_point_on_curve(edit builder)
  (curve, polygon, path, i) = (Local(0), Local(1), Local(2), Local(3))
  points: Code = [:push(Word(steps) + 1)]

  read_control_point = sequence([
    [:get(curve), :push(control_points), :multiply, :get(i), :add, :push(2), :multiply],
    [:duplicate, :get_global_at(controls), :swap, :get_global_at(controls + 1), :pack(2)],
  ])

  find_point: Code = [:get(polygon), :get(i), :push(Word(steps)), :call(point_on_curve)]
  end_of_line = sequence([[:get(path), :get(i), :load_at], coordinates()])
  draw_curve = sequence([
    count_up(i, [:push(control_points)], read_control_point),
    [:pack(control_points), :set(polygon)],
    points + [:allocate, :set(path)],
    count_up(i, points, sequence([[:get(path), :get(i)], find_point, [:store_at]])),
    [:get(curve), :push(5), :multiply, :push(Word(curves)), :divide, :push(1), :add, :select_pen],
    count_up(i, points, end_of_line + when([:get(i)], [:line_to], otherwise: [:move_to])),
  ])

  finish(builder, count_up(curve, [:push(Word(curves))], draw_curve))
}

const control_points = 6

// Returns the x and y of each control point of a curve. They're small enough that the distance
// between two, times any Count, fits in a word.
fn petal(curve: Size, curves: Count) -> List<Word> {
  heading = tau * F64(curve) / F64(curves)
  swell = (5.0 * heading).cos()
  radii = [600.0, 6000.0, 12_000.0 + 3000.0 * swell, 12_000.0 + 3000.0 * swell, 6000.0, 600.0]
  turns = [-1.2, -0.9, -0.4 + 0.2 * swell, 0.4 - 0.2 * swell, 0.9, 1.2]

  var words = List<Word>()
  for i, radius in radii {
    angle = heading + turns[i] + tau / 4.0
    words.extend([rounded(radius * angle.cos()), rounded(radius * angle.sin())])
  }

  words
}

fn rounded(x: F64) -> Word { Word(x.round().to_int() else panic("a radius is finite")) }

// polygon part whole -> point, by de Casteljau's rule, with a new polygon for each round
fn add_point_on_curve(edit builder: Builder) -> Procedure {
  between = add_between(edit builder)
  (polygon, part, whole, size, smaller, i) =
    (Local(0), Local(1), Local(2), Local(3), Local(4), Local(5))
  cut_side = sequence([
    [:get(smaller), :get(i)],
    [:get(polygon), :get(i), :load_at, :get(polygon), :get(i), :push(1), :add, :load_at],
    [:get(part), :get(whole), :call(between), :store_at],
  ])

  cut_polygon = sequence([
    [:get(size), :allocate, :set(smaller)],
    count_up(i, [:get(size)], cut_side),
    [:get(smaller), :set(polygon), :get(size), :push(1), :subtract, :set(size)],
  ])

  body = sequence([
    [:push(control_points - 1), :set(size)],
    repeat_while([:get(size)], cut_polygon),
    [:get(polygon), :load(0)],
  ])

  builder.procedure(arguments: 3, results: 1, body)
}

const sky_width = 512
const trail_steps = 40

// A long exposure of the night sky. Its catalog packs each star into one word, as x * 512 + y, and
// many of those look like addresses, so this is the sample that blacklisting helps.
pub fn star_trails(stars: Count) -> Program {
  var builder = Builder()
  catalog = builder.globals(star_catalog(stars))
  (star, trail, x, y, i) = (Local(0), Local(1), Local(2), Local(3), Local(4))
  from_pole: Code = [:push(sky_width / 2), :subtract, :push(64), :multiply]

  // Two shears turn a point about the pole, by about 1/96 of a radian.
  extend_trail = sequence([
    [:get(x), :get(y), :pack(2), :get(trail), :pack(2), :set(trail)],
    [:get(x), :get(y), :push(96), :divide, :subtract, :set(x)],
    [:get(y), :get(x), :push(96), :divide, :add, :set(y)],
  ])

  next_point =
    sequence([[:get(trail), :load(0), :get(trail), :load(1), :set(trail)], coordinates()])
  draw_star = sequence([
    [:get(star), :get_global_at(catalog), :duplicate],
    sequence([[:push(sky_width), :divide], from_pole, [:set(x)]]),
    sequence([[:push(sky_width), :remainder], from_pole, [:set(y)]]),
    count_up(i, [:push(trail_steps + 1)], extend_trail),
    [:get(star), :select_pen],
    next_point + [:move_to],
    repeat_while([:get(trail)], next_point + [:line_to]),
  ])

  finish(builder, count_up(star, [:push(Word(stars))], draw_star))
}

// Scatters stars over a disk.
fn star_catalog(stars: Count) -> List<Word> {
  var rng = random.new(1), catalog = List<Word>()
  radius = sky_width / 2
  while catalog.size < stars {
    (x, y) = (rng.below(sky_width), rng.below(sky_width))
    if (x - radius).pow(2) + (y - radius).pow(2) < radius.pow(2) {
      catalog.push(Word(x * sky_width + y))
    }
  }

  catalog
}

// from to part whole -> the point that's part/whole of the way along
fn add_between(edit builder: Builder) -> Procedure {
  body = coordinate_between(0) + coordinate_between(1) + [:pack(2)]
  builder.procedure(arguments: 4, results: 1, body)
}

fn coordinate_between(axis: i32) -> Code {
  (from, to, part, whole) = (Local(0), Local(1), Local(2), Local(3))
  sequence([
    [:get(to), :load(axis), :get(from), :load(axis), :subtract],
    [:get(part), :multiply, :get(whole), :divide, :get(from), :load(axis), :add],
  ])
}

// point -> x y
fn coordinates() -> Code { [:duplicate, :load(0), :swap, :load(1)] }

fn finish(take builder: Builder, main: Code) -> Program {
  builder.finish(main) catch error { panic("a sample is well formed, but {error}") }
}
