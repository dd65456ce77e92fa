import ./machine/reference
import ./plotter { Machine, Options }
import ./test/helpers { drawing_of }

test "each sample draws in a tiny heap what it does with unlimited memory" {
  (program, heap_pages) = each((dragon(9), 18), (rosette(7, 70), 12), (star_trails(100), 4))
  expected = reference.run(program) else panic("a sample ends")
  var machine = Machine(program, Options { heap_pages, is_blacklisting: each(true, false) })
  machine.run()
  expect expected.fault is none and machine.drawing.lines == expected.drawing.lines
  expect machine.statistics().collections >= 5
}

test "the dragon turns as folded paper does" {
  // It's drawn toward the origin, and the rule for its turns counts away from there.
  lines = drawing_of(dragon(8)).lines.reversed()
  expect lines.size == 255

  // A line cuts the corner between two pieces, so it's half their sum.
  var x = lines[0].from.x - lines[0].to.x, y = lines[0].from.y - lines[0].to.y
  var is_left = true
  for n in 2..=lines.size {
    was_left = is_left
    is_left = (n >> n.trailing_zeros()) % 4 == 1
    if is_left == was_left {
      (x, y) = if is_left { (-y, x) } else { (y, -x) }
    }

    line = lines[n - 1]
    expect (line.from.x - line.to.x, line.from.y - line.to.y) == (x, y)
  }
}

test "the rosette's points are on its curves, but for rounding" {
  lines = drawing_of(rosette(3, 10)).lines
  expect lines.size == 30
  for n, line in lines {
    controls = petal(n / 10, 3)
    t = F64(n % 10 + 1) / 10.0
    var x = 0.0, y = 0.0
    for i, ways in [1.0, 5.0, 10.0, 10.0, 5.0, 1.0] {
      weight = ways * t.powi(i) * (1.0 - t).powi(5 - i)
      (x, y) = (x + weight * F64(controls[2 * i]), y + weight * F64(controls[2 * i + 1]))
    }

    // Each of the five rounds may lose up to 1.
    expect (F64(line.to.x) - x).abs() < 5.0 and (F64(line.to.y) - y).abs() < 5.0
  }
}

test "each trail ends at its star" {
  lines = drawing_of(star_trails(20)).lines
  expect lines.size == 20 * trail_steps
  for n, star in star_catalog(20) {
    end = lines[(n + 1) * trail_steps - 1].to
    expect (end.x / 64 + 256) * 512 + end.y / 64 + 256 == star
  }
}
