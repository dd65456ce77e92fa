test "a path ends where the pen is lifted or changed" {
  var drawing = Drawing()
  drawing.line_to(Point { x: 100, y: 0 })
  drawing.line_to(Point { x: 100, y: 50 })
  drawing.select_pen(-5)
  drawing.line_to(Point { x: 0, y: 50 })
  drawing.move_to(Point { x: 10, y: 10 })
  drawing.line_to(Point { x: 20, y: -20 })

  expect drawing.svg() == """
    <svg xmlns="http://www.w3.org/2000/svg" viewBox="-5 -55 110 80">
    <rect x="-5" y="-55" width="110" height="80" fill="#fdfbf5"/>
    <g fill="none" stroke-width="0.1" stroke-linecap="round" stroke-linejoin="round">
    <path stroke="#22262e" d="M0 0L100 0L100 -50"/>
    <path stroke="#1d5fa8" d="M100 -50L0 -50"/>
    <path stroke="#1d5fa8" d="M10 -10L20 20"/>
    </g>
    </svg>

    """
}

test "a blank page, and a line across all of the paper, both have a picture" {
  var drawing = Drawing()
  expect drawing.svg().contains(`viewBox="-1 -1 2 2"`)
  drawing.move_to(Point { x: Word.min_value(), y: Word.min_value() })
  drawing.line_to(Point { x: Word.max_value(), y: Word.max_value() })
  expect drawing.svg().contains("M-2147483648 2147483648L2147483647 -2147483647")
}
