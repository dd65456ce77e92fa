// The simulated pen plotter, and what it leaves on the paper.

import ../collector/layout { Word }

// x grows to the right and y upward. The paper has no edges.
pub data Point { x: Word, y: Word }

pub data Line { from: Point, to: Point, pen: Word }

// What a machine draws on. It's chosen by type, so drawing a line takes no test of which it is.
pub trait Paper: Owned {
  blank() -> Self
  select_pen(edit self, pen: Word)
  move_to(edit self, point: Point)
  line_to(edit self, point: Point)
}

// Paper that keeps nothing, for a run whose drawing nobody will read.
pub data NoDrawing {}

pub NoDrawing is Paper {
  inline fn blank() -> NoDrawing { NoDrawing {} }
  inline fn select_pen(edit self, _pen: Word) {}
  inline fn move_to(edit self, _point: Point) {}
  inline fn line_to(edit self, _point: Point) {}
}

// The pen starts at the origin, and pen 0 is selected.
pub type Drawing {
  pub readonly lines: List<Line> = [],
  position: Point = Point { x: 0, y: 0 },
  pen: Word = 0,
}

pub fn Drawing.new() -> Drawing { Drawing {} }

pub Drawing is Paper {
  fn blank() -> Drawing { Drawing {} }
  fn select_pen(edit self, pen: Word) { @pen = pen }
  fn move_to(edit self, point: Point) { @position = point }

  fn line_to(edit self, point: Point) {
    @lines.prefetch(@lines.size + 64)  // A long drawing's next lines are in no cache.
    @lines.push(Line { from: @position, to: point, pen: @pen })
    @position = point
  }
}

const inks: List<Text> = ["#22262e", "#1d5fa8", "#1a9a94", "#d99a1c", "#d1452e", "#8a3f9e"]

// Returns an SVG picture that's fitted to the lines. Pens take six inks in turn.
pub fn Drawing.svg(self) -> Text {
  (left, right) = extent(@lines, point => Int(point.x))
  (top, bottom) = extent(@lines, point => -Int(point.y))
  span = max(max(right - left, bottom - top), 1)
  margin = span.ceil_div(20)
  (x, y) = (left - margin, top - margin)
  (width, height) = (right - left + 2 * margin, bottom - top + 2 * margin)

  var svg = """
    <svg xmlns="http://www.w3.org/2000/svg" viewBox="{x} {y} {width} {height}">
    <rect x="{x}" y="{y}" width="{width}" height="{height}" fill="#fdfbf5"/>
    <g fill="none" stroke-width="{F64(span) / 1000.0}" stroke-linecap="round" stroke-linejoin="round">

    """
  for i, line in @lines {
    if i == 0 or not line.continues(@lines[i - 1]) {
      ink = inks[Int(line.pen).floor_mod(inks.size)]
      svg.add("<path stroke=\"{ink}\" d=\"M{line.from.x} {-Int(line.from.y)}")
    }

    svg.add("L{line.to.x} {-Int(line.to.y)}")
    if i + 1 == @lines.size or not @lines[i + 1].continues(line) { svg.add("\"/>\n") }
  }

  svg + "</g>\n</svg>\n"
}

fn Line.continues(self, before: Line) -> Bool { @from == before.to and @pen == before.pen }

// Returns the least and the greatest of a coordinate. A blank page is a dot at the origin.
fn extent(lines: [Line], coordinate: fn(Point) -> Int) -> (Int, Int) {
  first = lines.first() else return (0, 0)
  var least = coordinate(first.from), greatest = least
  for line in lines {
    for value in [coordinate(line.from), coordinate(line.to)] {
      (least, greatest) = (min(least, value), max(greatest, value))
    }
  }

  (least, greatest)
}
