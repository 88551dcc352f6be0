// A canvas to paint on in the chart's own units.
import browser
import math { tau }
import ./chart { chart_height, chart_width }
import ./point { Point }

// On a tall canvas, x and y trade places, so that ships sail from the top to the bottom.
pub data Brush { pen: CanvasRenderingContext2D, is_tall: Bool }

pub fn Brush.on(canvas: HTMLCanvasElement) -> Brush? {
  brush = Brush { pen: try canvas.get_context("2d"), is_tall: canvas.height > canvas.width }
  (width, height) = (F64(canvas.width), F64(canvas.height))
  if brush.is_tall {
    brush.pen.set_transform(0, height / chart_width, width / chart_height, 0, 0, 0)
  } else {
    brush.pen.set_transform(width / chart_width, 0, 0, height / chart_height, 0, 0)
  }

  brush.pen.line_cap = :round
  brush.pen.line_join = :round
  brush
}

// Paints something that stands upright on the screen, with its foot at the origin.
pub fn Brush.standing(self, spot: Point, size: F64, paint: fn()) {
  @pen.save()
  @pen.translate(spot.x, spot.y)
  if @is_tall { @pen.transform(0, 1, 1, 0, 0, 0) }
  @pen.scale(size, size)
  paint()
  @pen.restore()
}

// Paints something that's seen from above, and faces along the x axis.
pub fn Brush.facing(self, spot: Point, heading: F64, paint: fn()) {
  @pen.save()
  @pen.translate(spot.x, spot.y)
  @pen.rotate(heading)
  paint()
  @pen.restore()
}

fn Brush.trace(self, points: [Point]) {
  @pen.begin_path()
  for point in points { @pen.line_to(point.x, point.y) }
}

pub fn Brush.fill(self, outline: [Point], color: Str) {
  @trace(outline)
  @pen.fill_style = color
  @pen.fill()
}

pub fn Brush.shape(self, corners: [(Int, Int)], color: Str) {
  @fill(corners.map(((x, y)) => Point(F64(x), F64(y))), color)
}

pub fn Brush.line(self, points: [Point], width: F64, color: Str) {
  @trace(points)
  @pen.line_width = width
  @pen.stroke_style = color
  @pen.stroke()
}

pub fn Brush.outline(self, points: [Point], width: F64, color: Str) {
  @line(points + points[..1], width, color)
}

pub fn Brush.disc(self, center: Point, radius: F64, color: Str) {
  @pen.begin_path()
  @pen.arc(center.x, center.y, radius, 0, tau)
  @pen.fill_style = color
  @pen.fill()
}
