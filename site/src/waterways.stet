// Paints the channels, their highlights and the bottleneck.
import browser
import math { tau }
import ./backdrop { water_color }
import ./brush { Brush }
import ./chart { Chart }
import ./figures { Figure }
import ./network { harbor, sea }
import ./point { Point, Segment }
import ./scenery { clearance, roughness }

const bottleneck_color = "#ffb020"
const figure_color = "#9526c9"

// `widths` may be partway between whole numbers, while a channel opens or freezes.
pub fn paint_water(
  brush: Brush,
  chart: Chart,
  widths: [F64],
  bottleneck: [Int],
  figures: [Figure],
) {
  var outlines = List<List<Point>>()
  for place, spot in chart.spots {
    outlines.push(pool(spot, if place == harbor { 31.0 } else { 20.0 }))
  }

  for at, width in widths {
    if width > 0.0 { outlines.push(banks(chart.course(at), width)) }
  }

  // This is the widest edge, so that it shows outside the bottleneck's.
  for figure in figures {
    brush.outline(banks(chart.course(figure.at), widths[figure.at]), 18.0, figure_color)
  }

  // All the edges go down first, so that none shows where two waters meet.
  for outline in outlines { brush.outline(outline, 4.0, "#e9f6fc") }
  for at in bottleneck {
    brush.outline(banks(chart.course(at), widths[at]), 9.0, bottleneck_color)
  }

  for outline in outlines { brush.fill(outline, water_color) }

  // The channels have no edges where they run out into the sea.
  brush.disc(chart.spots[sea].moved(0.0, 20.0), 50.0, water_color)
}

// A wider channel always looks wider, but never reaches the coast.
pub fn half_width(width: F64) -> F64 { (clearance - 1.0) * (1.0 - (-width / 8.0).exp()) }

fn pool(center: Point, radius: F64) -> List<Point> {
  List.filled_by(14, i => {
    heading = tau * F64(i) / 14.0
    center.moved(heading, radius + 4.0 * jaggedness(center.moved(heading, radius)))
  })
}

fn banks(course: Segment, width: F64) -> List<Point> {
  bank(course, width) + bank(Segment { from: course.to, to: course.from }, width)
}

fn bank(course: Segment, width: F64) -> List<Point> {
  abeam = course.heading() + tau / 4.0
  List.filled_by(19, i => {
    point = course.at(F64(i) / 18.0).moved(abeam, half_width(width))
    point.moved(abeam, min(width, 4.0) * jaggedness(point))
  })
}

fn jaggedness(at: Point) -> F64 { roughness(Point(at.x * 7.0, at.y * 5.0)) - 0.5 }

// A locked channel is a ridge of broken ice, which grows as `share` goes from 0 to 1.
pub fn paint_ridge(brush: Brush, course: Segment, share: F64) {
  for i in 0..15 {
    spot = course.at(0.17 + 0.66 * F64(i) / 14.0)
    brush.standing(spot, share * (1.0 + jaggedness(spot)), () => {
      brush.shape([(-8, 4), (-2, -8), (8, 3), (1, 6)], "#ffffff")
      brush.shape([(-2, -8), (8, 3), (1, 6)], "#5fb4e0")
    })
  }
}

pub fn paint_dividing_line(brush: Brush, line: [Point], seconds: F64) {
  brush.line(line, 13.0, "rgb(255 176 32 / 0.3)")
  brush.pen.set_line_dash([8, 9])
  brush.pen.line_dash_offset = -10.0 * seconds
  brush.line(line, 3.5, "#d97400")
  brush.pen.set_line_dash(List<F64>())
}
