// Paints the parts of a chart that never change: the pack ice, the sea and the land.
import browser
import math { tau }
import random { Rng }
import ./brush { Brush }
import ./chart { Chart, chart_height, chart_width }
import ./point { Point }
import ./scenery { Landmark, Scenery, roughness }

pub const water_color = "#123a5c"

pub fn paint_backdrop(brush: Brush, chart: Chart) {
  var rng = random.new(chart.number)
  scenery = Scenery(chart)
  paint_ice(brush, edit rng)
  paint_sea(brush, edit rng)
  for coast in scenery.coasts { paint_land(brush, coast) }

  // What's lower on the screen stands in front.
  for landmark in scenery.landmarks.sorted_by(it => if brush.is_tall {
    it.spot.x
  } else {
    it.spot.y
  }) {
    brush.standing(landmark.spot, landmark.size, () => paint_landmark(brush, landmark))
  }
}

fn paint_ice(brush: Brush, edit rng: Rng) {
  brush.pen.fill_style = "#94c2dc"
  brush.pen.fill_rect(0, 0, chart_width, chart_height)
  for i in 0..900 {
    center = Point(rng.float() * chart_width, rng.float() * chart_height)
    color = if i % 3 == 0 { "rgb(90 150 190 / 0.12)" } else { "rgb(255 255 255 / 0.13)" }
    brush.fill(floe(center, 8.0 + 20.0 * rng.float(), edit rng), color)
  }
}

fn paint_sea(brush: Brush, edit rng: Rng) {
  var outline = List.filled_by(61, i => {
    y = chart_height * F64(i) / 60.0
    Point(884.0 + 16.0 * roughness(Point(y, y * 2.0)), y)
  })

  brush.line(outline, 4.0, "#e9f6fc")
  outline.extend([Point(chart_width, chart_height), Point(chart_width, 0.0)])
  brush.fill(outline, water_color)
  for _ in 0..110 {
    offshore = rng.float() * rng.float()
    center = Point(908.0 + 95.0 * offshore, rng.float() * chart_height)
    is_in_fairway = (center.y - chart_height / 2.0).abs() < 48.0
    if is_in_fairway { continue }
    brush.fill(
      floe(center, 2.0 + 7.0 * rng.float(), edit rng),
      "rgb(190 222 238 / {0.85 - offshore})",
    )
  }
}

fn floe(center: Point, radius: F64, edit rng: Rng) -> List<Point> {
  List.filled_by(6, i => center.moved(tau * (F64(i) + rng.float()) / 6.0, radius))
}

// The snow is drawn a little above the rock, which leaves a cliff on the near side.
fn paint_land(brush: Brush, coast: [Point]) {
  up = if brush.is_tall { tau / 2.0 } else { -tau / 4.0 }
  snow = coast.map(point => point.moved(up, 5.0))
  brush.outline(coast, 9.0, "rgb(60 110 150 / 0.2)")
  brush.fill(coast, "#5d7188")
  brush.outline(coast, 2.0, "#5d7188")
  brush.outline(snow, 2.0, "#7f97ad")
  brush.fill(snow, "#f3f8fb")
}

fn paint_landmark(brush: Brush, landmark: Landmark) {
  match landmark.kind {
    :pine => paint_pine(brush)
    :peak => paint_peak(brush)
    :house => paint_house(brush, if landmark.size > 1.05 { "#d59a3a" } else { "#ac4234" })
    :lighthouse => paint_lighthouse(brush)
  }
}

fn paint_pine(brush: Brush) {
  brush.shape([(-3, 2), (10, 4), (4, 0)], "#d3e1ec")
  brush.shape([(-5, 2), (-2, -4), (-3, -4), (0, -12), (3, -4), (2, -4), (5, 2)], "#5c8c8a")
  brush.shape([(0, 2), (0, -12), (3, -4), (2, -4), (5, 2)], "#3f6c72")
}

fn paint_peak(brush: Brush) {
  brush.shape([(-21, 6), (-10, -8), (-7, -6), (0, -19), (21, 6), (2, 9)], "#dbe7f0")
  brush.shape([(0, -19), (21, 6), (2, 9), (5, 0), (-1, -7)], "#a9bfd3")
  brush.shape([(0, -19), (-5, -9), (-1, -7)], "#ffffff")
  brush.shape([(-10, -8), (-4, 4), (-10, -1)], "#bccedd")
}

fn paint_house(brush: Brush, color: Str) {
  brush.shape([(-9, 5), (-9, -5), (9, -5), (9, 5)], color)
  brush.shape([(-11, -4), (-6, -12), (6, -12), (11, -4)], "#42546a")
  brush.shape([(-9, -7), (-6, -12), (6, -12), (9, -7)], "#dbe7f0")
  for x in [-6, 2] {
    brush.shape([(x, 2), (x, -2), (x + 4, -2), (x + 4, 2)], "#ffe9a3")
  }
}

fn paint_lighthouse(brush: Brush) {
  brush.disc(Point(0.0, -26.0), 13.0, "rgb(255 214 102 / 0.4)")
  brush.shape([(-7, 6), (-4, -22), (4, -22), (7, 6)], "#ac4234")
  brush.shape([(-6, -3), (-5, -12), (5, -12), (6, -3)], "#ffffff")
  brush.shape([(-3, -22), (-3, -29), (3, -29), (3, -22)], "#ffd666")
  brush.shape([(-5, -29), (0, -35), (5, -29)], "#42546a")
}
