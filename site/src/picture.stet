// Paints one frame, over the backdrop.
import browser
import random
import ./brush { Brush }
import ./chart { chart_height, chart_width }
import ./figures { Figure }
import ./game { Game }
import ./motion { Motion }
import ./point { Point }
import ./vessels { paint_freighter, paint_icebreaker, paint_traffic }
import ./voyage { Ship }
import ./waterways { half_width, paint_dividing_line, paint_ridge, paint_water }

// `line` is the bottleneck's, and `ships` are those of a convoy that's under way.
pub fn paint_game(
  brush: Brush,
  game: Game,
  motion: Motion,
  line: [Point],
  figures: [Figure],
  previewed: Int?,
  ships: [Ship],
) {
  paint_night(brush, motion)
  for at, width in motion.widths {
    if width < 1.0 { paint_ridge(brush, game.chart.course(at), 1.0 - width) }
  }

  paint_water(brush, game.chart, motion.widths, game.winter.survey.bottleneck, figures)
  if previewed is some(at) {
    course = game.chart.course(at)
    brush.line([course.from, course.to], 1.5 * half_width(motion.widths[at]), "#3f86bd")
  }

  for at, traffic in game.winter.survey.traffic {
    paint_traffic(brush, game.chart.course(at), traffic, motion.seconds)
  }

  paint_dividing_line(brush, line, motion.seconds)
  for ship in ships { paint_freighter(brush, ship.spot, ship.heading) }
  paint_icebreaker(brush, motion.icebreaker, motion.heading)
  paint_snow(brush, motion)
}

// Night falls everywhere but in the icebreaker's lamplight.
fn paint_night(brush: Brush, motion: Motion) {
  if motion.darkness == 0.0 { return }
  Point { x, y } = motion.icebreaker
  night = brush.pen.create_radial_gradient(x, y, 50, x, y, 190)
  night.add_color_stop(0, "rgb(255 224 150 / {0.2 * motion.darkness})")
  night.add_color_stop(1, "rgb(24 58 135 / {0.3 * motion.darkness})")

  // Both colors are lighter than the water, so the sea still matches the channels.
  brush.pen.global_composite_operation = :darken
  brush.pen.fill_style = night
  brush.pen.fill_rect(0, 0, chart_width, chart_height)
  brush.pen.global_composite_operation = :source_over
}

// The snow falls on a slant, which looks right whichever way the chart is turned.
fn paint_snow(brush: Brush, motion: Motion) {
  if motion.darkness == 0.0 { return }
  var rng = random.new(0)
  for _ in 0..140 {
    size = 1.0 + 1.4 * rng.float()
    drift = 16.0 * size * motion.seconds
    x = (rng.float() * chart_width + drift) % chart_width
    y = (rng.float() * chart_height + drift) % chart_height
    brush.disc(Point(x, y), size, "rgb(255 255 255 / {0.75 * motion.darkness})")
  }
}
