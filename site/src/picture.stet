// Paints one frame, over the backdrop.
import browser
import ./brush { Brush }
import ./chart { chart_height, chart_width }
import ./game { Game }
import ./motion { Motion }
import ./point { Point }
import ./vessels { paint_icebreaker }
import ./waterways { half_width, paint_dividing_line, paint_ridge, paint_water }

pub fn paint_game(brush: Brush, game: Game, motion: Motion, line: [Point], pointed: Int?) {
  paint_night(brush, motion)
  for at, width in motion.widths {
    if width < 1.0 { paint_ridge(brush, game.chart.course(at), 1.0 - width) }
  }

  paint_water(brush, game.chart, motion.widths, game.winter.survey.bottleneck)
  if pointed is some(at) and game.winter.allows(at) {
    course = game.chart.course(at)
    brush.line([course.from, course.to], 1.5 * half_width(motion.widths[at]), "#3f86bd")
  }

  paint_dividing_line(brush, line, motion.seconds)
  paint_icebreaker(brush, motion.icebreaker, motion.heading)
}

// Night falls everywhere but in the icebreaker's lamplight.
fn paint_night(brush: Brush, motion: Motion) {
  if motion.darkness == 0.0 { return }
  Point { x, y } = motion.icebreaker
  night = brush.pen.create_radial_gradient(x, y, 50, x, y, 190)
  night.add_color_stop(0, "rgb(255 224 150 / {0.2 * motion.darkness})")
  night.add_color_stop(1, "rgb(24 44 120 / {0.3 * motion.darkness})")
  brush.pen.fill_style = night
  brush.pen.fill_rect(0, 0, chart_width, chart_height)
}
