// Paints the ships, as they're seen from above.
import browser
import ./brush { Brush }
import ./point { Point, Segment }

const convoy_color = "#8ff0c8"

pub fn paint_icebreaker(brush: Brush, spot: Point, heading: F64) {
  brush.facing(spot, heading, () => {
    brush.shape(
      [(29, 0), (21, -9), (9, -13), (-20, -13), (-26, -7), (-26, 7), (-20, 13), (9, 13), (21, 9)],
      "#ffffff",
    )
    brush.shape(
      [(26, 0), (19, -8), (8, -11), (-19, -11), (-24, -6), (-24, 6), (-19, 11), (8, 11), (19, 8)],
      "#e0402f",
    )
    brush.shape([(20, 0), (14, -6), (-19, -7), (-19, 7), (14, 6)], "#8c2a20")
    brush.shape([(10, -8), (-11, -6), (-11, 6), (10, 8)], "#fff6e6")
    brush.shape([(8, -6), (5, -6), (5, 6), (8, 6)], "#27496b")
    brush.disc(Point(-4.0, 0.0), 4.0, "#e0402f")
    brush.disc(Point(-4.0, 0.0), 2.2, "#1b2633")
  })
}

pub fn paint_freighter(brush: Brush, spot: Point, heading: F64) {
  brush.facing(spot, heading, () => {
    brush.pen.scale(1.2, 1.2)
    brush.shape([(8, 0), (-34, -8), (-20, 0), (-34, 8)], "rgb(255 255 255 / 0.3)")
    brush.shape([(16, 0), (9, -5), (-13, -5), (-15, 0), (-13, 5), (9, 5)], convoy_color)
    for x in [-4, 3] {
      brush.shape([(x, -3), (x + 5, -3), (x + 5, 3), (x, 3)], "#23806b")
    }

    brush.shape([(-12, -4), (-7, -4), (-7, 4), (-12, 4)], "#ffffff")
  })
}

pub fn paint_traffic(brush: Brush, course: Segment, traffic: Int, seconds: F64) {
  for share in specks(traffic, seconds) {
    brush.disc(course.at(share), 2.0, "rgb(143 240 200 / {3.0 * share * (1.0 - share)})")
  }
}

// A speck drifts along a channel for each ship that would take it. This says how far along each is.
fn specks(traffic: Int, seconds: F64) -> List<F64> {
  List.filled_by(traffic.abs(), i => {
    share = (seconds / 8.0 + F64(i) / F64(traffic.abs())) % 1.0
    if traffic > 0 { share } else { 1.0 - share }
  })
}

expect specks(2, 1.0) == [0.125, 0.625]
expect specks(-1, 1.0) == [0.875]
expect specks(0, 1.0) == []
