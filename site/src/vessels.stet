// Paints the ships, as they're seen from above.
import ./brush { Brush }
import ./point { Point }

pub fn paint_icebreaker(brush: Brush, spot: Point, heading: F64) {
  brush.facing(spot, heading, () => {
    brush.shape(
      [(29, 0), (21, -9), (9, -13), (-20, -13), (-26, -7), (-26, 7), (-20, 13), (9, 13), (21, 9)],
      "#ffffff",
    )
    brush.shape(
      [(26, 0), (19, -8), (8, -11), (-19, -11), (-24, -6), (-24, 6), (-19, 11), (8, 11), (19, 8)],
      "#e0402f",
    )
    brush.shape([(20, 0), (14, -6), (-19, -7), (-19, 7), (14, 6)], "#8c2a20")
    brush.shape([(10, -8), (-11, -6), (-11, 6), (10, 8)], "#fff6e6")
    brush.shape([(8, -6), (5, -6), (5, 6), (8, 6)], "#27496b")
    brush.disc(Point(-4.0, 0.0), 4.0, "#e0402f")
    brush.disc(Point(-4.0, 0.0), 2.2, "#1b2633")
  })
}
