import random
import ./chart { ChartNumber }
import ./network { place_count }
import ./point { Segment, intersect }
import ./winter { Winter }

fn check_islands(number: ChartNumber) {
  chart = Chart(number)

  // This is Euler's formula for a map whose lines don't cross.
  expect islands(chart).size == chart.channels.size - place_count + 1
  for land in islands(chart) {
    for at in 0..chart.channels.size {
      expect chart.course(at).distance_to(land.center(chart)) > 30.0
    }
  }
}

test "every gap between the channels has an island" (number: ChartNumber) { check_islands(number) }

test "a chart whose first layout has too tight a gap is laid out again" { check_islands(7227) }

fn meets(line: [Point], course: Segment) -> Bool {
  for i in 1..line.size {
    if intersect(Segment { from: line[i - 1], to: line[i] }, course) { return true }
  }

  false
}

fn check_lines(number: ChartNumber, seed: u32) {
  chart = Chart(number)
  var winter = Winter(chart.channels)
  var rng = random.new(seed)
  while rng.choice(winter.allowed_moves()) is some(chosen) {
    winter.play(chosen)
    line = dividing_line(chart, winter.survey.is_inside)
    for at, channel in winter.channels {
      if channel.width == 0 { continue }
      expect meets(line, chart.course(at)) == winter.survey.bottleneck.has(at)
    }
  }
}

test "the line crosses the bottleneck, and no other open channel" (number: ChartNumber, seed: u32) {
  check_lines(number, seed)
}
