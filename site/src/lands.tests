import ./chart { ChartNumber }
import ./fixtures { all_charts, icebound_winter, intersect, wandering_winter }
import ./network { place_count }
import ./point { Segment }
import ./survey { Survey }
import ./winter { Winter }

fn check_islands(chart: Chart) {
  // This is Euler's formula for a map whose lines don't cross.
  expect islands(chart).size == chart.channels.size - place_count + 1
  for land in islands(chart) {
    for at in 0..chart.channels.size {
      expect chart.course(at).distance_to(land.center(chart)) > 30.0
    }
  }
}

test "every gap between the channels has an island" {
  set_time_limit(120s)
  for chart in all_charts() { check_islands(chart) }
}

test "a chart whose first layout has too tight a gap is laid out again" {
  check_islands(Chart(7227))
}

fn meets(line: [Point], course: Segment) -> Bool {
  for i in 1..line.size {
    if intersect(Segment { from: line[i - 1], to: line[i] }, course) { return true }
  }

  false
}

fn check_lines(chart: Chart, boards: [Winter]) {
  for winter in boards {
    line = dividing_line(chart, winter.survey.is_inside)
    for at, channel in winter.channels {
      if channel.width == 0 { continue }
      expect meets(line, chart.course(at)) == winter.survey.bottleneck.has(at)
    }

    // With every lane locked, a line that crossed nothing would get this far. So it also has to
    // keep to the divide, and bar every lane that the chart began with.
    var uncrossed = List<Channel>()
    for at, channel in chart.channels {
      if meets(line, chart.course(at)) {
        expect channel.crosses(winter.survey.is_inside)
      } else {
        uncrossed.push(channel)
      }
    }

    expect Survey(uncrossed).ships == 0
  }
}

test "the amber line crosses just the bottleneck, against a random frost" (
  number: ChartNumber,
  seed: u32,
) {
  check_lines(Chart(number), wandering_winter(number, seed, none, has_supplies: false))
}

test "the amber line crosses just the bottleneck, against the computer's frost" (
  number: ChartNumber,
  seed: u32,
) {
  check_lines(Chart(number), wandering_winter(number, seed, :deckhand, has_supplies: false))
}

test "the amber line crosses just the bottleneck, with coal and cold snaps" (
  number: ChartNumber,
  seed: u32,
) {
  set_time_limit(120s)
  check_lines(Chart(number), wandering_winter(number, seed, :pilot, has_supplies: true))
}

test "the amber line runs from shore to shore when every lane is locked" {
  for number in 1..=3 { check_lines(Chart(number), icebound_winter(number)) }
}
