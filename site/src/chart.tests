import ./network { place_count }
import ./point { intersect }
import ./winter { last_day }

test "channels only meet at their ends" (number: ChartNumber) {
  chart = Chart(number)
  for a in 0..chart.channels.size {
    for b in 0..a { expect not intersect(chart.course(a), chart.course(b)) }
  }
}

test "no place is a dead end, and the frost can't run out of channels" (number: ChartNumber) {
  chart = Chart(number)
  for place in 0..place_count {
    near = chart.channels.count(channel => channel.touches(place))
    expect near >= 2
    expect chart.channels.size - near >= last_day
  }

  expect chart.channels.all(channel => channel.width >= 2)
}

// A saved match has only its chart's number, so a change here would spoil it.
test "a number always gives the same chart" {
  channels = Chart(1).channels
  expect channels.size == 27
  expect channels[..12].map(channel => Int(channel.width)) == [5, 7, 3, 3, 3, 3, 3, 5, 3, 4, 4, 4]
  expect channel_name(channels[21]) == "Krill–Narwhal"
}
