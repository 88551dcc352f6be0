import crc { crc32 }
import ./fixtures { all_charts, intersect }
import ./network { place_count }
import ./winter { last_day }

test "channels only meet at their ends" {
  set_time_limit(120s)
  for chart in all_charts() {
    for a in 0..chart.channels.size {
      for b in 0..a { expect not intersect(chart.course(a), chart.course(b)) }
    }
  }
}

test "no place is a dead end, and the frost can't run out of channels" {
  set_time_limit(120s)
  for chart in all_charts() {
    for place in 0..place_count {
      near = chart.channels.count(channel => channel.touches(place))
      expect near >= 2
      expect chart.channels.size - near >= last_day
    }

    expect chart.channels.all(channel => channel.width >= 2)
  }
}

// A saved match has only its chart's number, so a change here would spoil it.
test "a number always gives the same chart" {
  channels = Chart(1).channels
  expect channels.size == 27
  expect channels[..12].map(channel => Int(channel.width)) == [5, 7, 3, 3, 3, 3, 3, 5, 3, 4, 4, 4]
  expect channel_name(channels[21]) == "Krill–Narwhal"
}

test "no chart's channels have changed since matches were first saved" {
  set_time_limit(120s)
  var checksum: u32 = 0
  for chart in all_charts() {
    rows = chart.channels.map(channel => "{channel.from} {channel.to} {channel.width}")
    checksum = crc32(checksum, "{rows.join(",")}\n")
  }

  expect checksum == 2_893_838_714
}
