import random
import ./chart { ChartNumber }
import ./winter { Winter }

test "the ships that are drawn never crowd a channel" (number: ChartNumber, seed: u32) {
  var winter = Winter(Chart(number).channels)
  var rng = random.new(seed)
  while rng.choice(winter.allowed_moves()) is some(chosen) {
    winter.play(chosen)
    found = routes(winter.channels, winter.survey)
    expect found.size == winter.survey.ships
    var room = winter.channels.map(channel => Int(channel.width))
    for route in found {
      expect route.first() == harbor and route.last() == sea
      for i in 1..route.size {
        at = winter.channels.find_where(it => it.touches(route[i - 1]) and it.touches(route[i]))
        room[at else panic("a ship went over land")] -= 1
      }
    }

    expect room.all(left => left >= 0)
  }
}

test "the ships leave one by one, and have all gone by the end" {
  chart = Chart(1)
  voyage = Voyage(chart, Survey(chart.channels))
  expect voyage.ships_at(0.0).map(ship => ship.spot) == [chart.spots[harbor]]
  expect voyage.ships_at(2.0).size == 12
  end = F64(voyage.duration().ms()) / 1000.0
  expect voyage.ships_at(end - 0.01).size > 0 and voyage.ships_at(end).is_empty()
}
