import ./chart { ChartNumber }
import ./fixtures { icebound_winter, wandering_winter }
import ./winter { Winter }

fn check_routes(chart: Chart, boards: [Winter]) {
  for winter in boards {
    found = routes(winter.channels, winter.survey)
    expect found.size == winter.survey.ships
    expect Voyage(chart, winter.survey).tracks.size == winter.survey.ships
    var room = winter.channels.map(channel => Int(channel.width))
    for route in found {
      expect route.first() == harbor and route.last() == sea
      for i in 1..route.size {
        at = winter.channels.find_where(it => it.touches(route[i - 1]) and it.touches(route[i]))
        room[at else panic("a ship went over land")] -= 1
      }
    }

    expect room.all(left => left >= 0)
  }
}

test "the ships that are drawn never crowd a channel, against a random frost" (
  number: ChartNumber,
  seed: u32,
) {
  check_routes(Chart(number), wandering_winter(number, seed, none, has_supplies: false))
}

test "the ships that are drawn never crowd a channel, against the computer's frost" (
  number: ChartNumber,
  seed: u32,
) {
  check_routes(Chart(number), wandering_winter(number, seed, :deckhand, has_supplies: false))
}

test "when every lane is locked, no ship sets out, but there's a pause to say so" {
  number = each(1..=3)
  boards = icebound_winter(number)
  check_routes(Chart(number), boards)
  voyage = Voyage(Chart(number), boards[boards.size - 1].survey)
  expect voyage.ships_at(0.0).is_empty() and voyage.duration() == 2s
}

test "no ship follows traffic that goes round an island and comes back" {
  ends: List<(Place, Place)> = [(harbor, 2), (2, 3), (3, 4), (4, 2), (2, sea)]
  channels = ends.map(((from, to)) => Channel { from, to, width: 1 })
  survey = Survey { ..Survey(channels), traffic: [1, 1, 1, 1, 1] }
  expect routes(channels, survey) == [[harbor, 2, sea]]
}

test "the ships leave one by one, and have all gone by the end" {
  chart = Chart(1)
  voyage = Voyage(chart, Survey(chart.channels))
  expect voyage.ships_at(0.0).map(ship => ship.spot) == [chart.spots[harbor]]
  expect voyage.ships_at(2.0).size == 12
  end = F64(voyage.duration().ms()) / 1000.0
  expect voyage.ships_at(end - 0.01).size > 0 and voyage.ships_at(end).is_empty()
}
