test "no coast or landmark is in a channel's way" {
  chart = Chart(each(1, 2, 77, 7227, 9999))
  scenery = Scenery(chart)
  points = scenery.coasts.flat_map(coast => coast) + scenery.landmarks.map(it => it.spot)
  for at in 0..chart.channels.size {
    expect points.all(point => chart.course(at).distance_to(point) >= clearance)
  }
}
