test "the corners of each spot's area belong to that spot, however many jars and camels there are" {
  places = Layout { jar_count: each(2..5), camel_count: each(1..4) }
  expect places.spots().size == places.jar_count + places.camel_count + 2
  for spot in places.spots() {
    area = places.area(spot)
    expect places.spot_at(Point { x: area.left, y: area.top }) == spot
    expect places.spot_at(Point { x: area.right, y: area.bottom }) == spot
  }
}
