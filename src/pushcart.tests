import ./streets { Lane }

// One lane of 200 metres, with the transfer point at its start.
const one_lane = Streets(2, 1, [Lane { from: 0, to: 1, metres: 200 }], 0)
const door = Place.along(0, 150)

fn heavy_bags(count: Size) -> List<Bag> {
  List.filled_by(count, day => Bag { household: 0, day, wet: 5_000, dry: 5_000, is_sorted: false })
}

test "a load that exactly fills the cart needs no trip" {
  var cart = Pushcart(one_lane, 200), doorstep = heavy_bags(4)
  cart.walk_to(door)
  cart.collect(edit doorstep)
  expect doorstep.is_empty() and weight(cart.load) == 40_000 and cart.trips.is_empty()
  expect cart.time == shift_start + 300
}

test "one more gram sends the cart to unload, and back to the same door" {
  var cart = Pushcart(one_lane, 200)
  var doorstep = heavy_bags(4) + [Bag { household: 0, day: 4, wet: 1, dry: 0, is_sorted: true }]
  cart.walk_to(door)
  cart.collect(edit doorstep)

  // It's 5 minutes there, 5 to unload and 5 back.
  began = shift_start + 300
  expect cart.trips
    == [Trip { from: door, to: door, began, ended: began + 900, metres: 300, grams: 40_000 }]
  expect cart.time == began + 900 and cart.place == door and weight(cart.load) == 1

  cart.finish()
  expect cart.time == began + 1_500 and cart.metres_walked == 600 and cart.unloaded.size == 5
}

test "a long backlog takes several trips, and what's left when the shift ends stays at the door" {
  var cart = Pushcart(one_lane, 200), doorstep = heavy_bags(20)
  cart.walk_to(door)
  cart.stand(shift_end - cart.time - 1_800)
  cart.collect(edit doorstep)
  expect cart.trips.size == 2 and cart.time == shift_end
  expect doorstep == heavy_bags(20)[12..]
}

test "an empty cart walks home without unloading" {
  var cart = Pushcart(one_lane, 151)
  cart.walk_to(door)
  cart.finish()
  expect cart.trips.is_empty() and cart.time == shift_start + 2 * 227  // 226.5, rounded up
}
