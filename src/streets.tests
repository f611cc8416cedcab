// A plain way to find distances: put a mark every 10 metres, and spread outward from one of them.
fn distances_from(streets: Streets, start: Place) -> Map<Place, Int> {
  var steps = List<(Place, Place)>()
  for index, lane in streets.lanes {
    var previous = Place.corner(lane.from)
    for metres in 10..lane.metres by 10 {
      steps.push((previous, :along(index, metres)))
      previous = :along(index, metres)
    }

    steps.push((previous, :corner(lane.to)))
  }

  var found = Map.of_pairs([(start, 0)]), edge: List<Place> = [start], metres = 0
  while not edge.is_empty() {
    metres += 10
    edge = steps.filter_map(((a, b)) => if edge.has(a) and not found.has(b) {
      b
    } else if edge.has(b) and not found.has(a) {
      a
    } else {
      none
    })

    for place in edge { found[place] = metres }
  }

  found
}

test "a distance is that of the shortest walk, either way" (seed: u32) {
  var rng = random.new(seed)
  streets = Streets.invent(4, 3, edit rng)
  lane = rng.below(streets.lanes.size)
  for start in [streets.transfer_point(), Place.along(lane, rng.between(1, 7) * 10)] {
    for place, metres in distances_from(streets, start) {
      expect streets.distance(start, place) == metres and streets.distance(place, start) == metres
    }
  }
}

test "every corner can be reached, and every lane is the shortest way between its ends" (
  seed: u32,
) {
  var rng = random.new(seed)
  streets = Streets.invent(7, 5, edit rng)
  for corner in 0..35 {
    expect streets.lanes.any(lane => corner == lane.from or corner == lane.to)
  }

  for lane in streets.lanes {
    expect streets.distance(:corner(lane.from), :corner(lane.to)) == lane.metres
  }
}

test "corners are named by column and row" {
  var rng = random.new(0)
  streets = Streets.invent(4, 3, edit rng)
  expect [0, 3, 4, 11].map(corner => streets.corner_name(corner)) == ["A1", "D1", "A2", "D3"]
}
