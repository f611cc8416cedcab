// A ward's lanes, and how far it is between any two places on them.
//
// The corners form a grid, and are numbered row by row from 0. Players know them by a column's
// letter and a row's number, as in "B3".
import graph
import random { Rng }
import server/store

pub type Metres = Int where 0 <= it <= 100_000

// A lane joins two neighboring corners. Any way around a block takes three lanes, so with these
// lengths it's never a shortcut, and a cart that goes from one end to the other passes every door.
pub data Lane { from: Size, to: Size, metres: Metres }

const shortest_lane = 80
const longest_lane = 200

// A place along a lane is measured from the lane's `from` corner.
pub type Place = corner(Size) | along(lane: Size, metres: Metres)

pub type Streets {
  pub readonly columns: Size,
  pub readonly rows: Size,
  pub readonly lanes: List<Lane>,
  pub readonly transfer_corner: Size,
  distances: List<List<Metres>>,  // by the shortest way, from each corner to each other
}

pub Streets is store.Row
pub Streets is Equal

pub fn Streets.new(
  columns: Size,
  rows: Size,
  take lanes: List<Lane>,
  transfer_corner: Size,
) -> Streets {
  corners = columns * rows
  network = graph.Network.undirected(corners, lanes.map(lane => (lane.from, lane.to)))
    else panic("every lane ends at corners of the grid")
  lengths = lanes.map(lane => u32(lane.metres))
  distances = List.filled_by(corners, from => {
    paths = network.shortest_paths([from], lengths)
    List.filled_by(corners, to => Metres(paths.cost(to) else panic("the lanes are connected")))
  })

  Streets { columns, rows, lanes, transfer_corner, distances }
}

// Makes a grid with some lanes left out, in which every corner can still be reached. The transfer
// point is on the main road, which runs along the top row.
pub fn Streets.invent(columns: Size, rows: Size, edit rng: Rng) -> Streets {
  var gaps = List<(Size, Size)>()
  for corner in 0..columns * rows {
    if (corner + 1) % columns != 0 { gaps.push((corner, corner + 1)) }
    if corner / columns < rows - 1 { gaps.push((corner, corner + columns)) }
  }

  rng.shuffle(edit gaps)
  var joined = graph.UnionFind.new(), lanes = List<Lane>()
  for (from, to) in gaps {
    is_only_way = joined.union(from, to)
    if is_only_way or rng.below(3) > 0 {
      lanes.push(Lane { from, to, metres: rng.between(shortest_lane / 10, longest_lane / 10) * 10 })
    }
  }

  lanes.sort_by(lane => (lane.from, lane.to))
  Streets(columns, rows, lanes, rng.below(columns))
}

pub fn Streets.transfer_point(self) -> Place { :corner(@transfer_corner) }

pub fn Streets.corner_name(self, corner: Size) -> Text {
  "{Char('A' + u8(corner % @columns))}{corner / @columns + 1}"
}

// The length of the shortest walk along the lanes.
pub fn Streets.distance(self, from: Place, to: Place) -> Metres {
  if from is :along(lane, start) and to is :along(other, end) and lane == other {
    return (end - start).abs()
  }

  var best = Int.max_value()
  for (exit, before) in @corners_beside(from) {
    for (entrance, after) in @corners_beside(to) {
      best = min(best, before + @distances[exit][entrance] + after)
    }
  }

  best
}

// The two corners by which a place can be left, and how far off each is.
fn Streets.corners_beside(self, place: Place) -> [(Size, Int); 2] {
  match place {
    :corner(corner) => [(corner, 0), (corner, 0)]
    :along(index, metres) => {
      lane = @lanes[index]
      [(lane.from, metres), (lane.to, lane.metres - metres)]
    }
  }
}

// A lane's name is its two corners, as in "A1-B1".
pub fn Streets.name_between(self, from: Size, to: Size) -> Text {
  "{@corner_name(from)}-{@corner_name(to)}"
}

pub fn Streets.lane_name(self, lane: Size) -> Text {
  @name_between(@lanes[lane].from, @lanes[lane].to)
}
