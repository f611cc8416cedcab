// Which cart walks which lanes, in what order, where its collector stops to talk, and who covers
// for one who's absent.
part proofs/cover

import server/store
import ./streets { Streets }
import ./ward { Ward }

// One lane of a walk, which goes from the lane's `from` corner unless it's backward.
pub data Leg { lane: Size, is_backward: Bool = false }

pub fn Leg.entrance(self, streets: Streets) -> Size {
  if @is_backward { streets.lanes[@lane].to } else { streets.lanes[@lane].from }
}

pub fn Leg.exit(self, streets: Streets) -> Size {
  if @is_backward { streets.lanes[@lane].from } else { streets.lanes[@lane].to }
}

pub fn Leg.name(self, streets: Streets) -> Text {
  streets.name_between(@entrance(streets), @exit(streets))
}

// Looks up each cart's lanes by their names.
pub fn read_legs(streets: Streets, named: [List<Text>], list: LaneList) -> List<List<Leg>> {
  legs = legs_by_name(streets)
  List.filled_by(named.size, cart => List.filled_by(named[cart].size, at => {
    legs.get(named[cart][at]) else fail PlanError.no_such_lane(list, cart, at)
  }))
}

// "A1-B1" and "B1-A1" are the same lane, walked in opposite directions.
pub fn legs_by_name(streets: Streets) -> Map<Text, Leg> {
  Map.of(every_leg(streets), leg => (leg.name(streets), leg))
}

fn every_leg(streets: Streets) -> List<Leg> {
  List.filled_by(2 * streets.lanes.size, i => Leg { lane: i / 2, is_backward: i % 2 == 1 })
}

pub type Plan {
  pub readonly lane_count: Size,
  pub readonly walks: List<List<Leg>>,  // one for each cart
  pub readonly talks: List<Size>,       // households, in order of their indexes
  // This is `[]` until cover is arranged, as it is in plans saved before there was any, and from
  // then on it has a list for each cart. Other modules use `cover_of`, which hides that. Don't fill
  // in the `[]`: the game would grow, and a full server would then refuse the same plan again.
  cover: List<List<Leg>> = [],
}
  // Every lane is given to exactly one cart, once.
  claim every lane in 0..@lane_count {
    @walks.sum(walk => walk.count(leg => leg.lane == lane)) == 1
  }
  claim @cover.is_empty() or @cover.size == @walks.size
  // A lane is in the other carts' cover at most once. Its own cart's cover doesn't count.
  // allow(slow-guard): it's one pass over the cover for each of the ward's few dozen lanes
  claim every cart, own in @cover {
    every walked in @walks[cart] {
      @cover.sum(legs => legs.count(leg => leg.lane == walked.lane))
        <= 1 + own.count(leg => leg.lane == walked.lane)
    }
  }

pub Plan is store.Row
pub Plan is Equal

// A plan has two lists of lanes for each cart.
pub type LaneList = walk | cover

pub type PlanError =
  | wrong_number_of_walks
  | no_such_lane(list: LaneList, cart: Size, at: Size)
  | lane_left_out(Size)
  | lane_repeated(Size)
  | no_such_household
  | wrong_number_of_covers
  | lane_covered_twice(Size)

// A new plan has no cover.
pub fn Plan.new(ward: Ward, take walks: List<List<Leg>>, talks: [Size]) -> Plan {
  claim succeeds == is_workable(ward, old walks, talks)
  claim if succeeds { result.cover.is_empty() }
  claim if succeeds {
    result.walks == old walks and result.lane_count == ward.streets.lanes.size
  }

  claim if succeeds {
    every household: Size { result.talks.has(household) == talks.has(household) }
  }

  lane_count = ward.streets.lanes.size
  if walks.size != ward.size.carts { fail PlanError.wrong_number_of_walks }
  check_lanes_exist(lane_count, walks, :walk)
  if talks.any(household => household >= ward.households.size) { fail PlanError.no_such_household }
  for lane in 0..lane_count {
    times = walks.sum(walk => walk.count(leg => leg.lane == lane))
    if times == 0 { fail PlanError.lane_left_out(lane) }
    if times > 1 { fail PlanError.lane_repeated(lane) }
  }

  Plan { lane_count, walks, talks: Set.of(talks).keys().sorted() }
}

// `cover` needs a list for each cart, even if that's empty.
pub fn Plan.arrange_cover(edit self, take cover: List<List<Leg>>) {
  claim succeeds == is_workable_cover(@lane_count, @walks, old cover)
  claim if fails { identical(self, old self) }
  claim if succeeds { @cover == old cover }
  claim @walks == old @walks and @talks == old @talks and @lane_count == old @lane_count

  check_cover(@lane_count, @walks, cover)
  @cover = cover
}

fn check_cover(lane_count: Size, walks: [List<Leg>], cover: [List<Leg>]) {
  claim succeeds == is_workable_cover(lane_count, walks, cover)

  if cover.size != walks.size { fail PlanError.wrong_number_of_covers }
  check_lanes_exist(lane_count, cover, :cover)
  for cart, own in cover {
    for walked in walks[cart] {
      times = cover.sum(legs => legs.count(leg => leg.lane == walked.lane))
      if times > 1 + own.count(leg => leg.lane == walked.lane) {
        fail PlanError.lane_covered_twice(walked.lane)
      }
    }
  }
}

fn check_lanes_exist(lane_count: Size, lists: [List<Leg>], list: LaneList) {
  claim succeeds == every legs in lists {
    every leg in legs { leg.lane < lane_count }
  }

  for cart, legs in lists {
    if legs.find_where(leg => leg.lane >= lane_count) is some(at) {
      fail PlanError.no_such_lane(list, cart, at)
    }
  }
}

// The lanes that a cart takes on when their own collector is absent.
pub fn Plan.cover_of(self, cart: Size) -> [Leg] {
  if @cover.is_empty() { [] } else { @cover[cart] }
}

// The plan as it's worked on one morning. If a collector is absent, each lane of theirs that's
// covered has moved to the end of the walk of the cart that takes it on.
pub fn Plan.on_morning(self, absent_cart: Size?) -> Plan {
  claim result.lane_count == @lane_count and result.walks.size == @walks.size
  claim result.talks == @talks and result.cover.is_empty()
  claim if absent_cart is none or @cover.all(legs => legs.is_empty()) { result.walks == @walks }

  // A cart that's at work has its own walk, and then just the absent cart's lanes in its cover.
  claim if absent_cart is some(absent) {
    every cart, walk in result.walks {
      cart == absent
        or walk
          == @walks[cart] + (@cover.get(cart) else []).filter(
            leg => @walks[absent].any(its => its.lane == leg.lane)
          )
    }
  }

  // No lane is left with the absent cart when there's cover for it.
  claim if absent_cart is some(absent) {
    every left in result.walks[absent] {
      every cart, legs in @cover { cart == absent or legs.all(leg => leg.lane != left.lane) }
    }
  }

  absent = absent_cart else return Plan { ..self, cover: [] }
  its_walk = @walks[absent]
  taken_on = List.filled_by(@walks.size, cart => {
    @cover_of(cart).filter(leg => cart != absent and has_lane(its_walk, leg.lane))
  })

  walks = List.filled_by(@walks.size, cart => if cart == absent {
    its_walk.filter(leg => not taken_on.any(legs => has_lane(legs, leg.lane)))
  } else {
    @walks[cart] + taken_on[cart]
  })

  prove every lane in 0..@lane_count {
    walks.sum(walk => walk.count(leg => leg.lane == lane)) == 1
  } by {
    taken_on_once(self, absent, taken_on, lane)
    still_has_one_cart(@walks, absent, taken_on, walks, lane)
  }

  Plan { ..self, walks, cover: [] }
}

fn has_lane(legs: [Leg], lane: Size) -> Bool { legs.any(leg => leg.lane == lane) }

pub fn Plan.cart_of(self, lane: Size) -> Size {
  @walks.find_where(walk => has_lane(walk, lane)) else panic("every lane has a cart")
}

pub spec fn is_workable(ward: Ward, walks: [List<Leg>], talks: [Size]) -> Bool {
  walks.size == ward.size.carts
    and every walk in walks {
      every leg in walk { leg.lane < ward.streets.lanes.size }
    }
    and every household in talks { household < ward.households.size }
    and every lane in 0..ward.streets.lanes.size {
      walks.sum(walk => walk.count(leg => leg.lane == lane)) == 1
    }
}

// Each cart has a list of real lanes, and no absence would have a lane taken on twice.
pub spec fn is_workable_cover(lane_count: Int, walks: [List<Leg>], cover: [List<Leg>]) -> Bool {
  cover.size == walks.size
    and every legs in cover {
      every leg in legs { leg.lane < lane_count }
    }
    and every absent, own in cover {
      every walked in walks[absent] {
        cover.sum(legs => legs.count(leg => leg.lane == walked.lane))
          <= 1 + own.count(leg => leg.lane == walked.lane)
      }
    }
}

// The plan that the last coordinator left behind. It gives each cart a strip of the ward, and
// always goes on to the nearest lane, with no thought for when people are home and no talks.
pub fn Plan.inherited(ward: Ward) -> Plan {
  streets = ward.streets
  west_to_east = List
    .filled_by(streets.lanes.size, lane => Size(lane))
    .sorted_by(lane => streets.lanes[lane].from % streets.columns)
  walks = List.filled_by(ward.size.carts, cart => {
    first = west_to_east.size * cart / ward.size.carts
    end = west_to_east.size * (cart + 1) / ward.size.carts
    nearest_first(streets, west_to_east[first..end])
  })

  Plan(ward, walks, []) catch _ { panic("the strips cover the ward") }
}

// A walk from the transfer point that always takes the nearest lane that's left.
pub fn nearest_first(streets: Streets, lanes: [Size]) -> List<Leg> {
  var left = every_leg(streets).filter(leg => lanes.has(leg.lane))
  var walk = List<Leg>(), corner = streets.transfer_corner
  while left.min_by(leg => streets.distance(:corner(corner), :corner(leg.entrance(streets))))
      is some(next) {
    walk.push(next)
    corner = next.exit(streets)
    left.retain(leg => leg.lane != next.lane)
  }

  walk
}
