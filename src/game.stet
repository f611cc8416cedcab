// One player's game.
import server/store
import ./plan { Leg, Plan }
import ./ward { Seed, Ward, WardSize }

pub type Game { pub readonly ward: Ward, pub readonly plan: Plan }
  claim @plan.lane_count == @ward.streets.lanes.size

pub Game is store.Row
pub Game is Equal

pub fn Game.new(seed: Seed, size: WardSize) -> Game {
  ward = Ward.invent(seed, size)
  Game { ward, plan: Plan.inherited(ward) }
}

// The plan stands, day after day, until it's replaced.
pub fn Game.replan(edit self, take walks: List<List<Leg>>, talks: [Size]) {
  @plan = Plan(@ward, walks, talks)
}
