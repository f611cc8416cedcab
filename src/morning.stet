// What chance brings each day. It comes from the ward's seed and the day's number alone, so two
// players with one seed face the same mornings, whatever they plan.
import random { Rng }
import ./bags { Bag, Grams }
import ./clock { Seconds }
import ./habits { Habit, Percent }
import ./pushcart { Pace }
import ./ward { Household, Ward }

pub table Weather | pace: Pace {
  dry             | 150
  rain            | 200
}

// What the coordinator knows before the carts set out. A festival makes half as much waste again.
pub data Conditions { weather: Weather, is_festival: Bool, absent_cart: Size? }

// The household sorts this waste if its habit is stronger than `effort`.
pub data Waste { wet: Grams, dry: Grams, effort: Percent }

// `waste` has an item for each household, which is none if it's away for the day.
pub data Morning { day: Int, conditions: Conditions, waste: List<Waste?> }

pub fn Morning.of(ward: Ward, day: Int) -> Morning {
  var rng = random.stream(ward.seed, day)
  conditions = Conditions {
    weather: if rng.below(6) == 0 { :rain } else { :dry },
    is_festival: rng.below(20) == 0,
    absent_cart: if rng.below(25) == 0 { rng.below(ward.size.carts) } else { none },
  }

  waste = ward.households.map(household => waste_of(ward, household, conditions, edit rng))
  Morning { day, conditions, waste }
}

fn waste_of(ward: Ward, household: Household, conditions: Conditions, edit rng: Rng) -> Waste? {
  if rng.below(30) == 0 { return none }
  usual = household.people * rng.between(200, 400)
  grams = if conditions.is_festival { usual * 3 / 2 } else { usual }
  dry = grams * ward.lane_kinds[household.lane].dry_percent / 100
  Waste { wet: grams - dry, dry, effort: rng.below(100) }
}

pub fn Morning.is_away(self, household: Size) -> Bool { @waste[household] is none }

pub fn Morning.is_home(self, ward: Ward, household: Size, time: Seconds) -> Bool {
  not @is_away(household) and ward.households[household].routine.is_in_at(time)
}

// Returns the doorsteps after each household that's here has added the day's bag.
pub fn Morning.with_new_bags(self, doorsteps: [List<Bag>], habits: [Habit]) -> List<List<Bag>> {
  claim result.size == doorsteps.size
  claim every household, before in doorsteps {
    result[household].size == before.size + (if @is_away(household) { 0 } else { 1 })
      and result[household][..before.size] == before
      and every bag in result[household][before.size..] { bag.household == household }
  }

  List.filled_by(doorsteps.size, household => match @waste[household] {
    some(Waste { wet, dry, effort }) => {
      is_sorted = habits[household].sorting > effort
      doorsteps[household] + [Bag { household, day: @day, wet, dry, is_sorted }]
    }
    none => copy doorsteps[household]
  })
}
