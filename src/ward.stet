// An invented ward, which never changes during a game.
import random { Rng }
import ./clock { hour, minute, Seconds }
import ./streets { Lane, Metres, Place, Streets }

pub table WardSize | columns: Size | rows: Size | carts: Size {
  small            | 4             | 3          | 2
  medium           | 5             | 4          | 3
  large            | 7             | 5          | 6
}

// The same seed and size always give the same ward.
pub type Seed = u32

// When somebody is in to answer the door.
pub type Routine = all_morning | leaves_early | opens_late

pub const early_leaving_time = 8 * hour + 30 * minute
pub const late_opening_time = 8 * hour + 30 * minute

pub fn Routine.is_in_at(self, time: Seconds) -> Bool {
  match self {
    :all_morning => true
    :leaves_early => time < early_leaving_time
    :opens_late => time >= late_opening_time
  }
}

// Three households in four keep their lane's routine, so the order of a walk's lanes matters.
pub table LaneKind | routine: Routine | metres_per_door: Int | dry_percent: Int {
  wada             | :all_morning     | 18                   | 30
  chawl            | :leaves_early    | 12                   | 25
  bazaar           | :opens_late      | 16                   | 55
}

pub type People = Int where 1 <= it <= 7

pub data Household { family: Text, lane: Size, metres: Metres, people: People, routine: Routine }

pub fn Household.door(self) -> Place { :along(@lane, @metres) }

pub data Ward {
  seed: Seed,
  size: WardSize,
  streets: Streets,
  lane_kinds: List<LaneKind>,
  households: List<Household>,  // lane by lane, and in order along each
}

pub fn Ward.invent(seed: Seed, size: WardSize) -> Ward {
  claim every household in result.households { household.lane < result.streets.lanes.size }

  var rng = random.new(seed)
  streets = Streets.invent(size.columns, size.rows, edit rng)
  lane_kinds =
    streets.lanes.map(_ => pick([LaneKind.wada, :wada, :wada, :chawl, :bazaar], edit rng))
  var households = List<Household>()
  for index, lane in streets.lanes {
    households.append(invent_households(index, lane, lane_kinds[index], edit rng))
  }

  Ward { seed, size, streets, lane_kinds, households }
}

const families: List<Text> = [
  "Bhosale", "Chavan", "Deshmukh", "D'Souza", "Gaikwad", "Inamdar", "Jadhav", "Joshi",
  "Kadam", "Kale", "Kamble", "Kulkarni", "More", "Naik", "Patil", "Pawar",
  "Salunkhe", "Sayyed", "Shah", "Shaikh", "Shinde", "Sonawane", "Thorat", "Waghmare",
]

fn invent_households(index: Size, lane: Lane, kind: LaneKind, edit rng: Rng) -> List<Household> {
  claim every household in result { household.lane == index }

  doors = lane.metres / kind.metres_per_door
  List.filled_by(doors, door => Household {
    family: pick(families, edit rng),
    lane: index,
    metres: lane.metres * (door + 1) / (doors + 1),
    people: rng.between(1, 7),
    routine: if rng.below(4) > 0 { kind.routine } else { :all_morning },
  })
}

fn pick<T: Copy>(choices: [T], edit rng: Rng) -> T { choices[rng.below(choices.size)] }

// The indexes of a lane's households, in order from its `from` corner.
pub fn Ward.households_on(self, lane: Size) -> List<Size> {
  claim result
    == range_list(0, @households.size).filter(index => @households.get(index)?.lane == lane)

  var found = List<Size>()
  for index, household in @households {
    if household.lane == lane { found.push(index) }
  }

  found
}
