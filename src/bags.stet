// A household's waste for one day.

pub type Grams = Int where 0 <= it <= 5_000

// Wet waste is for compost, and dry waste can be sold. In a sorted bag they've been kept apart.
pub data Bag { household: Size, day: Int, wet: Grams, dry: Grams, is_sorted: Bool }

pub fn Bag.grams(self) -> Int { @wet + @dry }

pub fn weight(bags: [Bag]) -> Int {
  claim result == bags.sum(bag => bag.wet + bag.dry)

  bags.sum(bag => bag.grams())
}
