// One player's game.
import ./ward { Seed, Ward, WardSize }

pub data Game { ward: Ward }

pub fn Game.new(seed: Seed, size: WardSize) -> Game { Game { ward: Ward.invent(seed, size) } }
