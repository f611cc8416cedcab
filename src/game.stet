// One player's game.
import ./ward { Seed, WardSize }

pub data Game { seed: Seed, size: WardSize }
