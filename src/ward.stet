// An invented ward, which never changes during a game.

pub table WardSize | columns: Size | rows: Size | carts: Size {
  small            | 4             | 3          | 2
  medium           | 5             | 4          | 3
  large            | 7             | 5          | 6
}

// The same seed and size always give the same ward.
pub type Seed = u32
