// Values that several modules' tests share.
import ./inventory { Edition, Inventory, Layout, digest_of }
import ./source { Answer }

pub const piece_size = 4096

pub fn layout_of(size: Size) -> Layout {
  Layout { edition: Edition { revision: "r1", size }, piece_size }
}

// An inventory with those of the pieces that a file of this size has.
pub fn holding(size: Size, pieces: [Int]) -> Inventory {
  var inventory = Inventory(layout_of(size))
  for index in pieces {
    if inventory.layout.has_piece(index) { inventory.add(index, digest_of("piece {index}")) }
  }

  inventory
}

// The contents of a file. No byte is zero, as a hole's are, and they differ by piece and by `seed`.
pub fn contents(size: Size, seed: Int = 0) -> List<u8> {
  List.filled_by(size, at => u8(1 + (at + 7 * seed) % 251))
}

// What the source answers when it's asked for a piece of `contents(size)`.
pub fn piece_of(size: Size, index: Int) -> Answer {
  range = layout_of(size).range_of(index)
  Answer {
    edition: layout_of(size).edition,
    start: range.start,
    bytes: contents(size)[range.start..range.end],
  }
}
