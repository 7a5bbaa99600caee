// Values that several modules' tests share.
import ./inventory { Edition, Inventory, Layout, digest_of }

pub const piece_size = 4096

pub fn layout_of(size: Size) -> Layout {
  Layout { edition: Edition { revision: "r1", size }, piece_size }
}

// An inventory with those of the pieces that a file of this size has.
pub fn holding(size: Size, pieces: [Int]) -> Inventory {
  var inventory = Inventory(layout_of(size))
  for index in pieces {
    if inventory.layout.has_piece(index) { inventory.add(index, digest_of("piece {index}")) }
  }

  inventory
}
