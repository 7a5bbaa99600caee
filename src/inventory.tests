import ./samples { holding }

test "the beginning grows past later pieces once its gap is filled" {
  expect holding(10_000, [2, 1]).unbroken_bytes() == 0
  expect holding(10_000, [2, 0]).unbroken_bytes() == 4096
  expect holding(10_000, [2, 0, 1]).unbroken_bytes() == 10_000
}

test "an empty file is complete" { expect holding(0, []).is_complete() }

test "a huge size takes no memory" {
  expect holding(1 << 56, [0, (1 << 44) - 1]).ranges()
    == [Range { start: 0, end: 4096 }, Range { start: (1 << 56) - 4096, end: 1 << 56 }]
}

type SmallSize = Int where 0 <= it <= 21_000
type SmallIndex = Int where 0 <= it <= 5

test "matches a list of flags, one for each byte" (size: SmallSize, pieces: List<SmallIndex>) {
  inventory = holding(size, pieces.map(index => Int(index)))
  has_piece = List.filled_by(6, index => pieces.any(piece => piece == index))
  is_stored = List.filled_by(size, at => has_piece[at / 4096])
  expect inventory.unbroken_bytes() == (is_stored.find(false) else size)
  expect inventory.is_complete() == not is_stored.has(false)

  ranges = inventory.ranges()
  expect List.filled_by(size, at => ranges.any(range => range.start <= at < range.end)) == is_stored
  for at in 1..ranges.size { expect ranges[at - 1].end < ranges[at].start }
}

// The claims take for granted that a digest covers its whole piece.
test "a digest is the SHA-256 of every byte" {
  expect digest_of("a".repeat(1_000_000))
    == Digest("cdc76e5c9914fb9281a1c7e284d73e67f1809a48a497200e046d39ccc7112cd0")
}
