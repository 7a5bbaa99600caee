// Which pieces of one revision of a file are stored.
import codec
import sha256

// One revision of a file. If either field differs, it's another revision.
pub data Edition { revision: Text, size: Size }

// Pieces are whole disk blocks, so that writing one never puts its neighbors at risk.
pub type PieceSize = Int where 4096 <= it <= 64 << 20 and it % 4096 == 0

// How a revision is cut into pieces, which are numbered from 0. The last may be short.
pub data Layout { edition: Edition, piece_size: PieceSize }

// The bytes from `start` up to, but not including, `end`.
pub data Range { start: Int, end: Int }

// A piece's SHA-256, in hex.
pub type Digest = distinct Text

pub fn digest_of(bytes: [u8]) -> Digest { Digest(codec.hex(sha256.sha256(bytes))) }

pub fn Range.size(self) -> Int { @end - @start }

pub fn Layout.piece_count(self) -> Int { @edition.size.ceil_div(@piece_size) }

pub fn Layout.has_piece(self, index: Int) -> Bool { 0 <= index < @piece_count() }

pub fn Layout.range_of(self, index: Int) -> Range {
  require @has_piece(index)

  start = index * @piece_size
  Range { start, end: min(start + @piece_size, @edition.size) }
}

// `first_gap` is the first piece that isn't stored, or the number of pieces if they all are.
pub type Inventory {
  pub readonly layout: Layout,
  pub readonly digests: Map<Int, Digest>,
  pub readonly first_gap: Int,
}
  claim every index, _ in @digests { @layout.has_piece(index) }
  claim 0 <= @first_gap <= @layout.piece_count() and not @digests.has(@first_gap)
  claim every index in 0..@first_gap { @digests.has(index) }

pub fn Inventory.new(layout: Layout) -> Inventory {
  claim result.layout == layout and result.digests.is_empty()

  Inventory { layout, digests: Map(), first_gap: 0 }
}

pub fn Inventory.add(edit self, index: Int, digest: Digest) {
  require @layout.has_piece(index)
  claim @layout == old @layout
  claim every other: Int {
    @digests.has(other) == (other == index or (old @digests).has(other))
  }

  claim @digests.get(index) == digest
  claim every other: Int {
    other == index or @digests.get(other) == (old @digests).get(other)
  }

  @digests[index] = digest
  while @digests.has(@first_gap) { @first_gap += 1 }
}

pub spec fn Inventory.has_byte(self, at: Int) -> Bool {
  0 <= at < @layout.edition.size and @digests.has(at / @layout.piece_size)
}

// The size of the file's unbroken beginning.
pub fn Inventory.unbroken_bytes(self) -> Int {
  claim 0 <= result <= @layout.edition.size
  claim every at in 0..result { @has_byte(at) }
  claim not @has_byte(result)

  min(@first_gap * @layout.piece_size, @layout.edition.size)
}

pub fn Inventory.is_complete(self) -> Bool {
  claim result == (@unbroken_bytes() == @layout.edition.size)

  @first_gap == @layout.piece_count()
}

// The stored stretches in order, with neighboring pieces joined.
pub fn Inventory.ranges(self) -> List<Range> {
  var ranges = List<Range>()
  for index in @digests.keys().sorted() {
    range = @layout.range_of(index)
    if ranges.last()?.end == range.start {
      ranges[ranges.size - 1].end = range.end
    } else {
      ranges.push(range)
    }
  }

  ranges
}
