import ./inventory { Edition, digest_of }
import ./samples { holding, layout_of }

const size = 20_000
const stamp = Stamp { size, modified: FileTime.from_seconds(1_800_000_000, 5) }

fn mark(index: Int) -> Mark { Mark { index, digest: digest_of("piece {index}") } }

fn log_of(entries: [Entry]) -> Text {
  var encoder = Encoder(), log = ""
  for entry in entries { log.add(encoder.line(entry)) }
  log
}

type SmallIndex = Int where 0 <= it <= 4

test "a summary reads back" (pieces: List<SmallIndex>) {
  inventory = holding(size, pieces.map(index => Int(index)))
  var encoder = Encoder()
  expect decode(encoder.summary(inventory, stamp)) == Record { inventory, stamp }
}

test "a piece is doubtful, and not present, until it's recorded as stored" {
  before: List<Entry> = [:begun(layout_of(size)), :at_rest(stamp), :writing(mark(0))]
  expect decode(log_of(before)) == Record { inventory: holding(size, []), doubtful: mark(0) }
  expect decode(log_of(before + [:stored(mark(0)), :at_rest(stamp)]))
    == Record { inventory: holding(size, [0]), stamp }
}

test "a log that's cut or damaged anywhere gives just the pieces before that line" {
  log = log_of([:begun(layout_of(size)), :stored(mark(0)), :stored(mark(1)), :at_rest(stamp)])
  for at in 0..log.size {
    if log[at] == '\n' { continue }
    whole_lines = log[..at].count("\n")
    expected: Record? = if whole_lines == 0 {
      none
    } else {
      Record { inventory: holding(size, List.filled_by(whole_lines - 1, index => index)) }
    }

    var damaged = copy log.bytes
    damaged[at] ^= 1
    expect decode(damaged) == expected
    expect decode(log[..at]) == expected
  }
}

test "lines from another revision's log aren't believed" {
  var revised = layout_of(size)
  revised.edition.revision = "r2"
  earlier = log_of([:begun(layout_of(size)), :stored(mark(0))])
  log = log_of([:begun(revised)]) + earlier.lines()[1]
  expect decode(log) == Record { inventory: Inventory(revised) }
}

test "a piece that the file doesn't have ends the log" {
  log = log_of([:begun(layout_of(size)), :stored(mark(each(-1, 5))), :stored(mark(0))])
  expect decode(log) == Record { inventory: holding(size, []) }
}

// If this stopped reading, an upgrade would set aside every finished file and fetch it again.
test "a log that an earlier release wrote still reads" {
  log = `
    5a6882f0 {"begun":{"edition":{"revision":"1800000000.000000000","size":5000},"piece_size":4096}}
    6ff10ac6 {"at_rest":{"size":5000,"modified":"1799445378970322436"}}
    2e921dec {"writing":{"index":0,"digest":"c93eee2d0db02f10acc7460d9576e122dcf8cd53c4bf8dfcae1b3e74ebcfff5a"}}
    289ec58c {"stored":{"index":0,"digest":"c93eee2d0db02f10acc7460d9576e122dcf8cd53c4bf8dfcae1b3e74ebcfff5a"}}
    5a5e1ecc {"at_rest":{"size":5000,"modified":"1799445378971507347"}}
    d2dabdf7 {"writing":{"index":1,"digest":"4ef4775cf4b1266c36d9625045cc83f2140404c93430a33a1f4b56f6ee594f18"}}
    11af224b {"stored":{"index":1,"digest":"4ef4775cf4b1266c36d9625045cc83f2140404c93430a33a1f4b56f6ee594f18"}}
    8a055160 {"at_rest":{"size":5000,"modified":"1799445378972685124"}}
    `
  record = decode(log.trim()) else panic("it doesn't read")
  edition = Edition { revision: "1800000000.000000000", size: 5000 }
  expect record.inventory.layout == Layout { edition, piece_size: 4096 }
  expect record.inventory.digests
    == Map.of_pairs([(0, digest_of("a".repeat(4096))), (1, digest_of("b".repeat(904)))])
  expect record.stamp
    == Stamp { size: 5000, modified: FileTime.from_seconds(1_799_445_378, 972_685_124) }
}

test "any revision's name reads back" (revision: Text) {
  var layout = layout_of(size)
  layout.edition.revision = revision
  expect decode(log_of([:begun(layout)])) == Record { inventory: Inventory(layout) }
}
