// The format of a file's record: a log that says which of its pieces are stored.
//
// Each line is a checksum, a space and an entry in JSON. The checksum covers all the entries so
// far, so reading stops at whatever a power cut leaves: half a line, zeros or an older log's lines.
import crc
import io
import json { Json }
import system { FileTime, Stat }
import ./inventory { Digest, Inventory, Layout }

pub data Mark { index: Int, digest: Digest }

// How a file looked from outside. While it looks the same, nothing has written to it.
pub data Stamp { size: Int, modified: FileTime }

pub fn Stamp.of(stat: Stat) -> Stamp { Stamp { size: stat.size, modified: stat.modified } }

pub type Entry =
  | begun(Layout)   // always the first entry
  | writing(Mark)   // the piece is about to be written
  | stored(Mark)    // the piece is on disk
  | at_rest(Stamp)  // all that was written is on disk

Entry is Json { is_saved = true }

// What a log adds up to.
// - `doubtful`: a piece whose writing began and wasn't seen to end. It isn't in the inventory.
// - `stamp`: how the file was left, or none if the work on it was cut short.
pub data Record { inventory: Inventory, doubtful: Mark? = none, stamp: Stamp? = none }

// Makes the lines of one log, in order.
pub type Encoder { checksum: u32 = 0 }

pub fn Encoder.new() -> Encoder { Encoder {} }

pub fn Encoder.line(edit self, entry: Entry) -> Text {
  text = json.encode(entry)
  @checksum = crc.crc32(@checksum, text)
  "{@checksum.hex(8)} {text}\n"
}

// The start of a new log, for a file that's at rest.
pub fn Encoder.summary(edit self, inventory: Inventory, stamp: Stamp) -> Text {
  var log = @line(:begun(inventory.layout))
  for index, digest in inventory.digests { log.add(@line(:stored(Mark { index, digest }))) }
  log + @line(:at_rest(stamp))
}

// Reads a log as far as it's intact. Returns none if not even its first line is.
pub fn decode(log: [u8]) -> Record? {
  var checksum: u32 = 0
  var lines = (log.strip_suffix("\n") else log).split('\n')
  :begun(layout) = try read_line(try lines.next(), edit checksum) else return none
  var record = Record { inventory: Inventory(layout) }
  while lines.next() is some(line) {
    record.stamp = none
    match read_line(line, edit checksum) else break {
      :writing(mark) if layout.has_piece(mark.index) => record.doubtful = mark
      :stored(mark) if layout.has_piece(mark.index) => {
        record.inventory.add(mark.index, mark.digest)
        record.doubtful = none
      }
      :at_rest(stamp) => record.stamp = stamp
      :begun(_) | :writing(_) | :stored(_) => break
    }
  }

  record
}

// Whether the file reads as a record at all, which its first line decides.
pub fn is_record(file: io.File) -> Bool {
  var reader = file.reader()
  reader.read_until('\n') is some(line) and decode(line) is not none
}

fn read_line(line: [u8], edit checksum: u32) -> Entry? {
  (written, some(text)) = line.cut(' ') else return none
  checksum = crc.crc32(checksum, text)
  if written != checksum.hex(8).bytes { return none }
  json.try_decode<Entry>(try text.utf8())
}
