// Replaces and removes the files in records/. Their format is in record.stet.
//
// Whatever has a record's name and doesn't read as one may be the learner's. So there's a look just
// before each change: it's set aside before a record is replaced or removed, and it stops the fetch
// before a line is added.
import io
import ./inventory { Inventory }
import ./record { Encoder, Stamp }
import ./shelf { Shelf }
import ./survey { Survey }

// Replaces a file's record. An earlier run's log is never added to, since its end may be torn, or
// may read back and yet not be on disk.
//
// `surveyed` is the stamp from before the pieces were read, if we haven't written since. A newer
// one would vouch for whatever someone else wrote meanwhile.
pub fn renew(
  shelf: Shelf,
  name: Str,
  path: Path,
  inventory: Inventory,
  surveyed: Stamp? = none,
) -> (Encoder, Stamp) {
  claim before io.save(_, _, _) {
    any io.File.sync(synced) returned _ { synced.name == path.display() }
  }

  // The file's name is on disk too, and the record is of this file and these pieces.
  claim before io.save(saved, log, durable) {
    saved == shelf.record(name)
      and durable
      and (any io.sync_parent(named) returned _ { named == path })
      and any Encoder.summary(_, listed, _) returned text {
        identical(listed, inventory) and text.bytes == log
      }
  }

  file = io.open(path)
  file.sync()
  io.sync_parent(path)
  stamp = surveyed else Stamp.of(file.stat())
  var encoder = Encoder()
  spare_non_record(shelf, name)
  io.save(shelf.record(name), encoder.summary(inventory, stamp))
  (encoder, stamp)
}

// Takes damaged pieces out of a record that would otherwise go on vouching for them.
pub fn correct(shelf: Shelf, name: Str, found: Survey) {
  claim before renew(_, _, path, listed, stamp) {
    path == (if found.place is :partial { shelf.partial(name) } else { shelf.finished(name) })
      and identical(listed, found.inventory)
      and stamp == found.stamp
  }

  if found.has_hidden_damage {
    _ = renew(shelf, name, found.place.path(shelf, name), found.inventory, found.stamp)
  }
}

pub fn remove(shelf: Shelf, name: Str) {
  spare_non_record(shelf, name)
  io.remove(shelf.record(name))
}

// `log` is what was opened under a record's name, to have a piece's lines added.
pub fn check_before_adding(log: io.File) {
  if not record.is_record(log) { fail log.error(:changed) }
}

fn spare_non_record(shelf: Shelf, name: Str) {
  stat = io.stat_no_follow(shelf.record(name)) else return
  if stat.kind is :file and record.is_record(io.open(shelf.record(name))) { return }

  number = shelf.move_aside(shelf.record(name), name)
  Log.line("{name}: what was in records/ isn't a record, and is now in set-aside/{number}")
}
