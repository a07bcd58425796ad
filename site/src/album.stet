// Which pieces the visitor has, and the rules for adding one.
import bytes { Bytes }
import crc
import ./piece { Label }

const most_pieces = 12

// A piece as it's put away. `thumbnail` is a PNG, and `packed` is the piece's own bytes, gzipped,
// which are unpacked only to open it.
pub data Kept { label: Label, thumbnail: List<u8>, packed: List<u8> }
Kept is Bytes

// They begin with a checksum, so that the album can tell of any damage without unpacking.
pub fn Kept.to_bytes(self) -> List<u8> {
  claim Kept.from_bytes(result) == self

  body = bytes.encode(self)
  var file = List<u8>()
  file.put_be32(crc.crc32(0, body))
  file.extend(body)
  file
}

pub fn Kept.from_bytes(file: [u8]) -> Kept? {
  checksum = try file.be32(0)
  if checksum == crc.crc32(0, file[4..]) { bytes.try_decode<Kept>(file[4..]) } else { none }
}

// One that's `for_this_visit` is one that the browser wouldn't store.
pub type Entry = stored(Frozen<Kept>) | for_this_visit(Frozen<Kept>) | unreadable

pub fn Entry.kept(self) -> Frozen<Kept>? {
  match self {
    :stored(kept) | :for_this_visit(kept) => kept
    :unreadable => none
  }
}

// A later piece has a greater key.
pub type Album { pub readonly entries: Map<Text, Entry> = Map() }
  // A piece that only this tab has leaves by being thrown away, and in no other way.
  claim every method except [remove] {
    every key, entry in old @entries {
      entry is not :for_this_visit(_) or @entries.get(key) == entry
    }
  }

pub fn Album.new() -> Album { Album {} }

pub fn Album.is_full(self) -> Bool {
  claim result == (@entries.size >= 12)

  @entries.size >= most_pieces
}

pub fn Album.newest_first(self) -> List<Text> { @entries.keys().sorted().reversed() }

// It sorts after every other, even if the clock has been put back. No other tab has this `token`.
pub fn Album.next_key(self, now: Moment, token: Str) -> Text {
  newest = @entries.keys().filter_map(key => key.cut('-').0.to_int()).max() else 0
  "{max(now.ms(), newest + 1).zero_pad(16)}-{token}"
}

pub fn Album.add(edit self, key: Str, take entry: Entry) {
  require not @is_full() and not @entries.has(key)
  claim @entries.get(key) == old entry and @entries.size <= 12
  claim every other, before in old @entries { @entries.get(other) == before }

  @entries[key] = entry
}

pub fn Album.remove(edit self, key: Str) {
  claim not @entries.has(key)
  claim every other, before in old @entries { other == key or @entries.get(other) == before }

  _ = @entries.swap_remove(key)
}

// Takes in what other tabs have kept and thrown away, given all that the browser now has.
pub fn Album.catch_up(edit self, stored: Map<Text, Entry>) {
  claim every key, _ in stored { @entries.has(key) }

  @entries.retain((_, entry) => entry is :for_this_visit(_))
  for key, entry in stored {
    if not @entries.has(key) { @entries[key] = entry }
  }
}
