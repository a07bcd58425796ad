// Where the browser stores the album. Each piece is a file of its own, which is written just once.
import browser
import ./album { Album, Entry, Kept }
import ./draw/thumbnail
import ./piece { Piece }

pub const folder = "pieces/"

pub fn pack(piece: Piece) -> Kept {
  stream = Blob([Uint8Array(piece.to_bytes())]).stream().pipe_through(CompressionStream(:gzip))
  packed = (await Response(stream).array_buffer()).list()
  Kept { label: piece.label(), thumbnail: await thumbnail.of(piece), packed }
}

pub fn unpack(kept: Kept) -> Piece? {
  stream = Blob([Uint8Array(kept.packed)]).stream().pipe_through(DecompressionStream(:gzip))
  unpacked = await Response(stream).array_buffer() catch _ { return none }
  Piece.from_bytes(unpacked.list())
}

pub fn store(key: Str, kept: Kept) -> Bool {
  file = Files.from_bytes(key, "application/octet-stream", kept.to_bytes())
  await Storage.set_file("{folder}{key}", file)
}

pub fn erase(key: Str) -> Bool { await Storage.set_file("{folder}{key}", none) }

// All that's stored, or none if the browser won't say. A piece never changes, so one that's `known`
// isn't read again.
pub fn read_all(known: Album) -> Map<Text, Entry>? {
  var entries = Map<Text, Entry>()
  for (path, file) in try await Storage.files(folder) {
    key = path.strip_prefix(folder) else panic("only that folder was listed")
    entries[key] = match known.entries.get(key) {
      some(:stored(kept)) => :stored(kept)
      else => await read_one(file)
    }
  }

  entries
}

fn read_one(file: File) -> Entry {
  contents = await Files.read_bytes(file) else return :unreadable
  :stored(Frozen.of(Kept.from_bytes(contents) else return :unreadable))
}

// Tabs take turns, so that two can't both fill the album's last place.
pub fn in_turn(work: fn()) {
  _ = await navigator.locks.request(folder, _ => await work()) catch _ {
    // A browser that allows no storage has no locks, and nothing for tabs to share.
    await work()
  }
}
