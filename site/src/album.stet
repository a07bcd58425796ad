// Which pieces the visitor has, and the rules for adding one.
import ./piece { Label, Piece }

const most_pieces = 12

// `thumbnail` is a PNG.
pub data Kept { label: Label, thumbnail: List<u8>, piece: Piece }

// A later piece has a greater key.
pub type Album { pub readonly entries: Map<Text, Frozen<Kept>> = Map() }

pub fn Album.new() -> Album { Album {} }

pub fn Album.is_full(self) -> Bool { @entries.size >= most_pieces }

pub fn Album.newest_first(self) -> List<Text> { @entries.keys().sorted().reversed() }

// It sorts after every other, even if the clock has been put back. No other tab has this `token`.
pub fn Album.next_key(self, now: Moment, token: Str) -> Text {
  newest = @entries.keys().filter_map(key => key.cut('-').0.to_int()).max() else 0
  "{max(now.ms(), newest + 1).zero_pad(16)}-{token}"
}

pub fn Album.add(edit self, key: Str, take entry: Frozen<Kept>) {
  require not @is_full() and not @entries.has(key)

  @entries[key] = entry
}

pub fn Album.remove(edit self, key: Str) { _ = @entries.swap_remove(key) }
