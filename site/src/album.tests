import ./testing/worlds { piece_of, slashed_world }

fn some_kept() -> Kept {
  piece = piece_of(slashed_world(20), (480, 500), (230, 250))
  Kept { label: piece.label(), thumbnail: [1, 2, 3], packed: piece.to_bytes()[..500] }
}

test "a file that's cut anywhere, or has any byte changed, can't be read" {
  kept = some_kept()
  file = kept.to_bytes()
  expect Kept.from_bytes(file) == kept
  for at in 0..file.size {
    var changed = copy file
    changed[at] ^= 1
    expect Kept.from_bytes(file[..at]) is none and Kept.from_bytes(changed) is none
  }
}

test "the newest piece comes first, whatever the clock and the tabs' tokens say" (
  keeps: [(u32, u8); 12],
) {
  var album = Album(), keys = List<Text>()
  for (ms, token) in keeps {
    keys.push(album.next_key(Moment.checked_from_ms(ms) else panic("it's in 1970"), "{token}"))
    album.add(keys[keys.size - 1], :unreadable)
  }

  expect album.newest_first() == keys.reversed() and album.is_full()
}
