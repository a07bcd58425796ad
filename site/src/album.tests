import codec
import ./piece { Piece }
import ./testing/worlds { first_screen, piece_of, slashed_world }

fn some_kept() -> Kept {
  piece = piece_of(slashed_world(20), (480, 500), (230, 250))
  Kept { label: piece.label(), thumbnail: [1, 2, 3], packed: piece.to_bytes()[..500] }
}

test "a file that's cut anywhere, or has any byte changed, can't be read" {
  kept = some_kept()
  file = kept.to_bytes()
  expect Kept.from_bytes(file) == kept
  for at in 0..file.size {
    var changed = copy file
    changed[at] ^= 1
    expect Kept.from_bytes(file[..at]) is none and Kept.from_bytes(changed) is none
  }
}

test "the newest piece comes first, whatever the clock and the tabs' tokens say" (
  keeps: [(u32, u8); 12],
) {
  var album = Album(), keys = List<Text>()
  for (ms, token) in keeps {
    keys.push(album.next_key(Moment.checked_from_ms(ms) else panic("it's in 1970"), "{token}"))
    album.add(keys[keys.size - 1], :unreadable)
  }

  expect album.newest_first() == keys.reversed() and album.is_full()
}

// The rose's file, with a byte in place of each of its large parts.
const earlier_file = codec.from_hex(
  "f6ffc51a839e1970be6ae141024101852b08244ae09eaca3f8d7198e"
    + "511901a318f1848d2506552c7b3afe1864192c01181e18c819ac0d"
) else panic("that's hex")

// These figures are from a version whose pieces are in visitors' albums. The whole file is too
// large to keep here, so the piece's bytes are known by their size and checksum.
test "a piece that an earlier version stored has the same bytes, and opens as it did" {
  rose = piece_of(first_screen(), (400, 600), (60, 200))
  stored = rose.to_bytes()
  expect (stored.size, crc.crc32(0, stored)) == (1_058_672, 2_696_115_091)
  account = Piece.from_bytes(stored)?.accounts.get(599) else panic("bobbin 600 is in it")
  expect (account.wound, account.left, account.here, account.elsewhere, account.cut_off)
    == (1255, 874, 207, 174, 0)

  kept = Kept.from_bytes(earlier_file) else panic("it was stored whole")
  expect kept == Kept { label: rose.label(), thumbnail: [1], packed: [2] }
  expect (kept.label.pins, kept.label.threads, kept.label.millimeters) == (3500, 241, 41_729)
}
