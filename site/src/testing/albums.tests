// Frames and keeps pieces in a tab, and goes through its album.
import test_tabs { BrowserTab, becomes_true, css, wait }
import ../world { World }
import ./tabs { drag }
import ./visitor { place_at, seen_at }

// These are of the piece at 400 to 600 mm across and 60 to 200 down, on the first screen.
pub const rose_label = "200 by 140 mm Mar 1, 2027 3,500 pins, 241 threads, 41,729 mm of thread"

pub const card_of_600 =
  "Linen, bobbin 600 Wound 1255 mm Left 874 Here 207 Elsewhere 174 Cut off 0 Let go"

// Drags between two corners, which are in millimeters. The tab has to show what `world` does.
pub fn put_up_frame(tab: BrowserTab, world: World, from: (Int, Int), to: (Int, Int)) {
  tab.click("Keep")
  drag(tab, seen_at(world, place_at(from)), seen_at(world, place_at(to)))
  wait(250ms)
}

pub fn keep_framed(tab: BrowserTab) {
  tab.click("Keep this piece")
  expect becomes_true(10s, () => tab.is_visible(css(".album")))
  wait(250ms)
}

// This leaves the album open.
pub fn keep_piece(tab: BrowserTab, world: World, from: (Int, Int), to: (Int, Int)) {
  put_up_frame(tab, world, from, to)
  keep_framed(tab)
}

pub fn visit_album(tab: BrowserTab) {
  tab.click("Album")
  wait(250ms)
}

pub fn labels(tab: BrowserTab) -> List<Text> { tab.texts(css(".album .piece-label")) }

// Places in the album are counted from 1.
pub fn open_piece_at(tab: BrowserTab, place: Int) {
  tab.click(css(".album li:nth-child({place}) button", text: "Open it"))
  expect becomes_true(10s, () => tab.is_visible(css(".viewer")))
  wait(500ms)
}

// Saves the opened piece, and returns the file. Unless it `is_drawn`, only its size means anything.
pub fn save_picture(tab: BrowserTab, is_drawn: Bool = true) -> List<u8> {
  before = tab.downloads().size
  tab.set_gpu_drawing(is_drawn)
  tab.click("Save picture")
  expect becomes_true(10s, () => tab.downloads().size > before)
  tab.set_gpu_drawing(false)
  tab.downloads()[before].body
}
