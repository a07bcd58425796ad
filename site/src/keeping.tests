import test_tabs { BrowserTab, becomes_true, css, wait }
import ./testing/albums {
  keep_framed, keep_piece, labels, open_piece_at, put_up_frame, rose_label, visit_album,
}
import ./testing/tabs {
  click_at, curtain, figures, frame_size, open_first_screen, piece_canvas, reload,
}
import ./testing/worlds { first_screen }
import ./world { World }

with test_tabs

const refusal = "The album is full. Throw a piece away first."

// Keeps a piece of each width, which is 20 mm tall, and goes back to the curtain.
fn keep_strips(tab: BrowserTab, world: World, widths: [Int]) {
  for width in widths {
    keep_piece(tab, world, (400, 100), (400 + width, 120))
    tab.click("Back to the curtain")
  }
}

fn widths(tab: BrowserTab) -> List<Int> {
  labels(tab).map(label => label.cut(' ').0.to_int() else panic("not a width"))
}

test "an empty album says how to keep a piece, and then lists each with its label, newest first" {
  set_time_limit(8m)
  (tab, world) = (open_first_screen(), first_screen())
  visit_album(tab)
  expect tab.has_text(css(".album"), "Choose Keep, drag a frame")
  tab.press("escape")

  put_up_frame(tab, world, (400, 100), (418, 200))
  expect frame_size(tab) == "18 by 100 mm" and tab.is_disabled("Keep this piece")
  keep_piece(tab, world, (400, 100), (420, 120))
  tab.click("Back to the curtain")
  expect frame_size(tab) is none
  keep_piece(tab, world, (600, 200), (400, 60))
  expect labels(tab)[0] == rose_label and widths(tab) == [200, 20]
  expect tab.count(css(".album img")) == 2 and not tab.has_text(css(".album"), "Choose Keep")
}

test "tall and wide pieces get the same space for their pictures, so their labels are level" {
  set_time_limit(8m)
  (tab, world) = (open_first_screen(), first_screen())
  for (from, to) in [((400, 60), (450, 194)), ((400, 60), (532, 234)), ((300, 160), (742, 190))] {
    keep_piece(tab, world, from, to)
    tab.click("Back to the curtain")
  }

  visit_album(tab)
  expect labels(tab).map(label => label.cut_text(" mm").0)
    == ["442 by 30", "132 by 174", "50 by 134"]
  tops = tab.bounding_boxes(css(".piece-label")).map(label => label.y)
  expect tops.all(top => (top - tops[0]).abs() < 0.1)

  for (width, height) in [(1280, 800), (375, 700)] {
    tab.resize(width, height)
    pictures = tab.bounding_boxes(css(".album img"))
    for place, words in tab.bounding_boxes(css(".opener span")) {
      picture = pictures[place]
      expect (picture.width - pictures[0].width).abs() < 0.1 and picture.width > 280.0
      expect (picture.height - picture.width * 2 / 3).abs() < 0.1
      expect picture.x < words.x and words.x + words.width < picture.x + picture.width
      expect picture.y < words.y and words.y + words.height < picture.y + picture.height
    }
  }
}

test "the work waits for the frame and the album, and then goes on as if neither had been there" {
  set_time_limit(8m)
  tab = open_first_screen()
  tab.click("Snip")
  click_at(tab, (510.0, 445.0))
  wait(250ms)
  put_up_frame(tab, first_screen(), (400, 60), (600, 200))
  tab.click("Pause")
  wait(10s)
  keep_framed(tab)

  // The curtain's keys do nothing here.
  tab.press("h")
  wait(5s)
  open_piece_at(tab, 1)
  tab.press_in(css(piece_canvas), "+")
  tab.press_in(css(piece_canvas), "enter")
  wait(5s)
  expect tab.is_visible(css(".viewer .thread"))

  // The first lets go of the thread, and the second closes the piece.
  for _ in 0..2 {
    expect tab.is_visible(css(".viewer"))
    tab.press("escape")
    wait(250ms)
  }

  expect tab.count(css(".viewer, .thread")) == 0
  expect figures(tab)[..2] == ["999 at work", "31,110 pins"]
  tab.click("Back to the curtain")
  wait(20s)
  expect figures(tab)[..2] == ["1,000 at work", "43,451 pins"]
}

fn throw_away_piece(tab: BrowserTab, place: Int, answer: Str = "Throw it away") {
  tab.click(css(".album li:nth-child({place}) button", text: "Throw away"))
  tab.click(answer)
  wait(250ms)
}

test "two tabs keep twelve between them, and a thirteenth waits until one is thrown away" {
  set_time_limit(12m)
  (tab, other, world) = (open_first_screen(), open_first_screen(), first_screen())
  twelve = List.filled_by(12, k => 42 - 2 * k)
  for pair in twelve.reversed().chunks(2) {
    keep_strips(tab, world, [pair[0]])
    keep_strips(other, world, [pair[1]])
  }

  other.close()
  reload(tab)
  visit_album(tab)
  before = labels(tab)
  expect widths(tab) == twelve
  tab.click("Back to the curtain")

  put_up_frame(tab, world, (400, 60), (600, 200))
  tab.click("Keep this piece")
  expect becomes_true(10s, () => tab.is_visible(refusal))
  visit_album(tab)
  throw_away_piece(tab, 2, answer: "Leave it")
  expect labels(tab) == before
  throw_away_piece(tab, 2)
  tab.press("escape")
  wait(250ms)
  expect frame_size(tab) == "200 by 140 mm"
  keep_framed(tab)
  reload(tab)
  visit_album(tab)
  expect labels(tab) == [rose_label, before[0]] + before[2..]
}

test "of two tabs that keep at once, only one gets the last place" {
  set_time_limit(12m)
  (tab, other, world) = (open_first_screen(), open_first_screen(), first_screen())
  for k in 0..11 { tab.store_file("pieces/{k}", [1, 2, 3]) }
  put_up_frame(tab, world, (400, 100), (420, 120))
  put_up_frame(other, world, (400, 100), (420, 120))
  tab.click("Keep this piece")
  other.click("Keep this piece")
  wait(1s)
  (winner, loser) = if tab.is_visible(refusal) { (other, tab) } else { (tab, other) }
  expect loser.is_visible(refusal) and not winner.is_visible(refusal)
  visit_album(loser)
  expect widths(loser) == [20] and widths(winner) == [20]

  // An open album follows the other tab's.
  winner.click(css(".album li:has(img) button", text: "Throw away"))
  winner.click("Throw it away")
  expect becomes_true(5s, () => widths(loser).is_empty() and loser.count(css(".album li")) == 11)
}

const for_this_visit = "The browser wouldn't store this piece, so it won't outlast this visit."

test "a piece that the browser won't store is kept for this visit, beside those that it did" {
  set_time_limit(8m)
  (tab, world) = (open_first_screen(), first_screen())
  keep_strips(tab, world, [20])
  tab.set_storage_full(true)
  keep_strips(tab, world, [22, 24])
  visit_album(tab)
  expect widths(tab) == [24, 22, 20]
  expect tab.texts(css(".album .alert")) == [for_this_visit, for_this_visit]
  throw_away_piece(tab, 1)
  expect widths(tab) == [22, 20]
  reload(tab)
  visit_album(tab)
  expect widths(tab) == [20] and not tab.is_visible(for_this_visit)
}

// The name under which the album's piece in this place is stored.
fn path_of(tab: BrowserTab, place: Int) -> Text {
  key = tab.attribute(css(".album li:nth-child({place})"), "data-key") else panic("it has a key")
  "pieces/{key}"
}

test "a stored piece that has been cut short is said to be unreadable, and harms nothing else" {
  set_time_limit(8m)
  (tab, world) = (open_first_screen(), first_screen())
  keep_strips(tab, world, [20, 22, 24])
  visit_album(tab)
  path = path_of(tab, 2)
  body = tab.stored_file(path)?.body else panic("it was stored")
  tab.store_file(path, body[..body.size - 100])
  reload(tab)
  visit_album(tab)
  expect widths(tab) == [24, 20]
  expect tab.texts(css(".album li"))[1] == "This piece can't be read. Throw away"
  for (place, width) in [(1, 24), (3, 20)] {
    open_piece_at(tab, place)
    expect tab.has_text(css(".viewer h3"), "{width} by 20 mm")
    tab.click("Back to the album")
  }

  expect tab.stored_file(path) is not none
  throw_away_piece(tab, 2)
  expect tab.count(css(".album li")) == 2 and tab.stored_file(path) is none

  tab.click("Back to the curtain")
  tab.click("Pause")
  wait(20s)
  expect figures(tab)[1] == "43,585 pins"
}
