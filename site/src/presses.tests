import test_tabs { BoundingBox, BrowserTab, css, wait }
import ./testing/albums { keep_piece, open_piece_at, put_up_frame, visit_album }
import ./testing/tabs {
  at_work, click_at, colors, curtain, drag, draw, figures, frame_size, is_golden, open,
  open_first_screen, piece_canvas,
}
import ./testing/worlds { first_screen }

with test_tabs

// A press on this goes to whatever is at that point of the window.
const anything = ".viewer, main:not(:has(.viewer))"

fn middle_of(box: BoundingBox) -> (F64, F64) { (box.x + box.width / 2, box.y + box.height / 2) }

// Clicks a button, and returns its middle 150 ms later. A frame comes in between.
fn first_click(tab: BrowserTab, label: Str) -> (F64, F64) {
  wait(400ms)
  point = middle_of(tab.bounding_box(label))
  tab.click(label)
  wait(150ms)
  point
}

fn click_twice(tab: BrowserTab, label: Str) -> (F64, F64) {
  point = first_click(tab, label)
  click_at(tab, point, on: anything)
  wait(450ms)
  point
}

fn has_paint(tab: BrowserTab, point: (F64, F64)) -> Bool {
  // The brush's ring is golden too.
  tab.hover("Album")
  draw(tab)
  colors(tab, (point.0 - 4.0, point.1), (point.0 + 4.0, point.1), count: 4).all(is_golden)
}

fn snip_and_choose_dense(points: [(F64, F64)]) -> BrowserTab {
  tab = open_first_screen()
  tab.click("Snip")
  for point in points { click_at(tab, point) }
  wait(250ms)
  tab.click("Dense")
  tab
}

test "a double click on Undo snip leaves no paint, and a click there a second later does" {
  set_time_limit(16m)
  tab = snip_and_choose_dense([(510.0, 445.0)])
  point = click_twice(tab, "Undo snip")
  expect figures(tab)[0] == "1,000 at work" and not has_paint(tab, point)
  click_at(tab, point)
  expect has_paint(tab, point)
}

test "just after Undo snip has gone, a click anywhere else paints at once" {
  set_time_limit(16m)
  tab = snip_and_choose_dense([(510.0, 445.0)])
  _ = first_click(tab, "Undo snip")
  click_at(tab, (300.0, 650.0))
  expect has_paint(tab, (300.0, 650.0))
}

test "a double click on Undo snip undoes two snips" {
  set_time_limit(8m)
  tab = snip_and_choose_dense([(510.0, 445.0), (150.0, 445.0)])
  expect figures(tab)[0] == "998 at work"
  _ = click_twice(tab, "Undo snip")
  expect figures(tab)[0] == "1,000 at work"
}

test "close up, a double click on Undo snip cuts no other thread" {
  set_time_limit(8m)
  tab = open_first_screen()
  tab.click("Snip")
  click_at(tab, (510.0, 445.0))
  for _ in 0..2 { tab.click("Zoom in") }
  point = click_twice(tab, "Undo snip")
  expect figures(tab)[0] == "1,000 at work"
  click_at(tab, point)
  wait(250ms)
  expect figures(tab)[0] == "999 at work"
}

test "a double click on Cancel leaves no frame" {
  set_time_limit(8m)
  tab = open_first_screen()
  put_up_frame(tab, first_screen(), (400, 60), (600, 200))
  _ = click_twice(tab, "Cancel")
  expect frame_size(tab) is none
}

test "a double click on Let go leaves no thread lit" {
  set_time_limit(8m)
  tab = open_first_screen()
  click_at(tab, (640.0, 250.0))
  _ = click_twice(tab, "Let go")
  expect tab.count(css(".thread")) == 0
}

test "a double click on Back to the bobbins leaves no paint" {
  set_time_limit(16m)
  tab = open_first_screen()
  tab.click("Zoom in")
  drag(tab, (640.0, 100.0), (640.0, 650.0))
  point = click_twice(tab, "Back to the bobbins")
  expect not tab.is_visible("Back to the bobbins") and not has_paint(tab, point)
}

test "a key starts no half second, so a click just after Ctrl+Z works where Undo snip was" {
  set_time_limit(8m)
  tab = open_first_screen()
  tab.click("Snip")
  click_at(tab, (510.0, 445.0))
  wait(400ms)
  tab.click("Keep")
  wait(1s)
  expect tab.bounding_box("Undo snip").overlaps(spot_at((640.0, 689.0)))
  tab.press("ctrl+z")
  wait(150ms)
  click_at(tab, (640.0, 689.0))
  expect at_work(tab) == "1,000 at work" and tab.is_visible("Tap the other corner.")
}

// ## Any button

fn spot_at(point: (F64, F64)) -> BoundingBox {
  BoundingBox { x: point.0, y: point.1, width: 0.1, height: 0.1 }
}

// The middle of a box, and a point just inside each corner.
fn points_in(box: BoundingBox) -> List<(F64, F64)> {
  (left, top, right, bottom) = (box.x + 2, box.y + 2, box.x + box.width - 2, box.y + box.height - 2)
  [middle_of(box), (left, top), (right, top), (left, bottom), (right, bottom)]
}

// Clicks a button, and then presses wherever it has made one of `buttons` go. That shows no effect
// for half a second, and then it does. So the caller has to see that any press would show.
fn expect_half_a_second(tab: BrowserTab, label: Str, buttons: Str = css("button")) {
  before = tab.bounding_boxes(buttons)
  middle = first_click(tab, label)
  (after, screen) = (tab.bounding_boxes(css("button")), tab.screen())
  points = before
    .flat_map(box => if after.has(box) { [] } else { points_in(box) })
    .filter(point => not after.any(box => box.overlaps(spot_at(point))))
  expect points.has(middle)
  for point in points { click_at(tab, point, on: anything) }
  wait(340ms)
  for point in points { drag(tab, point, (180.0, 300.0), on: anything) }
  wait(110ms)
  expect tab.screen() == screen
  click_at(tab, middle, on: anything)
  wait(250ms)
  expect tab.screen() != screen
}

// With Keep chosen, a press anywhere on the lace or the pillow would change this frame.
fn put_up_any_frame(tab: BrowserTab) {
  drag(tab, (100.0, 200.0), (200.0, 260.0))
  wait(250ms)
}

test "a press does nothing for half a second wherever a button of the curtain's has gone" {
  set_time_limit(16m)
  (width, height) = each((1280, 800), (375, 700))
  tab = open(wants_less_motion: true, width: width, height: height)
  tab.press_in(css(curtain), "enter")
  wait(250ms)
  tab.click("Snip this thread")
  tab.click("Keep")
  for label in ["Undo snip", "Let go", "Cancel"] {
    put_up_any_frame(tab)
    expect_half_a_second(tab, label)
  }

  put_up_any_frame(tab)
  visit_album(tab)
  expect_half_a_second(tab, "Back to the curtain", buttons: css(".album button"))

  put_up_any_frame(tab)
  for _ in 0..8 { tab.press_in(css(curtain), "down") }
  wait(250ms)
  expect_half_a_second(tab, "Back to the bobbins")
}

test "a press does nothing for half a second where a button has moved, or gone from an opened piece" {
  set_time_limit(16m)
  tab = open_first_screen()

  // The silks go, which draws the other buttons in.
  tab.click("Snip")
  point = first_click(tab, "Dense")
  tab.press("5")
  click_at(tab, point)
  wait(450ms)
  expect frame_size(tab) is none

  keep_piece(tab, first_screen(), (400, 60), (600, 200))
  open_piece_at(tab, 1)
  for key in ["+", "+", "enter"] { tab.press_in(css(piece_canvas), key) }
  wait(250ms)
  expect_half_a_second(tab, "Let go", buttons: css(".viewer button"))
}

test "a pinch paints nothing, even if one finger comes down where a button has gone" {
  set_time_limit(16m)
  tab = snip_and_choose_dense([(510.0, 445.0)])
  point = first_click(tab, "Undo snip")
  tab.finger_down(css(curtain), point.0, point.1)
  tab.finger_down(css(curtain), 300.0, 650.0, finger: 2)
  tab.finger_move(css(curtain), 500.0, 650.0, finger: 2)
  for finger in [1, 2] { tab.finger_up(finger) }
  expect not has_paint(tab, (490.0, 650.0))
}
