import test_tabs { BrowserTab, css, wait }
import ./curve { in_pitches }
import ./testing/albums { put_up_frame }
import ./testing/tabs {
  at_work, click_at, color_at, colors, curtain, drag, draw, figures, frame_size, is_golden, open,
  open_first_screen, whiteness,
}
import ./testing/visitor { place_at, seen_at }
import ./testing/worlds { first_screen, spans_of }

with test_tabs

test "a frame is drawn round bright lace, and the rest is shaded until it's dropped" {
  set_time_limit(32m)
  (tab, world) = (open_first_screen(), first_screen())
  put_up_frame(tab, world, (400, 60), (600, 200))
  draw(tab)
  expect frame_size(tab) == "200 by 140 mm"
  for side in [(400, 100), (600, 160), (450, 60), (550, 200)] {
    expect is_golden(color_at(tab, seen_at(world, place_at(side))))
  }

  // These are the same petal of two roses.
  expect whiteness(tab, 640.0, 225.0) > 170 and whiteness(tab, 1142.0, 225.0) < 130
  tab.click("Cancel")
  draw(tab)
  expect frame_size(tab) is none and whiteness(tab, 1142.0, 225.0) > 170
}

test "the keyboard can frame, the work waits, and Escape or another tool drops the frame" {
  set_time_limit(8m)
  tab = open_first_screen()
  tab.press("5")
  tab.press_in(css(curtain), "enter")
  tab.press("p")
  wait(250ms)
  expect tab.texts(css(".framing p")) == ["0 by 0 mm Tap the other corner."]

  // An arrow moves by a tenth of the window, which is 61 mm across or 38 down. The folds add a
  // little, since the frame is measured on the flat lace.
  for key in ["up", "up", "right", "enter"] { tab.press_in(css(curtain), key) }
  wait(2s)
  expect frame_size(tab) == "62 by 76 mm" and figures(tab)[1] == "31,110 pins"

  tab.press(each("escape", "1"))
  wait(1s)
  expect frame_size(tab) is none and figures(tab)[1] != "31,110 pins"
}

test "with Keep chosen, the heading asks for a frame, and a narrow one says what it needs" {
  set_time_limit(8m)
  tab = open_first_screen()
  put_up_frame(tab, first_screen(), (400, 100), (418, 200))
  expect tab.texts(css(".heading p")) == ["Frame a piece of the lace to keep it."]
  expect tab.texts(css(".framing p")) == ["18 by 100 mm It needs 20 each way."]
}

// Every button has to be wholly in a window of this size, and clear of the others.
fn expect_buttons_apart(tab: BrowserTab, width: F64, height: F64) {
  buttons = tab.bounding_boxes(css("button"))
  for i, button in buttons {
    expect button.x >= 0.0 and button.x + button.width <= width
    expect button.y >= 0.0 and button.y + button.height <= height
    expect not buttons[..i].any(other => other.overlaps(button))
  }
}

fn expect_to_fit_phone(tab: BrowserTab) {
  wait(250ms)
  toolbar = tab.bounding_box(css(".toolbar"))
  expect toolbar.y >= 510.0 and not tab.overflows_horizontally(css(".toolbar, .toolbar button"))
  expect_buttons_apart(tab, 375.0, 700.0)
  for button in tab.bounding_boxes(css("button")) {
    expect button.y >= 510.0 and min(button.width, button.height) >= 32.0
  }
}

test "on a phone, the hint and controls reach no higher than 510, and are easy to tap" {
  set_time_limit(8m)
  tab = open(width: 375, height: 700, has_touch_screen: each(true, false))
  expect tab.texts("Friezes") == ["Friezes"]
  for tool in Choice.all {
    tab.click(tool.label)
    expect_to_fit_phone(tab)
  }

  click_at(tab, (100.0, 200.0))
  expect_to_fit_phone(tab)
  tab.click("Zoom in")
  for _ in 0..8 { tab.press_in(css(curtain), "up") }
  expect_to_fit_phone(tab)
  expect frame_size(tab) == "0 by 0 mm" and tab.is_visible("Back to the bobbins")
}

// ## Undoing a snip

const undo = "Undo snip"

test "Undo snip is there just while a slash can be undone, and its bobbins hang again" {
  set_time_limit(16m)
  tab = open_first_screen()
  tab.press("ctrl+z")
  expect at_work(tab) == "1,000 at work" and not tab.is_visible(undo)
  tab.click("Snip")
  tools = tab.bounding_box(css(".tools"))
  drag(tab, (510.0, 445.0), (770.0, 445.0))
  expect at_work(tab) == "878 at work" and tab.is_visible(undo)
  expect tab.bounding_box(css(".tools")) == tools

  // The cut bobbins have fallen out of sight by now.
  wait(3s)
  draw(tab)
  expect not colors(tab, (560.0, 518.0), (720.0, 518.0), count: 40).any(is_golden)
  tab.click(undo)
  expect at_work(tab) == "1,000 at work" and not tab.is_visible(undo)
  draw(tab)
  expect colors(tab, (560.0, 518.0), (720.0, 518.0), count: 40).count(is_golden) > 5

  tab.click("Pause")
  wait(20s)
  expect figures(tab)[..2] == ["1,000 at work", "43,585 pins"]
}

test "Ctrl+Z and Cmd+Z each undo one snip, and other keys don't" {
  set_time_limit(8m)
  tab = open_first_screen()
  tab.click("Snip")
  for point in [(150.0, 445.0), (510.0, 445.0), (640.0, 650.0)] { click_at(tab, point) }
  for keys in ["z", "ctrl+shift+z"] { tab.press(keys) }
  expect at_work(tab) == "998 at work"
  tab.press("ctrl+z")
  expect at_work(tab) == "999 at work"
  tab.press_in(css(curtain), "meta+z")
  expect at_work(tab) == "1,000 at work"
  click_at(tab, (510.0, 445.0))
  expect at_work(tab) == "999 at work"
}

test "the card's snip is undone with a brush in hand, which leaves the paint" {
  set_time_limit(16m)
  (tab, world) = (open_first_screen(), first_screen())
  on_thread = seen_at(world, in_pitches(spans_of(599, world)[110].to))
  tab.click("Snip")
  click_at(tab, on_thread)
  wait(250ms)
  expect tab.texts(css(".thread h2")) == ["Linen, bobbin 600"]
  tab.click("Snip this thread")
  tab.click("Dense")
  drag(tab, (500.0, 620.0), (700.0, 620.0))
  expect at_work(tab) == "999 at work"
  tab.click(undo)
  expect at_work(tab) == "1,000 at work" and tab.attribute("Dense", "aria-pressed") == "true"
  expect tab.texts(css(".thread dd")) == ["874 mm", "874", "0", "0"]
  expect not tab.is_disabled("Snip this thread")
  tab.click("Let go")
  draw(tab)
  expect colors(tab, (510.0, 620.0), (690.0, 620.0)).all(is_golden)
}

test "Ctrl+Z does nothing in the album, and Undo snip goes after six seconds of work" {
  set_time_limit(8m)
  tab = open_first_screen()
  tab.click("Snip")
  drag(tab, (510.0, 445.0), (770.0, 445.0))
  tab.click("Album")
  tab.press("ctrl+z")
  wait(250ms)
  tab.click("Back to the curtain")
  expect at_work(tab) == "878 at work"
  tab.click("Pause")
  wait(6s)
  expect tab.is_visible(undo)
  wait(250ms)
  expect not tab.is_visible(undo)
  tab.press("ctrl+z")
  wait(13_750ms)
  expect figures(tab)[..2] == ["1,000 at work", "42,963 pins"]
}

test "close up, Undo snip stays for longer, since the work is slower" {
  set_time_limit(8m)
  tab = open_first_screen()
  tab.click("Snip")
  click_at(tab, (510.0, 445.0))
  for label in ["Zoom in", "Zoom in", "Pause"] { tab.click(label) }
  wait(11_500ms)
  expect tab.is_visible(undo)
  wait(250ms)
  expect not tab.is_visible(undo)
}

test "a slash that the browser cancels is a snip of its own" {
  set_time_limit(8m)
  tab = open(wants_less_motion: true, width: 1280, height: 800, has_touch_screen: true)
  tab.click("Snip")
  tab.finger_down(css(curtain), 510.0, 445.0)
  tab.finger_move(css(curtain), 640.0, 445.0)
  tab.cancel_touch()
  expect at_work(tab) == "939 at work"
  tab.finger_down(css(curtain), 640.0, 445.0)
  tab.finger_move(css(curtain), 770.0, 445.0)
  tab.finger_up()
  expect at_work(tab) == "878 at work"
  for expected in ["939 at work", "1,000 at work"] {
    tab.click(undo)
    expect at_work(tab) == expected
  }
}

test "Undo snip is above the hint from 1,025 wide, or else in the bottom row, and moves nothing" {
  set_time_limit(8m)
  width = each(1025, 1024)
  tab = open(wants_less_motion: true, width: width, height: 768)
  tab.click("Snip")
  before = tab.bounding_boxes(css("button"))
  tab.press_in(css(curtain), "down")
  tab.press("enter")
  expect at_work(tab) == "999 at work" and tab.bounding_boxes(css("button:not(.undo)")) == before

  (box, album) = (tab.bounding_box(undo), tab.bounding_box("Album"))
  if width == 1025 {
    expect box.y + box.height <= tab.bounding_box(css(".hint")).y
  } else {
    expect album.y < box.y + box.height / 2 < album.y + album.height
    expect album.x + album.width < box.x
      and box.x + box.width < tab.bounding_box(css(".zoomable-buttons")).x
  }
}

test "at 320 by 568, every button is clear, even with an undo and a frame far from the bobbins" {
  set_time_limit(8m)
  tab = open(wants_less_motion: true, width: 320, height: 568, has_touch_screen: each(true, false))
  for key in ["4", "down", "enter"] { tab.press_in(css(curtain), key) }
  expect at_work(tab) == "999 at work"
  for key in ["5", "enter"] + List.filled(8, "down") { tab.press_in(css(curtain), key) }
  wait(250ms)
  expect [undo, "Keep this piece", "Back to the bobbins"].all(label => tab.is_visible(label))
  expect_buttons_apart(tab, 320.0, 568.0)
}

test "on a phone, there's room for the undo with any tool, and with a frame far from the bobbins" {
  set_time_limit(8m)
  tab = open(width: 375, height: 700, has_touch_screen: each(true, false))
  tab.click("Pause")
  tab.click("Snip")
  click_at(tab, (187.0, 400.0))
  for tool in Choice.all {
    tab.click(tool.label)
    expect_to_fit_phone(tab)
    expect tab.is_visible(undo)
      and not tab.bounding_box(undo).overlaps(tab.bounding_box(css(".hint")))
  }

  click_at(tab, (100.0, 200.0))
  expect_to_fit_phone(tab)
  tab.click("Zoom in")
  for _ in 0..8 { tab.press_in(css(curtain), "up") }
  expect_to_fit_phone(tab)
  expect frame_size(tab) == "0 by 0 mm" and tab.is_visible("Back to the bobbins")
  tab.click(undo)
  expect at_work(tab) == "1,000 at work" and frame_size(tab) == "0 by 0 mm"
}
