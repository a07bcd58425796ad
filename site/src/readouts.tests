import test_tabs { BoundingBox, BrowserTab, css, wait }
import ./testing/albums { keep_framed, open_piece_at }
import ./testing/tabs { click_at, curtain, open, piece_canvas }

with test_tabs

fn right_of(box: BoundingBox) -> F64 { box.x + box.width }

test "on a phone on its side, the card leaves the touched place and half of the window clear" {
  set_time_limit(8m)
  tab = open(wants_less_motion: true, width: 667, height: 331)
  click_at(tab, (500.0, 135.0))
  wait(250ms)
  expect tab.texts(css(".thread h2")) == ["Linen, bobbin 583"]
  expect tab.bounding_boxes(css(".heading, .thread")).all(box => right_of(box) <= 333.0)

  // This fails if anything covers the place.
  tab.point_at(css(curtain), 500.0, 135.0)
  tab.resize(844, 340)
  expect tab.bounding_boxes(css(".heading, .thread")).all(box => right_of(box) <= 422.0)
}

// The plates keep to one half of each window. A card's figures and buttons are all in it, and clear
// of `others`.
fn expect_half_of_short_windows(tab: BrowserTab, plates: Str, others: Str) {
  for width in [640, 667, 672, 673, 740, 832, 833, 844, 900] {
    for height in [320, 419] {
      tab.resize(width, height)
      (boxes, half) = (tab.bounding_boxes(css(plates)), F64(width) / 2)
      expect boxes.all(box => right_of(box) <= half) or boxes.all(box => box.x >= half)
      expect not tab.overflows_horizontally(css(plates))
      if tab.count(css(".thread")) == 0 { continue }
      controls = tab.bounding_boxes(css(others))
      for part in tab.bounding_boxes(css(".thread :is(dl, button)")) {
        expect part.x >= 0.0
          and right_of(part) <= F64(width)
          and part.y + part.height <= F64(height)
        expect not controls.any(control => control.overlaps(part))
      }
    }
  }
}

test "in any short window, the heading and either card keep to half of the width" {
  set_time_limit(16m)
  tab = open(width: 375, height: 700, has_touch_screen: each(true, false))
  (plates, toolbar) = (".heading, .thread", ".hint, .toolbar .plate, .toolbar button")
  tab.click("Pause")
  expect_half_of_short_windows(tab, plates, toolbar)

  // The toolbar is largest with the silks, or with a frame far from the bobbins.
  for key in ["4", "up", "enter"] { tab.press_in(css(curtain), key) }
  wait(250ms)
  expect tab.is_visible(css(".thread"))
  expect_half_of_short_windows(tab, plates, toolbar)
  for key in ["5", "enter", "up", "up", "left", "enter", "up", "up", "up", "up"] {
    tab.press_in(css(curtain), key)
  }

  tab.click("Zoom in")
  wait(250ms)
  expect tab.is_visible("Back to the bobbins")
  expect_half_of_short_windows(tab, plates, toolbar)

  tab.click("Let go")
  keep_framed(tab)
  open_piece_at(tab, 1)
  tab.press_in(css(piece_canvas), "enter")
  wait(250ms)
  expect_half_of_short_windows(
    tab,
    ".viewer .thread",
    ".viewer > header, .viewer .zoomable-buttons",
  )
}
