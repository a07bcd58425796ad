import test_tabs { BoundingBox, BrowserTab, css, wait }
import ./app { drag, open }

with test_tabs

fn right_of(box: BoundingBox) -> F64 { box.x + box.width }

test "on a phone on its side, the card leaves the touched place and half of the window clear" {
  set_time_limit(8m)
  tab = open(wants_less_motion: true, width: 667, height: 331)
  drag(tab, (500.0, 135.0), (500.0, 135.0))
  wait(250ms)
  expect tab.texts(css(".thread h2")) == ["Linen, bobbin 583"]
  expect tab.bounding_boxes(css(".heading, .thread")).all(box => right_of(box) <= 333.0)

  // This fails if anything covers the place.
  tab.point_at(css("canvas"), 500.0, 135.0)
  tab.resize(844, 340)
  expect tab.bounding_boxes(css(".heading, .thread")).all(box => right_of(box) <= 422.0)
}
