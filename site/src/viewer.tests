import shading { Vec2, vec2 }
import test_tabs { BrowserTab, TestColor, css, wait }
import ./app { draw, is_golden }
import ./controls { open_first_screen }
import ./inspection { Inspection, crests_of, rose_in, window_point }
import ./keeping { keep_piece, open_piece_at, rose_label }
import ./world { first_screen }

with test_tabs

const piece_canvas = ".viewer canvas"

// What the tab's canvas should be showing of the rose.
fn rose_as_in(tab: BrowserTab) -> Inspection {
  box = tab.bounding_box(css(piece_canvas))
  rose_in(box.width.round(), box.height.round())
}

fn color_of(tab: BrowserTab, rose: Inspection, place: Vec2) -> TestColor {
  point = window_point(rose, place)
  tab.color_at(css(piece_canvas), point.x, point.y)
}

fn touch_bobbin_600(tab: BrowserTab, rose: Inspection) {
  point = window_point(rose, crests_of(rose, 599)[20])
  tab.point_at(css(piece_canvas), point.x, point.y)
  tab.pointer_down()
  tab.pointer_up()
  wait(1s)
}

const card_of_600 =
  "Linen, bobbin 600 Wound 1255 mm Left 874 Here 207 Elsewhere 174 Cut off 0 Let go"

test "an opened piece lies flat on velvet, and a touch lights a thread and gives its account" {
  set_time_limit(12m)
  tab = open_first_screen()
  keep_piece(tab, first_screen(), (400, 60), (600, 200))
  open_piece_at(tab, 1)
  expect tab.texts(css(".viewer .piece-label")) == [rose_label]
  draw(tab)
  rose = rose_as_in(tab)
  (crests, others) = (crests_of(rose, 599), crests_of(rose, 480))
  expect others.size > 20 and (crests + others).all(crest => color_of(tab, rose, crest).r > 120)
  for place in [vec2(196, 65), vec2(304, 65), vec2(250, 26), vec2(250, 104)] {
    expect color_of(tab, rose, place) is TestColor { r: 0..=20, b: 40..=70, .. }
  }

  touch_bobbin_600(tab, rose)
  draw(tab)
  expect tab.texts(css(".viewer .thread")) == [card_of_600]
  expect crests.all(crest => color_of(tab, rose, crest).r > 230)
  expect others.all(crest => color_of(tab, rose, crest).r < 170)

  tab.resize(320, 600)
  wait(250ms)
  expect not tab.overflows_horizontally(css(".viewer, .viewer .thread"))
}
