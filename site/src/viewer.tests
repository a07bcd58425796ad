import shading { Vec2, vec2 }
import test_tabs { BrowserTab, TestColor, css, wait }
import ./inspection { Inspection }
import ./testing/albums {
  card_of_600, keep_framed, keep_piece, labels, open_piece_at, rose_label, save_picture,
  visit_album,
}
import ./testing/makers { crest_of, crests_of, strands_at, turns_in }
import ./testing/png { colors_in, read_png }
import ./testing/tabs {
  at_work, click_at, color_at, curtain, drag, draw, is_red, open_and_slash, open_first_screen,
  piece_canvas, reload,
}
import ./testing/visitor { seen_at, window_point }
import ./testing/worlds { first_screen, piece_of, rose_in, slashed_world, world_with_snipped_hem }

with test_tabs

// What the tab's canvas should be showing of the rose.
fn rose_as_in(tab: BrowserTab) -> Inspection {
  box = tab.bounding_box(css(piece_canvas))
  rose_in(box.width.round(), box.height.round())
}

fn color_on_piece(tab: BrowserTab, rose: Inspection, place: Vec2) -> TestColor {
  color_at(tab, window_point(rose.camera.view, place), on: piece_canvas)
}

fn is_velvet(color: TestColor) -> Bool { color is TestColor { r: 0..=20, b: 40..=70, a: 255, .. } }

fn on_thread_600(rose: Inspection) -> Vec2 { crests_of(599, turns_in(rose.lace))[20] }

fn touch_bobbin_600(tab: BrowserTab, rose: Inspection) {
  click_at(tab, window_point(rose.camera.view, on_thread_600(rose)), on: piece_canvas)
  wait(1s)
}

test "an opened piece lies flat on velvet, and a touch lights a thread and gives its account" {
  set_time_limit(12m)
  tab = open_first_screen()
  keep_piece(tab, first_screen(), (400, 60), (600, 200))
  open_piece_at(tab, 1)
  expect tab.texts(css(".viewer .piece-label")) == [rose_label]
  draw(tab)
  rose = rose_as_in(tab)
  (crests, others) = (crests_of(599, turns_in(rose.lace)), crests_of(480, turns_in(rose.lace)))
  expect others.size > 20
    and (crests + others).all(crest => color_on_piece(tab, rose, crest).r > 120)
  for place in [vec2(196, 65), vec2(304, 65), vec2(250, 26), vec2(250, 104)] {
    expect is_velvet(color_on_piece(tab, rose, place))
  }

  touch_bobbin_600(tab, rose)
  draw(tab)
  expect tab.texts(css(".viewer .thread")) == [card_of_600]
  expect crests.all(crest => color_on_piece(tab, rose, crest).r > 230)
  expect others.all(crest => color_on_piece(tab, rose, crest).r < 170)

  tab.resize(320, 600)
  wait(250ms)
  expect not tab.overflows_horizontally(css(".viewer, .viewer .thread"))
}

test "a piece's card shows a snip that came before it was kept, even one that was undone" {
  set_time_limit(12m)
  (tab, world) = (open_first_screen(), first_screen())
  click_at(tab, seen_at(world, on_thread_600(rose_in(1280.0, 800.0))))
  wait(250ms)
  tab.click("Snip this thread")
  expect at_work(tab) == "999 at work"
  if each(false, true) {
    tab.click("Undo snip")
    expect at_work(tab) == "1,000 at work"
  }

  tab.click("Let go")
  wait(500ms)
  keep_piece(tab, world, (400, 60), (600, 200))
  open_piece_at(tab, 1)
  touch_bobbin_600(tab, rose_as_in(tab))
  expect tab.texts(css(".viewer .thread"))
    == ["Linen, bobbin 600 Wound 1255 mm Left 0 Here 207 Elsewhere 174 Cut off 874 Let go"]
}

fn size_in_pixels(file: [u8]) -> (Int, Int) {
  saved = read_png(file)
  expect saved.pixels_per_meter == 4000
  (saved.width, saved.height)
}

fn expect_rose(tab: BrowserTab, rose: Inspection, file: [u8]) {
  expect tab.texts(css(".viewer .piece-label")) == [rose_label]
  touch_bobbin_600(tab, rose)
  expect tab.texts(css(".viewer .thread")) == [card_of_600] and save_picture(tab) == file
}

test "a piece's label, card and picture outlast a snip, the roller, a reload and the GPU" {
  set_time_limit(20m)
  (tab, world) = (open_first_screen(), first_screen())
  keep_piece(tab, world, (400, 60), (600, 200))
  open_piece_at(tab, 1)
  (rose, file) = (rose_as_in(tab), save_picture(tab))
  expect size_in_pixels(file) == (896, 656)
  expect tab.downloads()[0].name == "lace-2027-03-01-200x140.png"
  tab.click("Back to the album")
  tab.click("Back to the curtain")

  tab.click("Snip")
  on_thread = seen_at(world, on_thread_600(rose))
  click_at(tab, on_thread)
  wait(250ms)
  expect tab.texts(css(".thread h2")) == ["Linen, bobbin 600"]
  tab.click("Snip this thread")
  tab.click("Hurry")
  wait(130s)
  visit_album(tab)
  open_piece_at(tab, 1)
  expect_rose(tab, rose, file)

  reload(tab)
  visit_album(tab)
  open_piece_at(tab, 1)
  expect_rose(tab, rose, file)

  tab.click("Let go")
  wait(250ms)
  tab.lose_gpu()
  wait(8s)
  expect_rose(tab, rose, file)
  expect color_on_piece(tab, rose, on_thread_600(rose)).r > 230

  // On a phone, and close up.
  tab.resize(375, 700, pixel_ratio: 2.0)
  tab.press_in(css(piece_canvas), "+")
  wait(250ms)
  expect save_picture(tab) == file
}

test "a picture shows the hole, the lone threads and the red darn, even if storage is full" {
  set_time_limit(12m)
  tab = open_and_slash()
  wait(20s)
  tab.click("Pause")
  tab.set_storage_full(true)
  world = slashed_world(20)
  keep_piece(tab, world, (400, 230), (600, 320))
  expect labels(tab) == ["200 by 90 mm Mar 1, 2027 1,953 pins, 356 threads, 19,452 mm of thread"]
  expect tab.has_text(css(".album"), "won't outlast this visit")
  open_piece_at(tab, 1)
  file = save_picture(tab)
  expect size_in_pixels(file) == (896, 456)

  // The picture's corner is 388 mm across and 218 down.
  rows = colors_in(read_png(file))
  piece = piece_of(world, (400, 600), (230, 320))
  var lone = 0, red = 0
  for turn in piece.turns {
    strands = strands_at(turn)
    for strand in strands {
      pixel = (crest_of(turn, strand) - vec2(194, 109)) * 8
      color = rows[pixel.y.to_int_clamped()][pixel.x.to_int_clamped()]
      expect color.r > 90
      if strands.size == 1 { lone += 1 }
      if strand.span.yarn == :madder and is_red(color) { red += 1 }
    }
  }

  expect lone > 400 and red > 100
  expect rows[170..280].all(row => row[438..458].all(is_velvet))
  expect (rows[..24] + rows[432..]).all(row => row.all(is_velvet))
  expect rows.all(row => (row[..24] + row[872..]).all(is_velvet))
}

test "a full-width picture has its hem whole, where that leans out past 0 mm" {
  set_time_limit(20m)
  tab = open_first_screen()
  var shown = first_screen(), world = world_with_snipped_hem()
  tab.click("Show all")
  tab.click("Snip")
  shown.handle(:zoom(0.0))
  shown.step(0.0)
  leftmost = shown.fringe.hanging.values().min_by(thread => thread.head.x) else panic("some hang")
  point = seen_at(shown, leftmost.head - vec2(1, 0))
  click_at(tab, point)
  tab.click("Pause")
  wait(25s)
  tab.click("Pause")
  world.handle(:zoom(0.0))
  world.step(0.0)
  keep_piece(tab, world, (-20, 220), (1020, 320))
  expect labels(tab)[0].starts_with("1,000 by 100 mm Mar 1, 2027 12,487 pins")
  open_piece_at(tab, 1)
  file = save_picture(tab)
  expect size_in_pixels(file) == (4096, 496)

  // The picture's corner is 12 mm left of the hem, and 208 down.
  rows = colors_in(read_png(file))
  outside = piece_of(world, (0, 1000), (220, 320)).turns.filter(turn => turn.knot.at.x < 0)
  expect outside.size == 12
  for turn in outside {
    for strand in strands_at(turn) {
      pixel = (crest_of(turn, strand) - vec2(-6, 104)) * 8
      expect rows[pixel.y.to_int_clamped()][pixel.x.to_int_clamped()].r > 90
    }
  }
}

test "the largest piece survives a reload, and its picture is 4,096 by 1,696" {
  set_time_limit(20m)
  tab = open_first_screen()
  tab.click("Hurry")
  wait(70s)
  tab.click("Pause")
  tab.click("Show all")
  for _ in 0..4 {
    drag(tab, (640.0, 120.0), (640.0, 700.0))
    wait(250ms)
  }

  tab.click("Keep")
  drag(tab, (1270.0, 20.0), (4.0, 780.0))
  wait(250ms)
  keep_framed(tab)

  reload(tab)
  visit_album(tab)
  open_piece_at(tab, 1)
  label = "1,000 by 400 mm Mar 1, 2027 50,044 pins, 1,211 threads, 607,901 mm of thread"
  expect labels(tab) == [label] and tab.texts(css(".viewer .piece-label")) == [label]
  expect size_in_pixels(save_picture(tab, is_drawn: false)) == (4096, 1696)
}

test "a picture that's asked for while the GPU is away is saved once it's back" {
  set_time_limit(8m)
  tab = open_first_screen()
  keep_piece(tab, first_screen(), (400, 100), (420, 120))
  open_piece_at(tab, 1)
  tab.lose_gpu()
  for _ in 0..2 { tab.click("Save picture") }
  tab.click("Back to the album")
  wait(10s)
  expect tab.downloads().map(file => size_in_pixels(file.body)) == [(176, 176)]
}
