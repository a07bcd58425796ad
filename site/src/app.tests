import shading { Vec2, vec2 }
import test_tabs { BrowserTab, TestColor, css, open_tab, wait }
import ./curve { in_pitches }
import ./testing/makers { lone_strands }
import ./testing/tabs {
  click_at, color_at, colors, curtain, drag, draw, figures, is_golden, is_red, open, open_and_slash,
  open_first_screen, whiteness,
}
import ./testing/visitor { pan, seen_at, tap }
import ./testing/worlds { slashed_world, spans_of }

with test_tabs

fn across(tab: BrowserTab, y: F64) -> List<TestColor> {
  colors(tab, (360.0, y), (440.0, y), count: 40)
}

test "there's lace above the working edge, and chalk lines on velvet below it" {
  set_time_limit(8m)
  tab = open()
  draw(tab)
  expect whiteness(tab, 400.0, 250.0) > 40
  ahead = across(tab, 440.0)
  expect ahead.all(color => color.b > color.r + 20)
  expect ahead.any(color => color.b < 80) and ahead.any(color => color.b > 95)
  expect tab.browser_messages().is_empty()
}

test "a rose has dense petals, lighter ones round them, and an eyelet in its heart" {
  set_time_limit(8m)
  tab = open()
  draw(tab)
  (inner, outer, net) =
    (whiteness(tab, 400.0, 150.0), whiteness(tab, 455.0, 172.0), whiteness(tab, 490.0, 222.0))
  expect inner > outer + 40 and outer > net + 20
  expect colors(tab, (396.0, 96.0), (404.0, 96.0), count: 8).all(color => color.r < 30)
}

test "close up, there are pins in the newest rows, then threads, and then wooden bobbins" {
  set_time_limit(8m)
  tab = open()
  for _ in 0..2 { tab.click("Zoom in") }
  draw(tab)
  expect not across(tab, 200.0).any(is_golden)
  expect colors(tab, (398.0, 300.0), (398.0, 348.0), count: 24).any(is_golden)
  expect across(tab, 400.0).any(color => color.r > 90) and not across(tab, 400.0).any(is_golden)
  expect across(tab, 555.0).any(is_golden)
}

test "a stroke shows as paint under the brush's ring, and then as cloth" {
  set_time_limit(8m)
  tab = open()
  drag(tab, (300.0, 420.0), (500.0, 420.0))
  tab.point_at(css(curtain), 100.5, 450.5)
  draw(tab)
  expect across(tab, 417.0).all(is_golden) and not across(tab, 440.0).any(is_golden)
  expect colors(tab, (100.0, 450.0), (118.0, 450.0), count: 2).map(is_golden) == [false, true]

  // The lace moves up by 7.5 pixels a second.
  wait(23s)
  draw(tab)
  for x in [320.0, 360.0, 400.0, 440.0, 480.0] { expect whiteness(tab, x, 240.0) > 170 }
}

test "a slash drops bobbins and leaves a hole, and the lace goes on in red silk" {
  set_time_limit(8m)
  tab = open()
  expect figures(tab)[0] == "1,000 at work"
  tab.click("Snip")
  drag(tab, (310.0, 318.0), (490.0, 318.0))
  wait(500ms)
  draw(tab)

  // The slash is 60 pitches long, and there are two threads to a pitch.
  expect figures(tab)[0].strip_suffix(" at work")?.to_int() is some(875..=885)
  expect across(tab, 346.0).all(color => color.b > color.r)
  expect across(tab, 475.0).any(color => color.r > color.b)

  wait(20s)
  draw(tab)
  expect figures(tab)[0] == "1,000 at work"
  expect whiteness(tab, 400.0, 165.0) < 30
  expect across(tab, 255.0).count(is_red) > 10
}

test "no brass pin stands on the bare velvet of a hole, or is in the tally" {
  set_time_limit(8m)
  tab = open_and_slash()
  wait(7500ms)
  draw(tab)
  expect figures(tab)[0] == "878 at work"
  expect colors(tab, (625.0, 382.0), (655.0, 392.0), count: 30).all(color => color.b > color.r)

  // Those that hold a thread are still there, at the side of the hole.
  expect colors(tab, (520.0, 368.0), (550.0, 378.0), count: 30).any(is_golden)
  wait(12s)
  expect figures(tab)[..2] == ["1,000 at work", "42,963 pins"]
}

// The lit bobbin's lengths: wound, left, laid and cut off.
fn lengths(tab: BrowserTab) -> List<Int> {
  tab.texts(css(".thread dd")).map(text => text.cut(' ').0.to_int() else panic("not a length"))
}

test "a touch lights a thread and dims the rest, and its card accounts for a snip" {
  set_time_limit(8m)
  tab = open()
  click_at(tab, (400.0, 230.0))
  wait(500ms)
  draw(tab)
  expect colors(tab, (396.0, 222.0), (404.0, 222.0), count: 8).any(is_golden)
  expect whiteness(tab, 760.0, 146.0) < 110

  // It has come down some 125 rows of 2 mm, mostly on the slant.
  [wound, left, laid, 0] = lengths(tab) else panic("nothing should be cut off yet")
  expect wound == left + laid and 320 < laid < 450
  tab.click("Snip this thread")
  wait(1s)
  expect lengths(tab) == [wound, 0, laid, left] and tab.is_disabled("Snip this thread")
  expect figures(tab)[0] == "999 at work"

  tab.click("Let go")
  draw(tab)
  expect whiteness(tab, 760.0, 135.0) > 130 and lengths(tab).is_empty()
}

fn pins_worked_in(tab: BrowserTab, time: Duration) -> Int {
  before = pins_in_tally(tab)
  wait(time)
  pins_in_tally(tab) - before
}

fn pins_in_tally(tab: BrowserTab) -> Int {
  figures(tab)[1].replace(",", "").strip_suffix(" pins")?.to_int() else panic("not a count of pins")
}

// Two rows have 499 pins.
test "the work goes at two and a half rows a second, or ten in a hurry, or pauses" {
  set_time_limit(8m)
  tab = open()

  // A thousand threads have each come down some 126 rows of 2 mm, taking about 3 mm for each.
  expect figures(tab)[2].strip_suffix(" m laid")?.to_int() is some(360..=400)
  expect pins_worked_in(tab, 4s) == 5 * 499
  tab.click("Hurry")
  expect pins_worked_in(tab, 1s) == 5 * 499
  tab.press("p")
  expect pins_worked_in(tab, 1s) == 0
}

test "the work slows for someone who leans in" {
  set_time_limit(8m)
  tab = open_first_screen()
  for label in ["Zoom in", "Zoom in", "Pause"] { tab.click(label) }
  wait(20s)
  expect figures(tab)[1] == "37,575 pins"
}

fn is_lit(tab: BrowserTab, world: World, place: Vec2) -> Bool {
  color = color_at(tab, seen_at(world, place))
  color.r > 190 and color.g > 170 and color.b > 100
}

// The page starts paused for someone who wants less motion, so a new World matches what it shows.
test "the touched thread is lit all the way to its bobbin, and is ringed where it's cut" {
  set_time_limit(8m)
  tab = open(wants_less_motion: true)
  expect tab.attribute("Pause", "aria-pressed") == "true"
  var world = World(800.0, 560.0)
  tap(edit world, (400.0, 230.0))
  journey = world.journey else panic("there's lace there")
  click_at(tab, (400.0, 230.0))
  wait(1s)
  draw(tab)
  for step in journey.steps.filter(step => 32 < step.curve.to.y < 118) {
    expect is_lit(tab, world, step.curve.entry.mix(step.curve.to, 0.5))
    expect not is_lit(tab, world, step.curve.to + vec2(20, 0))
  }

  hanging = world.fringe.hanging[journey.thread]
  expect is_lit(tab, world, hanging.top.mix(hanging.head, 0.2))
  bobbin = world.lit_bobbin() else panic("a lit thread has a card")
  on_ring = in_pitches(bobbin.tip) + vec2(7.0 / 3, 0)
  expect not is_lit(tab, world, on_ring)
  tab.click("Snip this thread")
  draw(tab)
  expect is_lit(tab, world, on_ring)
}

test "close up, a lone thread runs straight from pin to pin, and a touch lights it there" {
  set_time_limit(32m)
  tab = open_and_slash()
  wait(20s)
  tab.click("Pause")
  tab.click("Zoom in")
  draw(tab)
  var world = slashed_world(20)
  world.handle(:zoom(2.0))
  lone = lone_strands(world.maker.lace).map(((_, strand)) => strand.span)
  spans = lone.filter(span => span.thread == lone[0].thread)[8..16]
  places = spans.flat_map(
    span => List.filled_by(4, k => in_pitches(span.from).mix(in_pitches(span.to), F32(k) / 4))
  )

  // This is the first thread to cross from the left, so there's bare velvet above it.
  for place in places {
    expect color_at(tab, seen_at(world, place)).r > 150
    expect color_at(tab, seen_at(world, place + vec2(0.4, -0.4))).r < 30
  }

  middle = seen_at(world, places[14])
  click_at(tab, middle)
  wait(1s)
  draw(tab)
  expect tab.texts(css(".thread h2")) == ["Linen, bobbin {lone[0].thread + 1}"]
  for place in places {
    expect is_lit(tab, world, place) and not is_lit(tab, world, place + vec2(0, 2))
  }
}

test "the chalk goes when the friezes are turned off" {
  set_time_limit(8m)
  tab = open()
  tab.click("Friezes")
  draw(tab)
  expect across(tab, 440.0).all(color => color.b < 80)
}

test "the controls fit a phone" {
  set_time_limit(8m)
  tab = open()
  tab.resize(360, 700)
  tab.click("Snip")
  tools = tab.bounding_box(css(".toolbar .plate"))
  expect tools.x >= 0.0
    and tools.x + tools.width <= 360.0
    and not tools.overlaps(tab.bounding_box("Zoom in"))
}

test "a phone that shows all has paint wherever it's put" {
  set_time_limit(8m)
  tab = open(wants_less_motion: true)
  tab.resize(390, 800)
  tab.click("Show all")
  wait(500ms)
  drag(tab, (100.0, 580.0), (300.0, 580.0))
  draw(tab)
  expect colors(tab, (110.0, 580.0), (290.0, 580.0)).all(is_golden)
}

test "a tool is chosen by its button or its key, and the hint follows" {
  set_time_limit(8m)
  tab = open()
  expect tab.has_text(css(".hint"), "solid cloth")
  tab.click("Open")
  expect tab.has_text(css(".hint"), "eyelets")
  tab.press("2")
  expect tab.has_text(css(".hint"), "half stitch")
    and tab.attribute("Veil", "aria-pressed") == "true"
}

test "someone who has wandered from the edge is offered the way back" {
  set_time_limit(8m)
  tab = open()
  expect not tab.is_visible("Back to the bobbins")
  tab.click("Zoom in")
  drag(tab, (500.0, 50.0), (500.0, 450.0))
  wait(500ms)
  tab.click("Back to the bobbins")
  wait(500ms)
  expect not tab.is_visible("Back to the bobbins")
}

test "the keyboard can light a thread, and let it go" {
  set_time_limit(8m)
  tab = open()
  tab.press_in(css(curtain), "enter")
  wait(500ms)
  expect tab.has_text(css(".thread h2"), "Linen, bobbin")
  tab.press("escape")
  wait(500ms)
  expect tab.count(css(".thread")) == 0
}

test "the keyboard is shown where Enter will tap" {
  set_time_limit(8m)
  tab = open()
  click_at(tab, (400.0, 230.0))
  expect not tab.is_visible(css(".aim"))
  tab.press("tab")
  tab.press("shift+tab")
  expect tab.is_focused(css(curtain)) and tab.is_visible(css(".aim"))
  aim = tab.bounding_box(css(".aim"))
  expect (aim.x + aim.width / 2, aim.y + aim.height / 2) == (400.0, 280.0)
}

test "showing all brings both hems and the roller into the window" {
  set_time_limit(8m)
  tab = open()
  tab.click("Show all")
  draw(tab)
  expect whiteness(tab, 12.0, 230.0) < 30 and whiteness(tab, 788.0, 230.0) < 30
  expect whiteness(tab, 45.0, 230.0) > 60 and whiteness(tab, 755.0, 230.0) > 60
  expect across(tab, 81.0).all(color => color.r > color.b + 40)
}

test "a lit thread that has run out is seen to lead into the roller, and no farther" {
  set_time_limit(8m)
  tab = open()
  click_at(tab, (400.0, 230.0))
  tab.click("Hurry")
  wait(1s)
  name = tab.texts(css(".thread h2"))
  wait(64s)
  tab.click("Pause")
  [wound, 0, laid, cut_off] = lengths(tab) else panic("it should have run out")
  expect tab.texts(css(".thread h2")) == name and wound == laid + cut_off and cut_off < 10

  // This goes as far up as the lace allows, which leaves the roller between y = 64 and y = 92.
  for _ in 0..8 { drag(tab, (600.0, 180.0), (600.0, 450.0)) }
  draw(tab)
  expect across(tab, 54.0).all(color => color.r < 30)
  expect across(tab, 76.0).all(color => color.b > 150)
  expect across(tab, 104.0).any(is_golden) and whiteness(tab, 398.0, 350.0) > 60
}

test "the card says when its thread's start goes onto the roller, and that fits a phone" {
  set_time_limit(8m)
  line = "Its start is wound on the roller."
  tab = open_first_screen()
  click_at(tab, (500.0, 250.0))
  wait(500ms)
  name = tab.texts(css(".thread h2"))
  expect name.size == 1 and not tab.has_text(css(".thread"), "roller")
  tab.click("Hurry")
  wait(50s)
  expect not tab.has_text(css(".thread"), "roller")
  wait(20s)
  expect tab.texts(css(".thread h2")) == name and tab.is_visible(line)

  tab.resize(320, 600)
  (card, words) = (tab.bounding_box(css(".thread")), tab.bounding_box(css(".thread p")))
  expect card.x >= 0.0 and card.x + card.width <= 320.0 and words.height < 25.0
  expect not tab.overflows_horizontally(css(".thread"))
  expect not words.overlaps(tab.bounding_box("Snip this thread"))
  expect not card.overlaps(tab.bounding_box(css(".toolbar")))
}

test "a thread's start is ringed until its card tells of the roller, even once that hides it" {
  set_time_limit(32m)
  tab = open_and_slash()
  wait(20s)
  var world = slashed_world(20)
  silk = world.maker.bobbin_of(1060) else panic("it was hung in the hole")
  on_silk = seen_at(world, in_pitches(spans_of(silk.thread, world)[8].to))
  click_at(tab, on_silk)
  tab.click("Hurry")
  world.settings.pace = :hurried
  while world.roller_y() + 2.5 < F64(in_pitches(silk.hung_at).y) {
    world.step(0.25)
    wait(250ms)
  }

  tab.click("Pause")
  for _ in 0..8 { drag(tab, (600.0, 200.0), (600.0, 600.0)) }
  pan(edit world, 0.0, 8 * 400.0)
  draw(tab)
  on_ring = in_pitches(silk.hung_at) - vec2(0, F32(7 / world.camera.view.scale))
  expect tab.texts(css(".thread h2")) == ["Red silk, bobbin 1061"]
  before = color_at(tab, seen_at(world, on_ring))
  expect before.r > before.b + 60 and not tab.has_text(css(".thread"), "roller")

  tab.click("Hurry")
  wait(250ms)
  tab.click("Pause")
  world.step(0.25)
  draw(tab)
  after = color_at(tab, seen_at(world, on_ring))
  expect after.r < after.b + 40 and tab.has_text(css(".thread"), "roller")
}

test "the lace is still there after the GPU has been lost, and blind touches are ignored" {
  set_time_limit(8m)
  tab = open()
  tab.lose_gpu()
  wait(1s)
  click_at(tab, (400.0, 230.0))
  wait(7s)
  expect tab.count(css(".thread")) == 0
  draw(tab)
  expect whiteness(tab, 400.0, 250.0) > 40
}

test "a gesture that began with no GPU does nothing once the GPU is back" {
  set_time_limit(8m)
  on_lace = (310.0, 230.0)
  in_fringe = (490.0, 330.0)
  from = each(on_lace, in_fringe)
  to = each(on_lace, in_fringe)
  tab = open(wants_less_motion: true)
  tab.click("Snip")
  click_at(tab, (400.0, 425.0))
  wait(500ms)
  tab.lose_gpu()
  wait(1s)
  tab.point_at(css(curtain), from.0, from.1)
  tab.pointer_down()
  wait(7s)
  tab.point_at(css(curtain), to.0, to.1)
  tab.pointer_up()
  wait(500ms)
  expect figures(tab)[0] == "1,000 at work" and tab.count(css(".thread")) == 0

  click_at(tab, in_fringe)
  wait(500ms)
  expect figures(tab)[0] == "999 at work"
}

test "a browser with no GPU is told so" {
  expect open_tab("/").is_visible("This page needs WebGPU.")
}
