// Opens the page in a tab, works its pictures with the mouse, and reads what it shows.
import test_tabs { BrowserTab, TestColor, css, open_blank_tab, wait }

pub const curtain = "canvas"
pub const piece_canvas = ".viewer canvas"

// In the usual window here, a pitch is 3 pixels. The middle of the lace is at x = 400, and the
// working edge's lowest points are at y = 303.
pub fn open(
  wants_less_motion: Bool = false,
  width: Int = 800,
  height: Int = 560,
  has_touch_screen: Bool = false,
) -> BrowserTab {
  tab = open_blank_tab()
  tab.add_gpu()
  if has_touch_screen { tab.add_touch_screen() }
  tab.resize(width, height)
  tab.set_reduced_motion(wants_less_motion)
  tab.set_frame_rate(4)
  tab.visit("/")
  let_load(tab)
  tab
}

pub fn reload(tab: BrowserTab) {
  tab.reload()
  let_load(tab)
}

fn let_load(tab: BrowserTab) {
  tab.set_gpu_drawing(false)
  wait(500ms)
}

// The first screen, paused before the work has moved.
pub fn open_first_screen() -> BrowserTab { open(wants_less_motion: true, width: 1280, height: 800) }

// Slashes through 122 threads before the work has moved, and then lets it go on.
pub fn open_and_slash() -> BrowserTab {
  tab = open_first_screen()
  tab.click("Snip")
  drag(tab, (510.0, 445.0), (770.0, 445.0))
  tab.click("Pause")
  tab
}

// ## The mouse

// These fail if something covers `on` where the press comes down.
pub fn click_at(tab: BrowserTab, point: (F64, F64), on: Str = curtain) {
  tab.point_at(css(on), point.0, point.1)
  tab.pointer_down()
  tab.pointer_up()
}

pub fn drag(tab: BrowserTab, from: (F64, F64), to: (F64, F64), on: Str = curtain) {
  tab.point_at(css(on), from.0, from.1)
  tab.pointer_down()
  tab.point_at(css(on), to.0, to.1)
  tab.pointer_up()
}

// ## Words

pub fn figures(tab: BrowserTab) -> List<Text> { tab.texts(css(".tally li")) }

// The tally's count of bobbins, once a frame has taken in the latest input.
pub fn at_work(tab: BrowserTab) -> Text {
  wait(250ms)
  figures(tab)[0]
}

pub fn frame_size(tab: BrowserTab) -> Text? { tab.texts(css(".framing strong")).first() }

// ## Colors

// The GPU is in software, so it only draws the frames that are looked at.
pub fn draw(tab: BrowserTab) {
  tab.set_gpu_drawing(true)
  wait(500ms)
  tab.set_gpu_drawing(false)
}

pub fn color_at(tab: BrowserTab, point: (F64, F64), on: Str = curtain) -> TestColor {
  tab.color_at(css(on), point.0, point.1)
}

// The colors at evenly spaced points along a line.
pub fn colors(
  tab: BrowserTab,
  from: (F64, F64),
  to: (F64, F64),
  count: Int = 16,
) -> List<TestColor> {
  List.filled_by(count, k => {
    part = F64(k) / F64(count)
    color_at(tab, (from.0 + (to.0 - from.0) * part, from.1 + (to.1 - from.1) * part))
  })
}

// Linen has plenty of red and the velvet has little, so this says how much thread is near a point.
pub fn whiteness(tab: BrowserTab, x: F64, y: F64) -> Int {
  colors(tab, (x - 8.0, y - 3.0), (x + 8.0, y + 3.0)).sum(color => color.r) / 16
}

pub fn is_golden(color: TestColor) -> Bool {
  color.r > color.g > color.b and color.r > color.b + 60
}

pub fn is_red(color: TestColor) -> Bool {
  color.r > 2 * color.g and color.r > 2 * color.b and color.r > 90
}
