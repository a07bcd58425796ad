import test_tabs { BrowserTab, TestColor, css, open_blank_tab, open_tab, wait }

with test_tabs

// In a window of this size a pitch is 3 pixels. The middle of the lace is at x = 400, and the
// working edge's lowest points are at y = 303.
fn open() -> BrowserTab {
  tab = open_blank_tab()
  tab.add_gpu()
  tab.resize(800, 560)
  tab.set_frame_rate(4)
  tab.visit("/")
  tab.set_gpu_drawing(false)
  wait(500ms)
  tab
}

// The GPU is in software, so it only draws the frames that are looked at.
fn draw(tab: BrowserTab) {
  tab.set_gpu_drawing(true)
  wait(500ms)
  tab.set_gpu_drawing(false)
}

// The colors at evenly spaced points along a line.
fn colors(tab: BrowserTab, from: (F64, F64), to: (F64, F64), count: Int = 16) -> List<TestColor> {
  List.filled_by(count, k => {
    part = F64(k) / F64(count)
    tab.color_at(css("canvas"), from.0 + (to.0 - from.0) * part, from.1 + (to.1 - from.1) * part)
  })
}

fn across(tab: BrowserTab, y: F64) -> List<TestColor> {
  colors(tab, (360.0, y), (440.0, y), count: 40)
}

// Linen has plenty of red and the velvet has little, so this says how much thread is near a point.
fn whiteness(tab: BrowserTab, x: F64, y: F64) -> Int {
  colors(tab, (x - 8.0, y - 3.0), (x + 8.0, y + 3.0)).sum(color => color.r) / 16
}

test "there's lace above the working edge, and velvet below it" {
  set_time_limit(120s)
  tab = open()
  draw(tab)
  expect whiteness(tab, 400.0, 250.0) > 40
  expect whiteness(tab, 400.0, 500.0) < 30
  expect tab.browser_messages().is_empty()
}

test "a rose has dense petals, lighter ones round them, and an eyelet in its heart" {
  set_time_limit(120s)
  tab = open()
  draw(tab)
  (inner, outer, net) =
    (whiteness(tab, 400.0, 150.0), whiteness(tab, 455.0, 172.0), whiteness(tab, 490.0, 222.0))
  expect inner > outer + 40 and outer > net + 20
  expect colors(tab, (396.0, 96.0), (404.0, 96.0), count: 8).all(color => color.r < 30)
}

fn is_golden(color: TestColor) -> Bool { color.r > color.g > color.b and color.r > color.b + 60 }

test "close up, there are pins in the newest rows, then threads, and then wooden bobbins" {
  set_time_limit(120s)
  tab = open()
  for _ in 0..2 { tab.click("Zoom in") }
  draw(tab)
  expect not across(tab, 200.0).any(is_golden)
  expect colors(tab, (398.0, 300.0), (398.0, 348.0), count: 24).any(is_golden)
  expect across(tab, 400.0).any(color => color.r > 90) and not across(tab, 400.0).any(is_golden)
  expect across(tab, 555.0).any(is_golden)
}

test "showing all brings both hems into the window" {
  set_time_limit(120s)
  tab = open()
  tab.click("Show all")
  draw(tab)
  expect whiteness(tab, 12.0, 230.0) < 30 and whiteness(tab, 788.0, 230.0) < 30
  expect whiteness(tab, 45.0, 230.0) > 60 and whiteness(tab, 755.0, 230.0) > 60
}

test "the lace is still there after the GPU has been lost" {
  set_time_limit(120s)
  tab = open()
  tab.lose_gpu()
  wait(8s)
  draw(tab)
  expect whiteness(tab, 400.0, 250.0) > 40
}

test "a browser with no GPU is told so" {
  expect open_tab("/").is_visible("This page needs WebGPU.")
}
