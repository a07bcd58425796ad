// Follows the first visit in README.md, step by step.
import test_tabs { TestColor, wait }
import ./testing/albums { keep_framed, open_piece_at, save_picture }
import ./testing/png { colors_in, read_png }
import ./testing/tabs { drag, open }

with test_tabs

// How much red there is in the middle half of the 16 rows of pixels round this one.
fn brightness(rows: [List<TestColor>], y: Int) -> Int {
  colors = rows[y - 8..y + 8].flat_map(row => row[row.size / 4..3 * row.size / 4].list())
  colors.sum(color => color.r) / colors.size
}

test "the README's first visit goes from a painted line to a picture of it in solid white" {
  set_time_limit(12m)
  tab = open(width: 1280, height: 800)
  drag(tab, (700.0, 580.0), (900.0, 580.0))

  // The lace moves up by 316 pixels in this time.
  wait(30s)
  tab.press("p")
  tab.click("Keep")
  drag(tab, (670.0, 224.0), (930.0, 304.0))
  wait(250ms)
  keep_framed(tab)
  open_piece_at(tab, 1)
  rows = colors_in(read_png(save_picture(tab)))

  // The line is along the picture's middle, with plain net above it.
  expect brightness(rows, rows.size / 2) > 170 and brightness(rows, rows.size / 2 - 56) < 120
}
