// The rules measure in whole numbers, so that no thread is ever lost to rounding.

// The distance from one row or column of pins to the next.
pub const pitch = 100
pub const millimeter = 50

// A place on the pillow. y runs down from the first row of pins.
pub data Spot { x: Int, y: Int }

// Whether this much thread would stretch from one spot to the other.
pub spec fn reaches(length: Int, from: Spot, to: Spot) -> Bool {
  (dx, dy) = (to.x - from.x, to.y - from.y)
  length >= 0 and length * length >= dx * dx + dy * dy
}

// It's rounded up.
pub fn distance(from: Spot, to: Spot) -> Int {
  claim reaches(result, from, to) and not reaches(result - 1, from, to)
  claim result <= (to.x - from.x).abs() + (to.y - from.y).abs()

  (dx, dy) = (to.x - from.x, to.y - from.y)
  square = dx * dx + dy * dy
  root = square.isqrt()
  if root * root == square { root } else { root + 1 }
}

// The whole millimeters that are gone from a bobbin once this much has been used. What's left is
// rounded up, so it shows the same on any bobbin, and is 0 only when there's none.
pub fn millimeters_used(length: Int, wound: Int) -> Int {
  wound.ceil_div(millimeter) - (wound - length).ceil_div(millimeter)
}

// Whether a figure is less than a millimeter from the length that it stands for. So a length of
// nothing always shows as 0.
pub spec fn is_rounded(millimeters: Int, length: Int) -> Bool {
  (millimeters * millimeter - length).abs() < millimeter
}
