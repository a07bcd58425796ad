// A stitch as it lies on the pillow.
import ./measure { Spot, distance, reaches }
import ./stitch { Place, Stitch }

// `gape` holds each pair that far to its own side of the pin, as round the rim of an eyelet.
pub data Knot { at: Spot, stitch: Stitch, gape: u16 = 0 }

// Threads come in by the upper sides of a diamond round the pin, and leave by the lower sides.
// These are the places on those sides, in quarters of the stitch's spread.
const across = [-3, -1, 1, 3]
const down = [1, 3, 3, 1]

pub fn Knot.entry(self, place: Place) -> Spot { @beside_pin(place, -down[place]) }
pub fn Knot.exit(self, place: Place) -> Spot { @beside_pin(place, down[place]) }

fn Knot.beside_pin(self, place: Place, quarters_down: Int) -> Spot {
  outward = if place < 2 { -Int(@gape) } else { Int(@gape) }
  Spot {
    x: @at.x + outward + across[place] * @stitch.spread / 4,
    y: @at.y + quarters_down * @stitch.spread / 4,
  }
}

const thread_per_twist = 6
const thread_round_pin = 8

// How much thread it takes to come from `tip`, go through this stitch, and leave by `end`.
pub fn Knot.thread_needed(self, tip: Spot, end: Place) -> Int {
  claim result >= thread_round_pin and reaches(result, tip, @exit(end))

  in_stitch = @stitch.spread / 2 + Int(@stitch.twists) * thread_per_twist + thread_round_pin
  max(distance(tip, @at) + in_stitch, distance(tip, @exit(end)))
}

// Whether some way through this stitch would take all of this much thread.
pub fn Knot.could_use_up(self, tip: Spot, thread: Int) -> Bool {
  claim result == any end in 0..4 { @thread_needed(tip, end) >= thread }

  // Nearly every bobbin has ample, and that takes no square roots to see.
  in_stitch =
    Int(@gape) + @stitch.spread + Int(@stitch.twists) * thread_per_twist + thread_round_pin
  if thread > (@at.x - tip.x).abs() + (@at.y - tip.y).abs() + in_stitch { return false }
  for end in 0..4 {
    if @thread_needed(tip, end) >= thread { return true }
  }

  false
}
