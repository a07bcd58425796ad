import ./stitch { Stitch }

const first_pin = Pin { row: 0, column: 0 }
const first_knot = Knot { at: Spot { x: 30, y: 40 }, stitch: :cloth }

fn four_bobbins(wound: Length) -> Pillow {
  var pillow = Pillow()
  for index in 0..4 { pillow.hang(index, wound, Spot { x: 0, y: 0 }) }
  pillow
}

fn threads(pillow: Pillow) -> List<Int> {
  pillow.slots[..4].map(slot => if slot is :held(bobbin) { Int(bobbin.thread) } else { -1 })
}

test "cloth stitch takes two pairs through each other, and each bobbin pays for its strand" {
  var pillow = four_bobbins(1000)
  _ = pillow.work(first_pin, first_knot)
  expect threads(pillow) == [2, 3, 0, 1]

  // It's 50 to the pin, and the stitch takes half its spread, and 8 more.
  used = 50 + Stitch.cloth.spread / 2 + 8
  expect pillow.slots[0] is :held(bobbin)
    and (bobbin.laid, bobbin.tip) == (Int(used), first_knot.exit(0))
}

test "a thread that goes straight through cloth pays for the whole diagonal" {
  above = Knot { at: Spot { x: -70, y: -60 }, stitch: :cloth }
  var pillow = Pillow()
  for index in 0..4 { pillow.hang(index, 1000, above.exit(2)) }
  span = pillow.work(first_pin, first_knot)[0]?.span else panic("it has a thread")
  expect (span.to.x - span.from.x, span.to.y - span.from.y) == (100, 100)
  expect span.length == 142
}

test "a pin is refused before its pairs arrive, and after they've left" {
  var pillow = four_bobbins(1000)
  _ = pillow.work(first_pin, first_knot)
  expect pillow.work(Pin { row: 1, column: 1 }, first_knot) fails Refusal.pairs_not_arrived
  expect pillow.work(first_pin, first_knot) fails Refusal.pairs_not_arrived
}

test "a bobbin can't lay thread that it doesn't have" {
  var pillow = four_bobbins(60)
  expect pillow.work(first_pin, first_knot) fails Refusal.bobbin_too_short
}

test "a cut leaves a gap, which a fresh thread fills" {
  var pillow = four_bobbins(1000)
  expect pillow.cut(2, :woad)?.cut_off == 1000
  expect pillow.cut(2, :fern) is none
  expect threads(pillow) == [0, 1, -1, 3]
  for index in 0..4 { pillow.hang(index, 500, first_knot.at) }
  expect threads(pillow) == [0, 1, 4, 3]
  expect pillow.slots[2] is :held(fresh) and fresh.yarn == :woad
}

test "an offcut is hung back wherever its gap has gone, and other gaps stay open" {
  var pillow = four_bobbins(1000)
  for index in [1, 2] { _ = pillow.cut(index, :woad) }

  // The two that are left close ranks, which sends the gaps to the outside.
  _ = pillow.work(first_pin, first_knot)
  expect threads(pillow) == [-1, 0, 3, -1]
  expect pillow.hang_back(Set.of([0, 2])).map((was, now) => (was, now)) == [(2, 4)]
  expect threads(pillow) == [-1, 0, 3, 4]
  expect pillow.slots[3] is :held(back)
    and (back.yarn, back.left, back.hung_at) == (:linen, 1000, first_knot.exit(3))
  expect pillow.hang_back(Set.of([2])).is_empty()
}
