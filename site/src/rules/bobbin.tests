const start = Spot { x: 10, y: 0 }

test "each span begins where the last one ended" {
  var bobbin = Bobbin(7, :linen, 1000, start)
  first = bobbin.lay(Spot { x: 110, y: 100 }, 150)
  second = bobbin.lay(Spot { x: 10, y: 200 }, 160)
  expect first.from == start and second.from == first.to
  expect (bobbin.left, bobbin.laid, bobbin.cut_off) == (690, 310, 0)
}

test "a cut takes what's left, and a second one takes nothing" {
  var bobbin = Bobbin(7, :madder, 1000, start)
  _ = bobbin.lay(Spot { x: 110, y: 100 }, 150)
  for _ in 0..2 {
    bobbin.cut()
    expect (bobbin.left, bobbin.laid, bobbin.cut_off) == (0, 150, 850)
  }
}

test "a bobbin keeps some thread to hang by" {
  bobbin = Bobbin(7, :linen, 100, start)
  expect bobbin.can_lay(99) and not bobbin.can_lay(100)
}
