import random
import ./rules/measure { pitch }
import ./testing/makers { turns_in }
import ./testing/visitor { place_at, run, seen_at, snip_thread, start_drag }
import ./testing/worlds {
  bare_world, first_screen, hurried, piece_of, slashed_world, world_with_snipped_hem,
}
import ./world { World }

fn counts(piece: Piece) -> (Int, Int, Int) {
  label = piece.label()
  (label.pins, label.threads, label.millimeters)
}

test "a piece of the first screen has the pins of its two halves, which share some threads" {
  world = first_screen()
  expect counts(piece_of(world, (400, 600), (60, 200))) == (3500, 241, 41_729)
  expect counts(piece_of(world, (400, 500), (60, 200))) is (1754, 155, _)
  expect counts(piece_of(world, (500, 600), (60, 200))) is (1746, 151, _)
}

test "a thread that runs in and out has one account, which splits what it laid" {
  account = piece_of(first_screen(), (400, 600), (60, 200)).accounts[599]
  expect account is Account {
    number: 600,
    yarn: :linen,
    wound: 1255,
    left: 874,
    here: 207,
    elsewhere: 174,
    cut_off: 0,
  }
}

test "a piece with a hole leaves out the pins that were passed over, and has its red silk" {
  piece = piece_of(slashed_world(20), (400, 600), (230, 320))
  expect counts(piece) == (1953, 356, 19_452)
  expect piece.accounts.count((_, account) => account.yarn == :madder) == 122
}

test "the largest piece reaches from hem to hem, just below the roller" {
  set_time_limit(2m)
  expect counts(piece_of(hurried(first_screen(), 70), (0, 1000), (256, 656)))
    == (50_044, 1211, 607_901)
}

test "a piece of a bare hole has nothing in it" {
  expect counts(piece_of(bare_world(20), (400, 420), (260, 280))) == (0, 0, 0)
}

fn audit_piece(world: World, left: Int, right: Int, top: Int, bottom: Int) {
  piece = piece_of(world, (left, right), (top, bottom))
  framed = turns_in(world.maker.lace).filter(turn => {
    (across, down) = (F64(turn.knot.at.x) / 50, F64(turn.knot.at.y) / 50)
    (left == 0 or F64(left) <= across)
      and (right == 1000 or across < F64(right))
      and F64(top) <= down < F64(bottom)
  })

  expect piece.turns == framed.filter(turn => turn.strands != [none; 4])

  spans = framed.flat_map(turn => turn.strands.filter_map(laid => laid?.span))
  expect Set.of(piece.accounts.keys()) == Set.of(spans.map(span => span.thread))
  for thread, account in piece.accounts {
    card = Account.in_curtain(world.maker.bobbin_of(thread) else panic("it's kept"))
    expect account.here == spans.filter(span => span.thread == thread).sum(span => span.length) / 50
    expect account.elsewhere >= 0 and account.here + account.elsewhere == card.laid()
    expect (account.number, account.yarn, account.wound, account.left, account.cut_off)
      == (card.number, card.yarn, card.wound, card.left, card.cut_off)
  }
}

test "any piece has just the strands laid in its frame, and accounts that agree with the curtain's" {
  set_time_limit(4m)
  world = slashed_world(20)
  var rng = random.new(1)

  // These are in and around the slash's hole.
  for _ in 0..100 {
    (left, top) = (400 + 2 * rng.below(100), 200 + 2 * rng.below(40))
    audit_piece(world, left, left + 20 + 2 * rng.below(30), top, top + 20 + 2 * rng.below(16))
  }
}

// The threads whose last strand rises from a pin to above that pin's row, with that row.
fn rising_threads(world: World) -> List<(ThreadId, Int)> {
  world.maker.pillow.slots.filter_map(slot => {
    :held(bobbin) = slot else return none
    if bobbin.tip.y >= bobbin.last_tip.y { return none }
    turns = turns_in(world.maker.lace)
    turn = try turns.last_where(turn => turn.strands.any(laid => laid?.span.to == bobbin.last_tip))
    row = turn.knot.at.y / pitch
    if bobbin.tip.y < row * pitch - 5 { (bobbin.thread, row) } else { none }
  })
}

// Round an eyelet, pins are crowded enough for a strand to run upward.
test "a thread has its account in a piece, even if the roller has passed its cut end" {
  set_time_limit(4m)
  var world = first_screen()
  world.settings.tool = :paint(:open)
  for y in 560..700 by 20 { start_drag(edit world, (400.0, F64(y)), (880.0, F64(y))) }
  while rising_threads(world).is_empty() { world.step(0.25) }
  (thread, row) = rising_threads(world)[0]
  snip_thread(edit world, thread)
  tip = world.maker.bobbin_of(thread)?.tip else panic("it has only just been cut")

  while world.maker.lace.top < tip.y - pitch { world.step(0.25) }
  while world.maker.lace.top <= tip.y { world.step(0.003) }
  expect world.maker.lace.top <= row * pitch
  expect piece_of(world, (0, 1000), (2 * row, 2 * row + 20)).accounts[thread].cut_off > 0
}

// ## The hems

test "a piece from 0 mm has the pins of a hem that leans out round a snip" {
  world = world_with_snipped_hem()
  whole = piece_of(world, (0, 1000), (220, 320))
  expect whole.label().pins == 12_487 and whole.frame.size_text() == "1,000 by 100 mm"
  halves = [(0, 500), (500, 1000)].map(across => piece_of(world, across, (220, 320)))
  expect halves.sum(half => half.label().pins) == 12_487
  for right in [20, 500, 1000] { audit_piece(world, 0, right, 220, 320) }
}

test "a piece from 0 mm has the pins that eyelets push past the hem, and one from 2 mm doesn't" {
  set_time_limit(2m)
  var world = first_screen()
  world.settings.tool = :paint(:open)
  (from, to) = (seen_at(world, place_at((0, 280))), seen_at(world, place_at((0, 400))))
  start_drag(edit world, from, (from.0, to.1))
  run(edit world, 45)
  expect piece_of(world, (2, 1000), (240, 440)).label().pins == 25_080
  expect piece_of(world, (0, 1000), (240, 440)).label().pins == 25_130
}

test "no frame holds the 30 pins that stand above 0 mm" {
  world = first_screen()
  top = piece_of(world, (0, 1000), (0, 20))
  expect turns_in(world.maker.lace).count(turn => turn.knot.at.y < 0) == 30
  expect top.label().pins == 2405 and top.turns.all(turn => turn.knot.at.y >= 0)
}
