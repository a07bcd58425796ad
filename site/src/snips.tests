import ./account { Account }
import ./curve { in_pitches }
import ./pattern/friezes
import ./rules/bobbin { Yarn }
import ./rules/pillow { slot_count }
import ./testing/audit { audit, audit_light }
import ./testing/makers { held_bobbins, turns_in }
import ./testing/visitor { drag_and_lift, drag_frame, drag_on, run, start_drag, tap, touch }
import ./testing/worlds {
  bobbins_and_pins, card, first_screen, piece_of, spans_of, threads_at_work, with_scissors,
}
import ./world { Pace, World }

// These go across the hanging threads.
fn slash(edit world: World, from: F64, to: F64) {
  drag_and_lift(edit world, (from, 445.0), (to, 445.0))
}

fn slash_on(edit world: World, from: F64, to: F64) {
  drag_on(edit world, (from, 445.0), (to, 445.0))
}

// Returns how many are then at work.
fn undo(edit world: World) -> Int {
  world.handle(:undo_snip)
  expect Set.of(world.fringe.hanging.keys()) == threads_at_work(world)
  world.maker.bobbins_at_work()
}

fn count_of(yarn: Yarn, world: World) -> Int {
  held_bobbins(world.maker).count(bobbin => bobbin.yarn == yarn)
}

test "a slash that's undone leaves no hole, darn or silk" {
  var world = with_scissors(), untouched = first_screen()
  expect not world.can_undo() and undo(edit world) == 1000
  slash(edit world, 510.0, 770.0)
  expect world.maker.bobbins_at_work() == 878 and world.can_undo()
  expect undo(edit world) == 1000 and not world.can_undo()
  expect world.fringe.falling.is_empty()
  expect world.fringe.hanging.all((_, hanging) => hanging.opacity == 1)

  run(edit world, 20)
  run(edit untouched, 20)
  expect bobbins_and_pins(world) == (1000, 43_585) and count_of(:linen, world) == 1000
  knots = [world, untouched].map(visit => turns_in(visit.maker.lace).map(turn => turn.knot))
  expect knots[0] == knots[1]
  expect held_bobbins(world.maker).map(bobbin => bobbin.left)
    == held_bobbins(untouched.maker).map(bobbin => bobbin.left)
  expect piece_of(world, (400, 600), (230, 320)).label().pins == 2254
  audit(world.maker)
}

test "each undo takes back one snip, the latest first" {
  var world = with_scissors()
  tap(edit world, (150.0, 445.0))
  slash(edit world, 510.0, 770.0)
  expect world.maker.bobbins_at_work() == 877 and undo(edit world) == 999

  var twice = copy world
  run(edit world, 20)
  expect bobbins_and_pins(world) == (1000, 43_532) and count_of(:madder, world) == 1
  expect undo(edit twice) == 1000
  run(edit twice, 20)
  expect bobbins_and_pins(twice) == (1000, 43_585) and count_of(:linen, twice) == 1000
}

test "a slash is one snip from press to lift" {
  var world = with_scissors()
  slash(edit world, 510.0, 640.0)
  slash(edit world, 640.0, 770.0)
  expect undo(edit world) == 939

  world = with_scissors()
  start_drag(edit world, (510.0, 445.0), (640.0, 445.0))
  world.step(each(0.0, 0.25))
  slash_on(edit world, 640.0, 770.0)
  world.handle(:lift)
  expect undo(edit world) == 1000
}

test "a gesture that cut nothing isn't a snip, and a thread that's back can be cut again" {
  var world = with_scissors()
  tap(edit world, (510.0, 445.0))
  tap(edit world, (640.0, 650.0))
  drag_and_lift(edit world, (500.0, 700.0), (700.0, 700.0))
  expect undo(edit world) == 1000 and not world.can_undo()
  tap(edit world, (510.0, 445.0))
  expect world.maker.bobbins_at_work() == 999 and undo(edit world) == 1000
}

test "the card's snip is undone with any tool, and the light goes with the thread" {
  var world = first_screen()
  touch(edit world, in_pitches(spans_of(599, world)[110].to))
  before = card(world)
  expect before.number == 600

  // The second cuts nothing.
  for _ in 0..2 { world.handle(:snip_lit_thread) }
  world.settings.tool = :paint(:dense)
  drag_and_lift(edit world, (500.0, 650.0), (700.0, 650.0))
  (settings, paint) = (world.settings, copy world.sketch.cells)
  expect undo(edit world) == 1000 and not world.can_undo()
  expect world.settings == settings and world.sketch.cells == paint and not paint.is_empty()

  after = card(world)
  expect (after.number, after.wound, after.left, after.cut_off)
    == (1001, before.left, before.left, 0)
  for _ in 0..2 {
    audit_light(world)
    run(edit world, 1)
  }

  world.handle(:snip_lit_thread)
  expect world.maker.bobbins_at_work() == 999
  drag_frame(edit world, (400, 60), (600, 200))
  expect undo(edit world) == 1000 and world.framing.frame is not none
}

test "nothing is undone in the album, and a snip that's left goes on as ever" {
  var world = with_scissors()
  slash(edit world, 510.0, 770.0)
  world.settings.is_in_album = true
  expect undo(edit world) == 878
  run(edit world, 10)
  world.settings.is_in_album = false
  expect world.can_undo()
  run(edit world, 20)
  expect bobbins_and_pins(world) == (1000, 42_963) and count_of(:madder, world) == 122
  expect not world.can_undo()
}

// ## While the work goes on

test "an undo after six seconds brings the threads back as they were, and leaves the finished lace" {
  var world = with_scissors()
  slash(edit world, 510.0, 770.0)
  run(edit world, 20)

  // This goes through red silk and linen, and would bring blue.
  world.settings.silk = :woad
  before = held_bobbins(world.maker)
  (from, to) = each((640.0, 1000.0), (0.0, 1280.0))
  slash(edit world, from, to)
  cut = before.filter(bobbin => not threads_at_work(world).has(bobbin.thread))
  expect Set.of(cut.map(bobbin => bobbin.yarn)) == Set.of([Yarn.madder, :linen])
  run(edit world, 6)

  (lace, first_new) = (copy world.maker.lace, world.maker.pillow.next_thread)
  expect undo(edit world) == 1000 and world.maker.lace.panels == lace.panels
  back = held_bobbins(world.maker).filter(bobbin => bobbin.thread >= first_new)
  expect back.map(bobbin => (bobbin.left, Int(bobbin.yarn))).sorted()
    == cut.map(bobbin => (bobbin.left, Int(bobbin.yarn))).sorted()

  // With no friezes, it's all plain net between the hems, unless there's a darn.
  world.settings.has_friezes = false
  run(edit world, 20)
  later = world.maker.lace.panels.flat_map(panel => panel.turns_after(lace.turn_count).list())
  expect later.all(turn => turn.knot.stitch == :tulle or not (8 < in_pitches(turn.knot.at).x < 490))
  expect later.all(turn => turn.strands.all(laid => laid is not none))
  expect count_of(:woad, world) == 0

  // Each starts beside its next pin, so none is drawn across what was finished.
  spans = later.flat_map(turn => turn.strands.filter_map(laid => laid?.span))
  expect spans.all(span => span.to.y - span.from.y < 400)
  audit(world.maker)

  // A piece's cards agree with the curtain's, though these weren't wound in whole millimeters.
  piece = piece_of(world, (0, 1000), (340, 400))
  for bobbin in back {
    in_piece = piece.accounts[bobbin.thread]
    in_curtain = Account.in_curtain(world.maker.bobbin_of(bobbin.thread) else panic("it's kept"))
    expect (in_piece.wound, in_piece.left, in_piece.here + in_piece.elsewhere)
      == (in_curtain.wound, in_curtain.left, in_curtain.laid())
  }
}

test "a snip can be undone for 15 rows, which is 6 seconds, or 1.5 in a hurry" {
  var world = with_scissors()
  tap(edit world, (150.0, 445.0))
  run(edit world, 2)
  tap(edit world, (510.0, 445.0))
  world.settings.pace = :paused
  run(edit world, 30)
  (pace, frames) = each((Pace.steady, 24), (Pace.hurried, 6))
  world.settings.pace = pace
  for _ in 0..frames { world.step(0.25) }

  // The earlier one's time is up.
  var in_time = copy world
  expect undo(edit in_time) == 999 and not in_time.can_undo()
  world.step(0.01)
  expect not world.can_undo() and undo(edit world) == 998
}

test "a slow slash can be undone for six seconds from its lift" {
  var world = with_scissors()
  start_drag(edit world, (510.0, 445.0), (640.0, 445.0))
  run(edit world, 3)
  slash_on(edit world, 640.0, 770.0)
  run(edit world, 1)
  world.handle(:lift)
  run(edit world, 6)
  expect undo(edit world) == 1000 and count_of(:linen, world) == 1000
}

test "silk that has come during a long slash stays, and the rest of the threads come back" {
  var world = with_scissors()
  start_drag(edit world, (510.0, 445.0), (770.0, 445.0))
  run(edit world, 20)
  expect not world.can_undo() and count_of(:madder, world) == 122

  start_drag(edit world, (100.0, 445.0), (200.0, 445.0))
  silks = 122 + 1000 - world.maker.bobbins_at_work()
  run(edit world, 10)
  slash_on(edit world, 200.0, 400.0)
  world.handle(:lift)
  run(edit world, 6)
  expect count_of(:madder, world) == silks and world.maker.bobbins_at_work() < 950
  expect undo(edit world) == 1000
  run(edit world, 20)
  expect count_of(:madder, world) == silks
  audit(world.maker)
}

test "an undo in the middle of a slash takes back what it has cut so far" {
  var world = with_scissors()
  tap(edit world, (150.0, 445.0))
  start_drag(edit world, (510.0, 445.0), (640.0, 445.0))
  expect undo(edit world) == 999
  slash_on(edit world, 640.0, 770.0)
  world.handle(:lift)
  expect world.maker.bobbins_at_work() < 950 and undo(edit world) == 999
}

// Stitches are quickest where the work has fallen behind, and a hem's pins are two rows apart.
test "silk never comes before a snip's time is up, even where the work is catching up" {
  set_time_limit(2m)
  var maker = Lacemaker(), cut_at = Map<ThreadId, F64>()
  for frame in 0..400 {
    for index in 0..slot_count {
      if maker.pillow.slots[index] is :held(bobbin) and (index < 300 or index % 97 == frame % 97) {
        cut_at[bobbin.thread] = maker.beat
        maker.snip(index, :fern)
      }
    }

    maker.advance(0.25, friezes.mark_at)
    missing = maker.pillow.missing_threads()
    expect cut_at.all((thread, beat) => missing.has(thread) or maker.beat > beat + beats_to_undo)
  }
}

// ## A plain model

// These are close together, so that the gaps of different snips mingle.
type Across = Int where 560 <= it <= 720
type Seconds = Int where 0 <= it <= 4
type Deed = tap(Across) | slash(Across, Across) | undo | wait(Seconds) | choose(Yarn)

data Remembered { bobbins: List<(Int, Int)>, second: Int }

// The color and length on each bobbin that's at work in one world, and not in the other.
fn only_in(world: World, other: World) -> List<(Int, Int)> {
  others = threads_at_work(other)
  held_bobbins(world.maker)
    .filter(bobbin => not others.has(bobbin.thread))
    .map(bobbin => (Int(bobbin.yarn), bobbin.left))
    .sorted()
}

test "an undo brings back just what the latest snip of the last six seconds cut" (
  deeds: [Deed; 16],
) {
  set_time_limit(4m)
  var world = with_scissors(), snips = List<Remembered>(), second = 0
  for deed in deeds {
    before = copy world
    match deed {
      :tap(x) => tap(edit world, (F64(x), 445.0))
      :slash(from, to) => slash(edit world, F64(from), F64(to))
      :choose(yarn) => world.settings.silk = yarn
      :wait(seconds) => {
        run(edit world, seconds)
        second += seconds
        snips.retain(snip => second - snip.second <= 6)
      }
      :undo => {
        _ = undo(edit world)
        expect only_in(world, before) == (snips.pop()?.bobbins else [])
        expect only_in(before, world).is_empty()
      }
    }

    cut = only_in(before, world)
    if deed is not :wait(_) and not cut.is_empty() {
      snips.push(Remembered { bobbins: cut, second })
    }

    expect world.can_undo() == not snips.is_empty()
  }

  audit(world.maker)
}
