// The worlds that tests start from, and what can be read off one.
import time { Date }
import ../account { Account, starts_on_roller }
import ../frame { Frame }
import ../inspection { Inspection }
import ../piece { Piece }
import ../readouts { Tally }
import ../rules/bobbin { Span, ThreadId }
import ../world { World }
import ./makers { held_bobbins }
import ./visitor { drag_and_lift, run, snip_thread }

pub fn first_screen() -> World { World(1280.0, 800.0) }

// A pitch is 4 pixels in this window, and the working edge is at about y = 410.
pub fn small_screen() -> World { World(1000.0, 760.0) }

pub fn with_scissors() -> World {
  var world = first_screen()
  world.settings.tool = :snip
  world
}

// The first screen, this long after a slash through 122 threads in the middle of it.
pub fn slashed_world(seconds: Int) -> World {
  var world = with_scissors()
  drag_and_lift(edit world, (510.0, 445.0), (770.0, 445.0))
  expect world.maker.bobbins_at_work() == 1000 - 122
  run(edit world, seconds)
  world
}

// The first screen, this long after every thread was cut.
pub fn bare_world(seconds: Int) -> World {
  var world = with_scissors()
  for x in [1840.0, -560.0] { drag_and_lift(edit world, (640.0, 445.0), (x, 445.0)) }
  expect world.maker.bobbins_at_work() == 0
  run(edit world, seconds)
  world
}

// The leftmost thread was snipped on the first screen, 25 seconds ago.
pub fn world_with_snipped_hem() -> World {
  var world = first_screen()
  snip_thread(edit world, held_bobbins(world.maker)[0].thread)
  run(edit world, 25)
  world
}

pub fn hurried(take world: World, seconds: Int) -> World {
  world.settings.pace = :hurried
  run(edit world, seconds)
  world
}

// ## Readings

pub fn bobbins_and_pins(world: World) -> (Int, Int) {
  tally = Tally.of(world.maker)
  (tally.bobbins, tally.pins)
}

pub fn threads_at_work(world: World) -> Set<ThreadId> {
  Set.of(held_bobbins(world.maker).map(bobbin => bobbin.thread))
}

pub fn spans_of(thread: ThreadId, world: World) -> List<Span> {
  var spans = List<Span>()
  for panel in world.maker.lace.panels {
    for turn in panel.turns {
      for laid in turn.strands {
        if laid is some(strand) and strand.span.thread == thread { spans.push(strand.span) }
      }
    }
  }

  spans
}

pub fn card(world: World) -> Account {
  Account.in_curtain(world.lit_bobbin() else panic("no thread is lit"))
}

pub fn card_tells_of_roller(world: World) -> Bool {
  starts_on_roller(world.lit_bobbin() else panic("no thread is lit"), world.maker.lace)
}

// ## Pieces

const day = Date.parse("2027-03-01") else panic("that's a date")

// The sides are in millimeters.
pub fn piece_of(world: World, across: (Int, Int), down: (Int, Int)) -> Piece {
  frame = Frame { left: across.0 / 2, right: across.1 / 2, top: down.0 / 2, bottom: down.1 / 2 }
  Piece.of(world.maker, frame, day)
}

// The piece with the first screen's middle rose, opened on a canvas of this size.
pub fn rose_in(width: F64, height: F64) -> Inspection {
  Inspection(Frozen.of(piece_of(first_screen(), (400, 600), (60, 200))), width, height)
}
