// Checks the three rules from the finished lace alone, as someone with a magnifying glass would.
import ../curve { in_pitches }
import ../lace { Lace }
import ../lacemaker { Lacemaker, stitch_beats }
import ../rules/bobbin { Bobbin }
import ../rules/edge { column_count }
import ../rules/measure { Spot, millimeter, pitch }
import ../world { World }
import ./worlds { card_tells_of_roller, spans_of }

// A gap may wait 9 beats for its scallop to start. Then those 9 rows and its own 23 may all be
// worked short-handed, at 1.35 beats each.
pub const longest_mend = 53

data Trail { start: Spot, end: Spot, length: Int = 0, beat: F64 = -1.0 }

fn trail_from(start: Spot) -> Trail { Trail { start, end: start } }

// The first bobbins are hung above the roller, but nothing is on it until it has turned.
fn is_on_roller(spot: Spot, lace: Lace) -> Bool { lace.top > 0 and spot.y < lace.top }

// Follows every thread. Each strand has to begin where the one before it ended, and not until that
// one was finished. Only on the roller may strands be missing.
fn follow_threads(lace: Lace) -> Map<Int, Trail> {
  var trails = Map<Int, Trail>()
  for panel in lace.panels {
    for turn in panel.turns {
      for laid in turn.strands {
        span = laid?.span else continue
        edit trail = trails.get_or_insert(span.thread, trail_from(span.from))
        if span.from != trail.end
            and is_on_roller(trail.end, lace)
            and is_on_roller(span.from, lace) {
          trail = trail_from(span.from)
        }

        expect span.from == trail.end and turn.beat >= trail.beat + stitch_beats
        trail = Trail { ..trail, end: span.to, length: trail.length + span.length, beat: turn.beat }
      }
    }
  }

  trails
}

fn audit_bobbin(bobbin: Bobbin, trail: Trail, lace: Lace) {
  // Only a thread that has ended may lead into the roller.
  may_be_partial = bobbin.cut_off > 0 and is_on_roller(trail.start, lace)
  expect (trail.start == bobbin.hung_at or may_be_partial) and trail.end == bobbin.tip

  unseen = bobbin.wound - (bobbin.left + trail.length + bobbin.cut_off)
  expect if trail.start == bobbin.hung_at { unseen == 0 } else { unseen > 0 }
}

// A column has a pin in every other row.
fn turns_above_edge(maker: Lacemaker) -> Int {
  List
    .filled_by(column_count, column => (maker.pillow.edge.rows[column] + 1 - column % 2) / 2)
    .sum()
}

pub fn bobbins_in(maker: Lacemaker) -> List<Bobbin> {
  var bobbins: List<Bobbin> = copy maker.lace.cut_bobbins
  for slot in maker.pillow.slots {
    if slot is :held(bobbin) { bobbins.push(bobbin) }
  }

  bobbins
}

pub fn audit(maker: Lacemaker) {
  lace = maker.lace
  bobbins = bobbins_in(maker)
  offcuts = Set.of(lace.cut_bobbins.map(bobbin => (bobbin.yarn, bobbin.cut_off)))
  var trails = follow_threads(lace)
  for bobbin in bobbins {
    // A bobbin is wound in whole millimeters, or else with what was cut off an older one.
    expect bobbin.wound % millimeter == 0
      or offcuts.has((bobbin.yarn, bobbin.wound))
      or is_on_roller(Spot { ..bobbin.hung_at, y: bobbin.hung_at.y - 30 * pitch }, lace)
    audit_bobbin(bobbin, trails.swap_remove(bobbin.thread) else trail_from(bobbin.hung_at), lace)
  }

  // A bobbin is forgotten only once the end of its thread is on the roller.
  expect trails.all((_, trail) => is_on_roller(trail.end, lace))
  forgotten = lace.thread_laid - bobbins.sum(bobbin => bobbin.laid)
  expect if lace.top == 0 { forgotten == 0 } else { forgotten >= 0 }
  expect lace.turn_count == turns_above_edge(maker)

  // Only the pins that had no thread are left out of the count. Some may be on the roller.
  bare = lace.panels.sum(panel => panel.turns.count(turn => turn.strands.all(laid => laid is none)))
  uncounted = lace.turn_count - lace.pins_worked
  expect if lace.top == 0 { uncounted == bare } else { uncounted >= bare }
}

// The light has to cover just the lit thread's strands, from the roller down to its tip. It has to
// begin where the thread was hung in, unless the card says why not.
pub fn audit_light(world: World) {
  journey = world.journey else return
  bobbin = world.lit_bobbin() else panic("a lit thread has a card")
  lit = journey.steps.map(step => (step.curve.from, step.curve.to))
  laid = spans_of(journey.thread, world).map(span => (in_pitches(span.from), in_pitches(span.to)))
  top = F32(world.roller_y())
  expect lit.filter(((_, to)) => to.y >= top) == laid.filter(((_, to)) => to.y >= top)

  // After an undo, the light can be on a thread that has yet to lay anything.
  expect lit.is_empty() == (bobbin.laid == 0)
  hung_at = in_pitches(bobbin.hung_at)
  (start, end) = if lit.is_empty() { (hung_at, hung_at) } else { (lit[0].0, lit[lit.size - 1].1) }
  expect bobbin.thread == journey.thread and end == in_pitches(bobbin.tip)

  shows_start = start == hung_at and (top == 0 or start.y >= top)
  expect card_tells_of_roller(world) == not shows_start
}
