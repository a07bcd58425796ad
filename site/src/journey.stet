// One thread's way through the lace, which a touch lights up.
import shading { Vec2 }
import ./curve { Curve, in_pitches }
import ./lace { Lace }
import ./rules/bobbin { ThreadId }

// A touch in the middle of an eyelet still finds its rim.
const touch_reach: F32 = 4.5

pub data Step { curve: Curve, began: F64 }

// The light has been spreading from `touched` for `seconds`.
pub type Journey {
  pub readonly thread: ThreadId,
  pub readonly touched: Vec2,
  pub readonly steps: List<Step> = [],
  pub readonly seconds: F64 = 0.0,
  turns_seen: Size = 0,
}

// The journey of the thread that's nearest to this place, if any is in reach. Where several cross,
// it's the one on top.
pub fn Journey.through(place: Vec2, lace: Lace) -> Journey? {
  var journey = Journey { thread: try nearest_thread(place, lace), touched: place }
  journey.follow(lace, 0.0)
  journey
}

fn nearest_thread(place: Vec2, lace: Lace) -> ThreadId? {
  var nearest: ThreadId? = none, least = (touch_reach, F32(0))
  for panel in lace.panels {
    if not panel.overlaps(place.y - touch_reach, place.y + touch_reach) { continue }
    for turn in panel.turns {
      if (in_pitches(turn.knot.at) - place).length() > 2 * touch_reach { continue }
      for laid in turn.strands {
        strand = laid else continue
        if strand.span.to.y < lace.top { continue }
        (distance, height) = Curve.of(turn, strand).approach(place)
        rank = (distance, -height)
        if rank < least { (nearest, least) = (strand.span.thread, rank) }
      }
    }
  }

  nearest
}

// Lights a thread that has just been hung in, and so has laid nothing yet.
pub fn Journey.move_to(edit self, thread: ThreadId) { (@thread, @steps) = (thread, []) }

// Adds the strands that the thread has laid since the last call.
pub fn Journey.follow(edit self, lace: Lace, seconds: F64) {
  for panel in lace.panels {
    for turn in panel.turns_after(@turns_seen) {
      for laid in turn.strands {
        if laid is some(strand) and strand.span.thread == @thread {
          @steps.push(Step { curve: Curve.of(turn, strand), began: turn.beat })
        }
      }
    }
  }

  @turns_seen = lace.turn_count
  @seconds += seconds
}
