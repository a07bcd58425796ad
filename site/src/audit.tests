// Checks the three rules from the finished lace alone, as someone with a magnifying glass would.
import ./lacemaker { Lacemaker }
import ./rules/bobbin { Bobbin }
import ./rules/measure { Spot }

data Trail { start: Spot, end: Spot, length: Int = 0, beat: F64 = -1.0 }

// Follows every thread. Each strand has to begin where the one before it ended, and after it.
fn follow_threads(maker: Lacemaker) -> Map<Int, Trail> {
  var trails = Map<Int, Trail>()
  for panel in maker.lace.panels {
    for pin in panel.pins {
      for laid in pin.strands {
        span = laid?.span else continue
        edit trail = trails.get_or_insert(span.thread, Trail { start: span.from, end: span.from })
        expect span.from == trail.end and pin.beat > trail.beat
        trail = Trail { ..trail, end: span.to, length: trail.length + span.length, beat: pin.beat }
      }
    }
  }

  trails
}

// This needs all of the lace, so none of it can have been rolled up.
pub fn audit(maker: Lacemaker) {
  var trails = follow_threads(maker)
  var bobbins: List<Bobbin> = copy maker.lace.cut_bobbins
  for slot in maker.pillow.slots {
    if slot is :held(bobbin) { bobbins.push(bobbin) }
  }

  for bobbin in bobbins {
    trail = trails.swap_remove(bobbin.thread)
      else Trail { start: bobbin.hung_at, end: bobbin.hung_at }
    expect (trail.start, trail.end) == (bobbin.hung_at, bobbin.tip)
    expect bobbin.wound == bobbin.left + trail.length + bobbin.cut_off
  }

  expect trails.size == 0
  expect maker.lace.thread_laid == bobbins.sum(bobbin => bobbin.laid)
}
