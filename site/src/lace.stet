// The finished lace: a record of each pin's turn, in the order that they came.
import ./rules/bobbin { Bobbin }
import ./rules/knot { Knot }
import ./rules/measure { Spot, pitch }
import ./rules/pillow { Strand }
import ./rules/stitch { Stitch }

// Older lace is wound onto a roller and forgotten. No bobbin lasts this many rows.
pub const kept_rows = 700
const turns_per_panel = 500

// What was done at a pin when its turn came, at `beat`. With no strands, the pin was passed over,
// and holds no thread unless a fresh bobbin was hung from it. `came_from` has the stitch that each
// of its pairs made last.
pub data Turn {
  knot: Knot,
  strands: [Strand?; 4],
  came_from: [Stitch; 2],
  beat: F64,
  holds_thread: Bool,
}

pub fn Turn.is_worked(self) -> Bool { @strands.any(laid => laid is not none) }

// A run of turns, whose threads all lie between `top` and `bottom`. Only the last panel grows, so
// the others need sending to the GPU just once.
pub data Panel { number: Size, top: Int, bottom: Int, turns: List<Turn> = [] }

// Whether any of the panel is between these heights, which are in pitches.
pub fn Panel.overlaps(self, top: F32, bottom: F32) -> Bool {
  F64(@bottom) > F64(top) * pitch and F64(@top) < F64(bottom) * pitch
}

// The panel's turns that came after the first `count` of the whole lace.
pub fn Panel.turns_after(self, count: Size) -> [Turn] {
  @turns[(count - @number * turns_per_panel).clamp(0, @turns.size)..]
}

// `cut_bobbins` are those whose threads have ended, and `top` is where the roller is. `turn_count`
// counts every turn so far, and `pins_worked` just those at which a thread was laid.
pub type Lace {
  pub readonly panels: List<Panel> = [],
  pub readonly cut_bobbins: List<Bobbin> = [],
  pub readonly top: Int = 0,
  pub readonly turn_count: Size = 0,
  pub readonly pins_worked: Size = 0,
  pub readonly thread_laid: Int = 0,
}
  // So a panel that's out of sight, or on the roller, has no strand that should be seen.
  claim every panel in @panels {
    every turn in panel.turns { turn.lies_between(panel.top, panel.bottom) }
  }
  // Only a new turn changes the count, so it doesn't fall as the roller takes lace.
  claim every method except [add] { @pins_worked == old @pins_worked }

spec fn Turn.lies_between(self, top: Int, bottom: Int) -> Bool {
  every laid in @strands {
    if laid is some(strand) {
      top <= strand.span.from.y <= bottom and top <= strand.span.to.y <= bottom
    }
  }
}

// Every turn that's still kept.
pub spec fn Lace.turns(self) -> [Turn] { @panels.flat_map(panel => panel.turns) }

pub spec fn Lace.last_turn(self) -> Turn { @turns()[@turns().size - 1] }

pub fn Lace.new() -> Lace { Lace {} }

pub fn Lace.add(edit self, take turn: Turn) {
  claim identical(@turns(), (old self).turns() + [old turn])
  claim @thread_laid == old @thread_laid + (old turn).strands.sum(laid => laid?.span.length else 0)
  claim @pins_worked
    == old @pins_worked + min((old turn).strands.count(laid => laid is not none), 1)
  claim identical(@cut_bobbins, old @cut_bobbins)

  y = turn.knot.at.y
  if @turn_count % turns_per_panel == 0 {
    @panels.push(Panel { number: @turn_count / turns_per_panel, top: y, bottom: y })
  }

  edit panel = @panels[@panels.size - 1]
  for laid in turn.strands {
    strand = laid else continue

    // Where pins are crowded together, a strand can run upward.
    (from, to) = (strand.span.from.y, strand.span.to.y)
    panel.top = min(panel.top, min(from, to))
    panel.bottom = max(panel.bottom, max(from, to))
    @thread_laid += strand.span.length
  }

  if turn.is_worked() { @pins_worked += 1 }
  panel.turns.push(turn)
  @turn_count += 1
}

pub fn Lace.end_thread(edit self, take bobbin: Bobbin) { @cut_bobbins.push(bobbin) }

// The first bobbins are hung above `top`, but nothing is on the roller until it has turned.
pub fn Lace.has_wound(self, spot: Spot) -> Bool { @top > 0 and spot.y < @top }

// Winds up whatever is more than `kept_rows` above this height.
pub fn Lace.roll_up(edit self, edge_y: Int) {
  claim @top == max(old @top, edge_y - 700 * pitch)

  // Nothing below the roller is lost.
  claim every panel in old @panels {
    panel.bottom < @top or any kept in @panels { identical(kept, panel) }
  }

  claim every bobbin in old @cut_bobbins {
    bobbin.lowest < @top or any kept in @cut_bobbins { identical(kept, bobbin) }
  }

  top = edge_y - kept_rows * pitch
  if top <= @top { return }
  @top = top
  @panels.retain(panel => panel.bottom >= top)
  @cut_bobbins.retain(bobbin => bobbin.lowest >= top)
}
