// The fringe of bobbins that hangs from the working edge. It follows the pillow, just for show.
import shading { Vec2, random, smoothstep, vec2 }
import ./curve { growth, in_pitches }
import ./lacemaker { Lacemaker, least_winding }
import ./pattern/shapes { distance_to_segment }
import ./rules/bobbin { Bobbin, ThreadId, Yarn }
import ./rules/pillow { Pillow, SlotIndex }
import ./spindle { bobbin_length, turned_radius, winding_radius }

// There's no room for a thousand bobbins side by side, so they hang in tiers.
const tier_count = 3
const shortest_leash: F32 = 9
const bobbin_width: F32 = 1.1

// A thread runs from `top`, where it leaves the lace, to the `head` of its bobbin.
pub data Hanging {
  slot: SlotIndex,
  yarn: Yarn,
  top: Vec2,
  head: Vec2,
  velocity: Vec2 = Vec2.zero(),
  fullness: F32 = 1,
  opacity: F32 = 1,
}

pub type Fringe {
  pub readonly hanging: Map<ThreadId, Hanging> = Map(),
  pub readonly falling: Map<ThreadId, Hanging> = Map(),
}

pub fn Fringe.new(maker: Lacemaker) -> Fringe {
  claim result.hangs_from(maker.pillow)

  var fringe = Fringe {}
  fringe.step(maker, 0, none)
  for _, edit hanging in fringe.hanging { hanging.opacity = 1 }
  fringe
}

// Whether each hanging thread is in the slot that the fringe has for it.
pub spec fn Fringe.hangs_from(self, pillow: Pillow) -> Bool {
  every thread, hanging in @hanging { pillow.slots[hanging.slot].holds(thread) }
}

// The bobbins swing out of the way of a `hand`.
pub fn Fringe.step(edit self, maker: Lacemaker, seconds: F32, hand: Vec2?) {
  claim @hangs_from(maker.pillow)

  for _, edit falling in @falling { falling.fall(seconds) }
  @falling.retain((_, falling) => falling.opacity > 0)

  for tier in 0..tier_count { @step_tier(tier, maker, seconds, hand) }
  @hanging.retain(
    (thread, hanging) => maker.pillow.slots[hanging.slot] is :held(bobbin)
      and bobbin.thread == thread
  )
}

fn Fringe.step_tier(edit self, tier: Int, maker: Lacemaker, seconds: F32, hand: Vec2?) {
  var members = List<SlotIndex>()
  for index, slot in maker.pillow.slots {
    if slot is :held(bobbin) and bobbin.thread % tier_count == tier { members.push(index) }
  }

  for k, x in spaced_out(members.map(index => F32(index) / 2 - 0.75)) {
    index = members[k]
    :held(bobbin) = maker.pillow.slots[index] else continue
    row = F32(F64(maker.pillow.edge.rows[index / 2]))
    rest = vec2(x, row + shortest_leash + F32(tier) * bobbin_length)
    edit hanging = @hanging.get_or_insert(bobbin.thread, newly_hung(bobbin, index, rest))
    hanging.follow(bobbin, index, growth(F32(maker.stitch_began(index / 2)), F32(maker.beat)))
    hanging.swing_toward(rest + push(rest, hand), seconds)
  }
}

// Moves bobbins apart till none overlaps. Pushing them all one way would skew the fringe, so this
// takes the mean of pushing each way.
fn spaced_out(xs: [F32]) -> List<F32> {
  var rightward: List<F32> = copy xs, leftward: List<F32> = copy xs
  for k in 1..xs.size {
    rightward[k] = max(rightward[k], rightward[k - 1] + bobbin_width)
  }

  for k in reverse 1..xs.size {
    leftward[k - 1] = min(leftward[k - 1], leftward[k] - bobbin_width)
  }

  List.filled_by(xs.size, k => (rightward[k] + leftward[k]) / 2)
}

fn newly_hung(bobbin: Bobbin, slot: SlotIndex, head: Vec2) -> Hanging {
  Hanging { slot, yarn: bobbin.yarn, top: in_pitches(bobbin.tip), head, opacity: 0 }
}

fn push(rest: Vec2, hand: Vec2?) -> Vec2 {
  away = rest + vec2(0, bobbin_length / 2) - (hand else return Vec2.zero())
  vec2(away.x.clamp(-1, 1) * 3.5 * smoothstep(16, 0, away.length()), 0)
}

// While a stitch is being made, the thread hangs from the end of the strand that's growing.
fn Hanging.follow(edit self, bobbin: Bobbin, slot: SlotIndex, grown: F32) {
  @top = in_pitches(bobbin.last_tip).mix(in_pitches(bobbin.tip), grown)
  @slot = slot

  // One that's wound with an offcut isn't full to begin with.
  @fullness = F32(F64(bobbin.left) / F64(max(bobbin.wound, least_winding)))
}

const stiffness: F32 = 70
const damping: F32 = 9

// This is a backward Euler step of a spring, which is stable however long the step is.
fn Hanging.swing_toward(edit self, rest: Vec2, seconds: F32) {
  pulled = @velocity + (rest - @head) * (stiffness * seconds)
  @velocity = pulled / (1 + seconds * (damping + stiffness * seconds))
  @head += @velocity * seconds
  @opacity = min(@opacity + 2 * seconds, 1)
}

// ## Cutting

// The threads that a stroke of the scissors passes through.
pub fn Fringe.crossed_by(self, from: Vec2, to: Vec2) -> List<ThreadId> {
  @hanging
    .filter(
      (_, hanging) => divides(from, to, hanging.top, hanging.foot())
        and divides(hanging.top, hanging.foot(), from, to)
    )
    .keys()
}

// Whether a and b are on opposite sides of the line through `from` and `to`.
fn divides(from: Vec2, to: Vec2, a: Vec2, b: Vec2) -> Bool {
  ((to - from).cross(a - from) > 0) != ((to - from).cross(b - from) > 0)
}

// Bobbins are drawn over all the threads, and later ones over earlier ones.
pub fn Fringe.nearest(self, place: Vec2, within: F32) -> ThreadId? {
  covering = @hanging.filter((_, hanging) => hanging.covers(place)).keys()
  if covering.last() is some(front) { return front }

  distances = @hanging.map(
    (thread, hanging) => (thread, distance_to_segment(place, hanging.top, hanging.foot()))
  )
  (thread, distance) = try distances.min_by(entry => entry.1)
  if distance <= within { thread } else { none }
}

fn Hanging.covers(self, place: Vec2) -> Bool {
  (aside, y) = ((place - @head).cross(@down()), (place - @head).dot(@down()))
  aside.abs() < max(turned_radius(y), winding_radius(y, @fullness))
}

fn Hanging.down(self) -> Vec2 { (@head - @top).normalize_or_zero() }
fn Hanging.foot(self) -> Vec2 { @head + @down() * bobbin_length }

// Lets a bobbin fall, and returns the slot that it hung in.
pub fn Fringe.let_fall(edit self, thread: ThreadId) -> SlotIndex? {
  hanging = try @hanging.swap_remove(thread)
  kick = vec2(random(thread + 1) * 10 - 5, random(thread + 2) * 12)
  @falling[thread] = Hanging { ..hanging, velocity: kick }
  hanging.slot
}

// Threads that have gone back to work are seen hanging at once, and are no longer seen to fall.
pub fn Fringe.hang_back(edit self, renumbered: Map<ThreadId, ThreadId>, maker: Lacemaker) {
  claim @hangs_from(maker.pillow)

  @falling.retain((thread, _) => not renumbered.has(thread))
  @step(maker, 0, none)
  for _, thread in renumbered { @hanging[thread].opacity = 1 }
}

const gravity = vec2(0, 55)
const seconds_to_fade: F32 = 2.5

// The loose thread trails behind its bobbin.
fn Hanging.fall(edit self, seconds: F32) {
  length = (@head - @top).length()
  @velocity += gravity * seconds
  @head += @velocity * seconds
  @top = @head + (@top - @head).normalize_or_zero() * length
  @opacity -= seconds / seconds_to_fade
}
