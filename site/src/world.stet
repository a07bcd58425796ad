// Everything that moves, and what a visitor can do to it. None of it needs a GPU.
import shading { Vec2 }
import time { Date }
import extra/gestures { Motion }
import ./curtain_camera { CurtainCamera }
import ./drape { undraped }
import ./frame { Corner, Framing }
import ./fringe { Fringe }
import ./gesture { FrameDrag, Gesture }
import ./journey { Journey }
import ./lacemaker { Lacemaker }
import ./pattern/friezes
import ./pattern/mark { Mark }
import ./pattern/sketch { Brush, Sketch }
import ./piece { Piece }
import ./rules/bobbin { Bobbin, ThreadId, Yarn }
import ./rules/measure { pitch }
import ./snips { Snips }

const full_speed_scale = 7.0
const farthest_ahead = 100.0

// A visitor arrives to find this much already made.
const head_start = 128

// A pin looks this many rows back in the pattern, for the center of its eyelet.
const rows_looked_back = 8

pub table Pace | beats_per_second: F64 {
  paused       | 0.0
  steady       | 2.5
  hurried      | 10.0
}

pub type Tool = paint(Brush) | snip | keep

const scissors_reach: F32 = 3

// It's none for a tool that does nothing ahead of the working edge.
pub fn Tool.reach(self) -> F32? {
  match self {
    :paint(brush) => brush.radius
    :snip => scissors_reach
    :keep => none
  }
}

// `silk` is what's hung in place of a snipped thread.
pub data Settings {
  tool: Tool = :paint(:dense),
  silk: Yarn = :madder,
  pace: Pace = :steady,
  has_friezes: Bool = true,
  is_in_album: Bool = false,
}

// A point in the window, in CSS pixels.
pub data Point { x: F64, y: F64 }

// A press is followed by either some moves or a tap, and by a lift. One with no point can only drag
// the pillow.
pub type Input =
  | hover(Point?)
  | press(Point?)
  | move(Motion)
  | tap(Point)
  | lift
  | zoom(F64)
  | go_to_edge
  | snip_lit_thread
  | undo_snip
  | let_go
  | drop_frame

pub type World {
  pub settings: Settings = Settings {},
  pub readonly maker: Lacemaker,
  pub readonly fringe: Fringe,
  pub readonly sketch: Sketch,
  pub readonly camera: CurtainCamera,
  pub readonly journey: Journey? = none,
  pub readonly framing: Framing = Framing(),
  pub readonly seconds: F64 = 0.0,
  pointer: Point? = none,
  gesture: Gesture = Gesture(),
  snips: Snips = Snips(),
}
  // The scissors find a thread's slot by the fringe, so that mustn't lag behind the pillow.
  claim @fringe.hangs_from(@maker.pillow)
  // Neither the roller nor the working edge ever comes inside a frame.
  claim @framing.is_on_finished_lace(@maker)
  // Nor inside one that a pinch would bring back, since the work waits while there is one.
  claim if @gesture.frame_drag is some(drag) {
    drag.before.is_on_finished_lace(@maker)
      and (@framing.frame is not none or drag.before.frame is none)
  }

// The window's size is in CSS pixels.
pub fn World.new(width: F64, height: F64) -> World {
  var maker = Lacemaker()
  for _ in 0..head_start { maker.advance(1.0, friezes.mark_at) }
  World {
    camera: CurtainCamera(width, height, maker.beat),
    fringe: Fringe(maker),
    sketch: Sketch(),
    maker,
  }
}

// ## Input

pub fn World.resize(edit self, width: F64, height: F64) { @camera.resize(width, height) }

pub fn World.handle(edit self, input: Input) {
  // With the Keep tool, no gesture cuts or paints. The buttons still snip, and undo a snip.
  claim if @settings.tool == :keep and input is not :snip_lit_thread | :undo_snip {
    identical(@maker, old @maker) and identical(@sketch, old @sketch)
  }

  // An undo changes no finished lace or paint, and never takes a bobbin from its work.
  claim if input is :undo_snip {
    identical(@maker.lace, (old @maker).lace)
      and identical(@sketch, old @sketch)
      and every index, before in (old @maker).pillow.slots {
        if before is :held(_) { identical(@maker.pillow.slots[index], before) }
      }
  }

  match input {
    :hover(point) => @pointer = point
    :press(point) => @press(point)
    :move(motion) => @move(motion)
    :tap(point) => @tap(@place_under(point))
    :lift => @lift()
    :zoom(factor) => @camera.zoom(factor)
    :go_to_edge => @camera.go_to_edge(@maker.beat)
    :snip_lit_thread => if @journey?.thread is some(thread) { @snip(thread) }
    :undo_snip => @undo_snip()
    :let_go => @journey = none
    :drop_frame => @drop_frame()
  }
}

fn World.press(edit self, point: Point?) {
  // A second finger makes it a pinch, and the first may have slipped meanwhile.
  if @gesture.frame_drag is some(drag) { @framing = drag.before }
  @lift()
  @gesture = Gesture(tool_at: @place_ahead(point), frame_drag: @frame_drag_from(point))
}

fn World.frame_drag_from(self, point: Point?) -> FrameDrag? {
  if @settings.tool != :keep { return none }
  FrameDrag { anchor: @corner_at(@place_under(try point)), before: @framing }
}

fn World.move(edit self, motion: Motion) {
  to = @camera.view.place_under(motion.x, motion.y)
  match @gesture.move(motion.pointer_count, to) {
    :drag_frame(anchor) => @framing.drag(anchor, @corner_at(to), @maker)
    :use_tool(last) => {
      @use_tool(last, @camera.view.place_under(motion.x - motion.dx, motion.y - motion.dy), to)
    }
    :move_lace => @camera.follow(motion)
  }
}

fn World.lift(edit self) { @snips.add(@gesture.lift(), @maker.beat) }

fn World.drop_frame(edit self) {
  @gesture.drop_frame()
  @framing = Framing()
}

fn World.tap(edit self, place: Vec2) {
  if @settings.tool != :keep and not @maker.is_ahead(place) {
    @journey = Journey.through(undraped(place, F32(@maker.beat)), @maker.lace)
    return
  }

  match @settings.tool {
    :paint(brush) => @sketch.stroke(brush, place, place)
    :snip => if @fringe.nearest(place, scissors_reach) is some(thread) { @snip(thread) }
    :keep => @framing.tap(@corner_at(place), @maker)
  }
}

// The pillow may have slid under the tool since it was at `last`. The hanging threads haven't,
// since the window keeps up with them.
fn World.use_tool(edit self, last: Vec2, from: Vec2, to: Vec2) {
  match @settings.tool {
    :paint(brush) => {
      @sketch.stroke(brush, last, from)
      @sketch.stroke(brush, from, to)
    }
    :snip => for thread in @fringe.crossed_by(from, to) { @snip(thread, is_in_slash: true) }
    :keep => {}
  }
}

fn World.snip(edit self, thread: ThreadId, is_in_slash: Bool = false) {
  // It cuts this thread if it's hanging there, and never any other.
  claim every index, before in (old @maker).pillow.slots {
    if before.holds(thread) and (old @fringe).hanging.has(thread) {
      @maker.pillow.slots[index] is :gap(gap)
        and gap.yarn == @settings.silk
        and before is :held(bobbin)
        and gap.is_left_by(bobbin)
    } else {
      identical(@maker.pillow.slots[index], before)
    }
  }

  slot = @fringe.let_fall(thread) else return
  @maker.snip(slot, @settings.silk)
  if is_in_slash {
    @gesture.add_to_slash(thread)
  } else {
    @snips.add(Set.of([thread]), @maker.beat)
  }
}

// A slash that's under way is the latest.
spec fn World.latest_snip(self) -> Set<ThreadId>? {
  if @gesture.slash.is_empty() { @snips.latest() } else { @gesture.slash }
}

pub fn World.can_undo(self) -> Bool { not (@gesture.slash.is_empty() and @snips.is_empty()) }

fn World.undo_snip(edit self) {
  // It brings back the latest snip's threads, and no others.
  claim if not @settings.is_in_album and (old self).latest_snip() is some(threads) {
    @maker.pillow.has_hung_back((old @maker).pillow, threads)
  } else {
    identical(@maker, old @maker)
  }

  claim if @settings.is_in_album { identical(self, old self) }

  if @settings.is_in_album { return }
  slash = @gesture.take_slash()
  threads = if slash.is_empty() { @snips.take_latest() else return } else { slash }
  renumbered = @maker.hang_back(threads)
  @fringe.hang_back(renumbered, @maker)

  // The light goes with the thread, so that its card can snip it again.
  if edit @journey is some(journey) and renumbered.get(journey.thread) is some(thread) {
    journey.move_to(thread)
  }
}

fn World.place_under(self, point: Point) -> Vec2 { @camera.view.place_under(point.x, point.y) }

// The corner of the flat lace that's seen nearest to this place.
fn World.corner_at(self, shown: Vec2) -> Corner {
  Corner.nearest(undraped(shown, F32(@maker.beat)))
}

// The place under this point, if that's ahead of the working edge.
fn World.place_ahead(self, point: Point?) -> Vec2? {
  place = @place_under(try point)
  if @maker.is_ahead(place) { place } else { none }
}

pub fn World.hand(self) -> Vec2? { @place_ahead(@pointer) }

pub fn World.lit_bobbin(self) -> Bobbin? { @maker.bobbin_of(try @journey?.thread) }

// A copy of the lace that's framed, if there's enough of it to keep.
pub fn World.piece(self, date: Date) -> Piece? {
  frame = try @framing.frame
  if frame.can_be_kept() { Piece.of(@maker, frame, date) } else { none }
}

// ## Time

pub fn World.step(edit self, seconds: F64) {
  // The work waits while a frame is up or the album is open.
  claim if @framing.frame is not none or @settings.is_in_album { identical(@maker, old @maker) }
  claim identical(@settings, old @settings)

  if @settings.tool != :keep { @drop_frame() }
  is_waiting = @framing.frame is not none or @settings.is_in_album
  pace = if is_waiting { Pace.paused } else { @settings.pace }

  // The work slows down for someone who leans in, or it would rush past too fast to follow.
  beats =
    seconds * pace.beats_per_second * min(full_speed_scale / @camera.view.scale, 1.0).pow(0.75)
  @seconds += seconds

  // Bobbins make way for a brush, but they don't dodge the scissors.
  brush_at = if @settings.tool is :paint(_) { @hand() } else { none }
  if not is_waiting {
    @maker.advance(beats, place => pattern_at(place, @sketch, @settings.has_friezes))
  }

  @fringe.step(@maker, F32(seconds), brush_at)
  @forget_old_snips()

  @sketch.advance_to(@maker.first_open_row() - rows_looked_back)
  if edit @journey is some(journey) { journey.follow(@maker.lace, seconds) }
  if @lit_bobbin() is none { @journey = none }
  @camera.follow_edge(@maker.beat, beats)

  // The window never shows more of the pillow than can be painted.
  lowest = min(@maker.beat + farthest_ahead, @sketch.bottom() - @camera.view.half_height())
  @camera.keep_between(@roller_y(), lowest)
}

fn World.forget_old_snips(edit self) {
  // So the button never offers an undo that would bring nothing back.
  claim if @latest_snip() is some(threads) {
    any thread in threads { @maker.pillow.is_missing(thread) }
  }

  @snips.forget_old(@maker)
  @gesture.forget_mended_slash(@maker)
}

pub fn World.roller_y(self) -> F64 { F64(@maker.lace.top) / pitch }

fn pattern_at(place: Vec2, sketch: Sketch, has_friezes: Bool) -> Mark {
  var mark = friezes.mark_at(place, has_friezes)
  sketch.at(place).add_to(edit mark)
  mark
}
