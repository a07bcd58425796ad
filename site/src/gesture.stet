// What the latest press is doing: dragging out a frame, working a tool, or moving the lace.
import shading { Vec2 }
import ./frame { Corner, Framing }
import ./lacemaker { Lacemaker }
import ./rules/bobbin { ThreadId }
import ./snips { has_any }

// `tool_at` is where the tool last touched the pillow, if the press came down ahead of the working
// edge. `slash` has the threads that it has cut, which become a snip at the lift. The tool can be
// changed in the middle of a press, so it may have any mix of these.
pub type Gesture {
  pub readonly frame_drag: FrameDrag? = none,
  tool_at: Vec2? = none,
  pub readonly slash: Set<ThreadId> = Set(),
}

// `before` is how things stood at the press, in case that turns out to begin a pinch.
pub data FrameDrag { anchor: Corner, before: Framing }

pub type Effect = drag_frame(anchor: Corner) | use_tool(last: Vec2) | move_lace

pub fn Gesture.new(tool_at: Vec2? = none, frame_drag: FrameDrag? = none) -> Gesture {
  Gesture { frame_drag, tool_at }
}

// What it does for this many pointers to move to a place. The wheel and the keys count as none.
pub fn Gesture.move(edit self, pointer_count: Size, to: Vec2) -> Effect {
  // The last finger of a pinch mustn't paint as it leaves.
  if pointer_count > 1 { @tool_at = none }
  if pointer_count != 1 { return :move_lace }
  if @frame_drag is some(drag) { return :drag_frame(drag.anchor) }
  last = @tool_at else return :move_lace
  @tool_at = to
  :use_tool(last)
}

// Returns what was slashed. The tool stays on the pillow, since the lift may be that of a pointer
// that came down on a button while a finger paints on. The next press starts afresh anyway.
pub fn Gesture.lift(edit self) -> Set<ThreadId> {
  @drop_frame()
  @take_slash()
}

pub fn Gesture.drop_frame(edit self) { @frame_drag = none }

pub fn Gesture.add_to_slash(edit self, thread: ThreadId) { @slash.add(thread) }

pub fn Gesture.take_slash(edit self) -> Set<ThreadId> { replace(edit @slash, Set()) }

// A slash can be so drawn out that silk has come for all of it.
pub fn Gesture.forget_mended_slash(edit self, maker: Lacemaker) {
  claim @slash.is_empty() or any thread in @slash { maker.pillow.is_missing(thread) }

  if not @slash.is_empty() and not has_any(@slash, maker.pillow.missing_threads()) {
    @slash.clear()
  }
}
