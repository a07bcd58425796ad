// A canvas that the GPU draws on, the loop of its frames, and the input that it gathers for the
// next.
import browser
import gpu
import graphics
import extra/gestures
import ./presses
import ./world { Input, Point }

// A hidden tab gets no frames, so the time between two is limited.
const longest_step = 0.25

// `gpu_number` changes whenever the GPU is replaced, since all that was on the old one is gone.
pub var has_gpu: Bool? = none
var gpu_number = 0

// A browser may take its GPU away, as after a long sleep, and then have none for a while.
task find_gpu {
  loop {
    @has_gpu = await gpu.start()
    if @has_gpu == true {
      await gpu.lost()
      @has_gpu = none
      @gpu_number += 1
    }

    await sleep(2s)
  }
}

// The time since the last frame, and the canvas's size in CSS pixels.
pub data Tick { seconds: F64, width: F64, height: F64 }

// Makes a model to suit the canvas's size, and then calls `on_frame` for each frame, or `on_blind`
// while there's no GPU. A scene is what's kept on the GPU, so each GPU gets a new one.
pub fn animate<Model: Owned, Scene: Owned>(
  canvas: HTMLCanvasElement,
  new_model: fn(F64, F64) -> Model,
  new_scene: fn(Model) -> Scene,
  on_blind: fn(),
  on_frame: fn(edit Model, edit Scene, Tick),
) {
  var last_frame = await Window.next_frame()
  size = size_of(canvas)
  var model = new_model(size.0, size.1)
  var scene: Scene? = none, scene_gpu = @gpu_number
  loop {
    now = await Window.next_frame()
    seconds = min((now - last_frame) / 1000.0, longest_step)
    last_frame = now
    if @has_gpu != true {
      on_blind()
      continue
    }

    if scene is none or scene_gpu != @gpu_number {
      (scene, scene_gpu) = (new_scene(model), @gpu_number)
    }

    graphics.resize_to_display(canvas, most_pixels: 6_000_000)
    (width, height) = size_of(canvas)
    if edit scene is some(current) {
      on_frame(edit model, edit current, Tick { seconds, width, height })
    }
  }
}

fn size_of(canvas: HTMLCanvasElement) -> (F64, F64) {
  (F64(max(canvas.client_width, 1)), F64(max(canvas.client_height, 1)))
}

pub type Inputs { waiting: List<Input> = [], pointers: gestures.Pointers = gestures.Pointers() }

pub fn Inputs.new() -> Inputs { Inputs {} }

pub fn Inputs.push(edit self, input: Input) { @waiting.push(input) }

pub fn Inputs.take_all(edit self) -> List<Input> { replace(edit @waiting, []) }

// Input is dropped while there's nothing to see, and so is the rest of any gesture. But a frame
// that has been kept or canceled mustn't come back.
pub fn Inputs.forget(edit self) {
  self = Inputs { waiting: if @waiting.has(:drop_frame) { [:drop_frame] } else { [:lift] } }
}

fn point_of(event: PointerEvent) -> Point { Point { x: event.x, y: event.y } }

pub view Surface(edit inputs: Inputs, ...canvas) {
  // One click too many does nothing. But a second finger still makes it a pinch, or that finger
  // would paint.
  var is_ignoring = false

  fn press(event: PointerEvent) {
    @inputs.pointers.press(event)
    is_alone = @inputs.pointers.count() == 1
    @is_ignoring = is_alone and presses.is_one_too_many(event)
    if @is_ignoring { return }
    can_use_tool = event.button == 0 and is_alone
    @inputs.push(:press(if can_use_tool { point_of(event) } else { none }))
  }

  fn move(event: PointerEvent) {
    @inputs.push(:hover(point_of(event)))
    if @inputs.pointers.move(event) is some(motion) and not @is_ignoring {
      @inputs.push(:move(motion))
    }
  }

  fn lift(event: PointerEvent) {
    if @inputs.pointers.lift(event) and event.button == 0 and not @is_ignoring {
      @inputs.push(:tap(point_of(event)))
    }

    @inputs.push(:lift)
  }

  fn cancel(event: PointerEvent) {
    @inputs.pointers.cancel(event)
    @inputs.push(:lift)
  }

  // The arrows move the picture, and Enter taps whatever they've brought to the middle.
  fn press_key(event: KeyEvent) {
    canvas = browser.event_of(event.handle)?.target?.as<HTMLCanvasElement>() else return
    (width, height) = size_of(canvas)
    if event.key == "Enter" {
      @inputs.push(:tap(Point { x: width / 2.0, y: height / 2.0 }))
    }

    if gestures.key(event, width, height) is some(motion) { @inputs.push(:move(motion)) }
  }

  <canvas
    role="img"
    tabindex="0"
    on.keydown={press_key(event)}
    on.pointerdown={press(event)}
    on.pointermove={move(event)}
    on.pointerleave={@inputs.push(:hover(none))}
    on.pointerup={lift(event)}
    on.pointercancel={cancel(event)}
    on.contextmenu={event.prevent_default()}
    on.wheel.prevent={@inputs.push(:move(gestures.wheel(event, always_zooms: true)))}
    ...
  ></canvas>
  <span class="aim"></span>
}
