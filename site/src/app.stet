// The page: it passes input to the world, and steps and draws it on each frame.
import browser
import gpu
import graphics
import locale
import time
import extra/gestures
import extra/zoomable/buttons
import widgets/dialog
import widgets/toasts
import ./controls { Toolbar }
import ./draw/scene { Scene }
import ./frame { Framing }
import ./keeping { AlbumDialog }
import ./piece { Piece }
import ./readouts { Account, Heading, Tally, ThreadCard }
import ./world { Input, Point, World }

// A hidden tab gets no frames, so the time between two is limited.
const longest_step = 0.25

// `gpu_number` changes whenever the GPU is replaced, since all that was on the old one is gone.
var has_gpu: Bool? = none
var gpu_number = 0

// The world is too large to be a var, so handlers leave their input here for the next frame.
var inputs: List<Input> = []
var wants_piece = false
var pointers = gestures.Pointers()

// These are copied out of the world after each step, for the views.
var tally: Tally? = none
var account: Account? = none
var framing = Framing()
var sees_edge = true
var can_zoom_in = true
var can_zoom_out = true

// A browser may take its GPU away, as after a long sleep, and then have none for a while.
task find_gpu {
  loop {
    @has_gpu = await gpu.start()
    if @has_gpu == true {
      await gpu.lost()
      @has_gpu = none
      @gpu_number += 1
    }

    await sleep(2s)
  }
}

fn play(canvas: HTMLCanvasElement) {
  var last_frame = await Window.next_frame()
  var world = World(width_of(canvas), height_of(canvas))
  var scene: Scene? = none, scene_gpu = @gpu_number
  loop {
    now = await Window.next_frame()
    seconds = min((now - last_frame) / 1000.0, longest_step)
    last_frame = now

    // Input is dropped while there's nothing to see, and so is the rest of any gesture.
    if @has_gpu != true {
      @inputs = if @inputs.has(:drop_frame) { [:drop_frame] } else { [:lift] }
      @pointers = gestures.Pointers()
      continue
    }

    if scene is none or scene_gpu != @gpu_number {
      (scene, scene_gpu) = (Scene(world), @gpu_number)
    }

    graphics.resize_to_display(canvas, most_pixels: 6_000_000)
    world.resize(width_of(canvas), height_of(canvas))
    world.settings = controls.settings
    for input in replace(edit @inputs, []) { world.handle(input) }
    if replace(edit @wants_piece, false) and world.piece(today()) is some(piece) { keep(piece) }
    world.step(seconds)
    update_readouts(world)
    if edit scene is some(current) { current.draw(world, canvas) }
  }
}

fn today() -> time.Date { locale.local_date(Clock.now()) else time.date(Clock.now()) }

// The frame stays up if the piece is refused.
action keep(take piece: Piece) {
  skip if running

  await keeping.keep(piece, () => @inputs.push(:drop_frame))
}

fn update_readouts(world: World) {
  @tally = Tally.of(world.maker)
  @account = world.lit_bobbin().map(bobbin => Account.of(bobbin, world.maker.lace))
  @framing = world.framing
  @sees_edge = world.camera.sees_edge(world.maker.beat)
  (@can_zoom_in, @can_zoom_out) = (world.camera.can_zoom_in(), world.camera.can_zoom_out())
}

fn width_of(canvas: HTMLCanvasElement) -> F64 { F64(max(canvas.client_width, 1)) }
fn height_of(canvas: HTMLCanvasElement) -> F64 { F64(max(canvas.client_height, 1)) }

fn point_of(event: PointerEvent) -> Point { Point { x: event.x, y: event.y } }

fn press(event: PointerEvent) {
  @pointers.press(event)
  can_use_tool = event.button == 0 and @pointers.count() == 1
  @inputs.push(:press(if can_use_tool { point_of(event) } else { none }))
}

fn move(event: PointerEvent) {
  @inputs.push(:hover(point_of(event)))
  if @pointers.move(event) is some(motion) { @inputs.push(:move(motion)) }
}

fn lift(event: PointerEvent) {
  if @pointers.lift(event) and event.button == 0 { @inputs.push(:tap(point_of(event))) }
  @inputs.push(:lift)
}

fn cancel(event: PointerEvent) {
  @pointers.cancel(event)
  @inputs.push(:lift)
}

// The arrows move the pillow, and Enter taps whatever they've brought to the middle.
fn press_key(event: KeyEvent) {
  (width, height) = Window.size()
  if event.key == "Enter" {
    @inputs.push(:tap(Point { x: F64(width) / 2.0, y: F64(height) / 2.0 }))
  }

  if gestures.key(event, F64(width), F64(height)) is some(motion) { @inputs.push(:move(motion)) }
}

view Page() {
  <main
    class="dark"
    on.keydown={
      if keeping.is_open { return }
      if event.key == "Escape" {
        @inputs.extend([:drop_frame, :let_go])
      } else {
        controls.press_key(event)
      }
    }
  >
    <canvas
      role="img"
      aria-label="A wide curtain of bobbin lace, which is working itself downward. The arrow keys move it, plus and minus zoom, and Enter taps the middle of the window."
      on.mount={await play(element)}
      tabindex="0"
      on.keydown={press_key(event)}
      on.pointerdown={press(event)}
      on.pointermove={move(event)}
      on.pointerleave={@inputs.push(:hover(none))}
      on.pointerup={lift(event)}
      on.pointercancel={cancel(event)}
      on.contextmenu={event.prevent_default()}
      on.wheel.prevent={@inputs.push(:move(gestures.wheel(event, always_zooms: true)))}
    ></canvas>
    <span class="aim"></span>
    <Heading tally={@tally} is_framing={controls.settings.tool == :keep}/>
    if @account is some(account) {
      <ThreadCard
        account={account}
        on.snip={@inputs.push(:snip_lit_thread)}
        on.close={@inputs.push(:let_go)}
      />
    }
    <buttons.Buttons
      can_zoom_in={@can_zoom_in}
      can_zoom_out={@can_zoom_out}
      on.zoom={@inputs.push(:zoom(value))}
    />
    if @has_gpu == false {
      <p class="no-gpu">"This page needs WebGPU."</p>
    } else {
      <Toolbar
        sees_edge={@sees_edge}
        framing={@framing}
        on.go_to_edge={@inputs.push(:go_to_edge)}
        is_keeping={@wants_piece or keep.running}
        on.keep={@wants_piece = true}
        on.cancel={@inputs.push(:drop_frame)}
      />
    }
    if keeping.is_open { <AlbumDialog/> }
    <dialog.ConfirmDialog/>
    <toasts.ToastList/>
  </main>
}
