// The page: it passes input to the world, and steps and draws it on each frame.
import browser
import locale
import time
import extra/zoomable/buttons
import widgets/dialog
import widgets/shortcuts
import widgets/toasts
import ./account { Account, starts_on_roller }
import ./album { Album }
import ./controls { Toolbar }
import ./draw/scene { Scene }
import ./frame { Framing }
import ./keeping { AlbumDialog }
import ./piece { Piece }
import ./presses
import ./readouts { CurtainCard, Heading, Tally }
import ./shelf
import ./surface { Inputs, Surface, Tick }
import ./world { Input, World }

// A piece is thrown away only after a yes. Nothing else writes to the browser's storage but to
// store a new one.
claim before shelf.erase(_) { dialog.confirm returned true }
claim before Album.remove(_, _) { dialog.confirm returned true }
claim never uses Storage.set except [shelf.store, shelf.erase, shelf.in_turn]

// The world is too large to be a var, so handlers leave their input here for the next frame.
var inputs = Inputs()
var wants_piece = false

// These are copied out of the world after each step, for the views.
var tally: Tally? = none
var lit_account: Account? = none
var is_start_on_roller = false
var framing = Framing()
var can_undo = false
var sees_edge = true
var can_zoom_in = true
var can_zoom_out = true

fn play(canvas: HTMLCanvasElement) {
  await surface.animate(
    canvas,
    World.new,
    Scene.new,
    () => @inputs.forget(),
    (edit world, edit scene, tick) => {
      advance(edit world, tick)

      // An opened piece covers the whole window.
      if not keeping.has_opened_piece { scene.draw(world, canvas) }
    },
  )
}

fn advance(edit world: World, tick: Tick) {
  world.resize(tick.width, tick.height)
  world.settings = controls.settings
  for input in @inputs.take_all() { world.handle(input) }
  if replace(edit @wants_piece, false) and world.piece(today()) is some(piece) { keep(piece) }
  world.step(tick.seconds)
  update_readouts(world)
}

fn today() -> time.Date { locale.local_date(Clock.now()) else time.date(Clock.now()) }

// The frame stays up if the piece is refused.
action keep(take piece: Piece) {
  skip if running

  await keeping.keep(piece, () => @inputs.push(:drop_frame))
}

fn update_readouts(world: World) {
  @tally = Tally.of(world.maker)
  lit = world.lit_bobbin()
  @lit_account = lit.map(Account.in_curtain)
  @is_start_on_roller = lit is some(bobbin) and starts_on_roller(bobbin, world.maker.lace)
  @framing = world.framing
  @can_undo = world.can_undo()
  @sees_edge = world.camera.sees_edge(world.maker.beat)
  (@can_zoom_in, @can_zoom_out) = (world.camera.view.can_zoom_in(), world.camera.can_zoom_out())
}

view Page() {
  <presses.Main
    class="dark"
    on.keydown={
      if keeping.is_open { return }
      if event.key == "Escape" {
        for input in [Input.drop_frame, :let_go] { @inputs.push(input) }
      } else if shortcuts.keys_of(event) == "mod+z" {
        event.prevent_default()
        @inputs.push(:undo_snip)
      } else {
        controls.press_key(event)
      }
    }
  >
    <Surface
      inputs={edit @inputs}
      aria-label="A wide curtain of bobbin lace, which is working itself downward. The arrow keys move it, plus and minus zoom, and Enter taps the middle of the window."
      on.mount={await play(element)}
    />
    <Heading tally={@tally} is_framing={controls.settings.tool == :keep}/>
    if @lit_account is some(account) {
      <CurtainCard
        account={account}
        starts_on_roller={@is_start_on_roller}
        on.snip={@inputs.push(:snip_lit_thread)}
        on.close={@inputs.push(:let_go)}
      />
    }
    <buttons.Buttons
      can_zoom_in={@can_zoom_in}
      can_zoom_out={@can_zoom_out}
      on.zoom={@inputs.push(:zoom(value))}
    />
    if surface.has_gpu == false {
      <p class="no-gpu">"This page needs WebGPU."</p>
    } else {
      <Toolbar
        sees_edge={@sees_edge}
        can_undo={@can_undo}
        framing={@framing}
        is_keeping={@wants_piece or keep.running}
        on.go_to_edge={@inputs.push(:go_to_edge)}
        on.undo={@inputs.push(:undo_snip)}
        on.keep={@wants_piece = true}
        on.cancel={@inputs.push(:drop_frame)}
      />
    }
    if keeping.is_open { <AlbumDialog/> }
    <dialog.ConfirmDialog/>
    <toasts.ToastList/>
  </presses.Main>
}
