// An opened piece on the page. It has a canvas and input of its own, and can't reach the curtain.
import browser
import icons { Icon }
import extra/zoomable/buttons
import widgets/dialog
import widgets/toasts
import ./account { Account }
import ./draw/flat { FlatScene }
import ./draw/picture
import ./inspection { Inspection }
import ./piece { Piece }
import ./readouts { LabelText, PieceCard }
import ./surface { Inputs, Surface, Tick }

var to_save: List<Frozen<Piece>> = []

// A picture is finished even if its piece is closed meanwhile, and begun again if the GPU is lost.
task save_pictures {
  run while surface.has_gpu == true

  loop {
    await until not @to_save.is_empty()
    piece = copy @to_save[0]
    png = await picture.of(piece.value) catch _ { none }
    if png is some(bytes) {
      (width, height) = piece.frame.millimeters()
      Files.download(Files.from_bytes("lace-{piece.date}-{width}x{height}.png", "image/png", bytes))
    } else {
      toasts.show("The browser couldn't make the picture.", kind: :error)
    }

    _ = @to_save.remove(0)
  }
}

pub view Viewer(piece: Frozen<Piece>, on.close) {
  var inputs = Inputs()
  var lit_account: Account? = none
  var can_zoom_in = true
  var can_zoom_out = false
  live label = piece.value.label()

  fn show(canvas: HTMLCanvasElement) {
    await surface.animate(
      canvas,
      (width, height) => Inspection(piece, width, height),
      _ => FlatScene(),
      () => @inputs.forget(),
      (edit inspection, edit scene, tick) => {
        advance(edit inspection, tick)
        scene.draw(inspection, canvas)
      },
    )
  }

  fn advance(edit inspection: Inspection, tick: Tick) {
    inspection.resize(tick.width, tick.height)
    for input in @inputs.take_all() { inspection.handle(input) }
    inspection.step(tick.seconds)
    @lit_account = inspection.lit_account()
    @can_zoom_in = inspection.camera.view.can_zoom_in()
    @can_zoom_out = inspection.camera.can_zoom_out()
  }

  fn save() {
    if not @to_save.any(other => other == piece) { @to_save.push(piece) }
  }

  // Escape lets go of a lit thread first.
  fn escape() {
    if @lit_account is none or surface.has_gpu != true { on.close() } else { @inputs.push(:let_go) }
  }

  <dialog.Dialog class="viewer" aria-label="The opened piece" on.close={escape()}>
    <header class="row">
      <LabelText label={@label}/>
      <div class="row end">
        <button class="primary" aria-busy={not @to_save.is_empty()} on.click={save()}>
          <Icon name={icons.download}/>"Save picture"
        </button>
        <button on.click={on.close()}>"Back to the album"</button>
      </div>
    </header>
    <div class="velvet">
      <Surface
        inputs={edit @inputs}
        aria-label="A piece of lace, lying on velvet. The arrow keys move it, plus and minus zoom, and Enter lights the thread in the middle."
        on.mount={await show(element)}
      />
      if @lit_account is some(account) {
        <PieceCard account={account} on.close={@inputs.push(:let_go)}/>
      }
      <buttons.Buttons
        can_zoom_in={@can_zoom_in}
        can_zoom_out={@can_zoom_out}
        on.zoom={@inputs.push(:zoom(value))}
      />
    </div>
  </dialog.Dialog>
}
