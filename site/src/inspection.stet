// An opened piece, which can be looked over but not changed. None of it needs a GPU.
import ./account { Account }
import ./journey { Journey }
import ./lace { Lace }
import ./piece { Piece }
import ./piece_camera { PieceCamera }
import ./world { Input }

pub type Inspection {
  piece: Frozen<Piece>,
  pub readonly lace: Lace,
  pub readonly camera: PieceCamera,
  pub readonly journey: Journey? = none,
  pub readonly seconds: F64 = 0.0,
}

// The canvas's size is in CSS pixels.
pub fn Inspection.new(take piece: Frozen<Piece>, width: F64, height: F64) -> Inspection {
  Inspection {
    lace: piece.value.as_lace(),
    camera: PieceCamera(piece.frame.mount(), width, height),
    piece,
  }
}

pub fn Inspection.resize(edit self, width: F64, height: F64) { @camera.resize(width, height) }

pub fn Inspection.handle(edit self, input: Input) {
  match input {
    :move(motion) => @camera.follow(motion)
    :zoom(factor) => @camera.zoom(factor)
    :tap(point) => @journey = Journey.through(@camera.view.place_under(point.x, point.y), @lace)
    :let_go => @journey = none
    else => {}
  }
}

pub fn Inspection.step(edit self, seconds: F64) {
  @seconds += seconds
  if edit @journey is some(journey) { journey.follow(@lace, seconds) }
}

pub fn Inspection.lit_account(self) -> Account? { @piece.accounts.get(try @journey?.thread) }
