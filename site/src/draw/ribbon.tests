import shading { Camera2d, vec2 }
import ../lacemaker { Lacemaker }
import ../pattern/mark { Mark }

test "a thread is nearer to the viewer where it goes over than where it goes under" {
  var maker = Lacemaker()
  maker.advance(1.0, _ => Mark { ground: :dense })
  pin = maker.lace.panels[0].pins[0]
  ribbon = Ribbon.of(pin, pin.strands[1] else panic("nothing has been cut"))
  view = Camera2d { top_left: vec2(0, 0), size: vec2(500, 300) }
  lens = Lens { view, pixel: 0.1, beat: 9, roller_y: 0, seconds: 0 }

  // In cloth stitch, the thread in place 1 goes over one thread and then under the next.
  (over, _) = ribbon.corner(18, 12, lens)
  (under, _) = ribbon.corner(22, 12, lens)
  expect over.z < under.z
}
