import ../testing/worlds { small_screen }

// The thread or bobbin that the shaders paint at this place, unless that's a close call. A bobbin's
// shadow is less than half opaque.
fn seen_in_fringe(place: Vec2, fringe: Fringe, lens: Lens) -> Int? {
  var threads = List<Int>(), front: (Int, F32)? = none
  for thread, hanging in fringe.hanging {
    if abs(hanging.head.x - place.x) > 10 { continue }
    sprite = Sprite.of(thread, hanging)
    at = sprite.from_head(place)
    is_beside_thread = sprite.from_head(sprite.top).y < at.y < 0
    if is_beside_thread and sprite.thread_color(at, lens).a > 0 { threads.push(thread) }
    opacity = sprite.bobbin_color(at, lens).a
    if opacity > 0.46 { front = (thread, opacity) }
  }

  match front {
    some((thread, opacity)) => if opacity > 0.99 { thread } else { none }
    none => if threads is [only] { only } else { none }
  }
}

test "the scissors choose the thread or bobbin that's drawn where they tap" {
  set_time_limit(2m)
  world = small_screen()
  lens = Lens { view: world.camera.view.area(), pixel: 0.025, beat: 0, roller_y: 0, seconds: 0 }
  var tapped = 0
  for k in 0..5000 {
    place = vec2(500 * random(2 * k), 120 + 40 * random(2 * k + 1))
    thread = seen_in_fringe(place, world.fringe, lens) else continue
    expect world.fringe.nearest(place, 3) == thread
    tapped += 1
  }

  expect tapped > 1000
}
