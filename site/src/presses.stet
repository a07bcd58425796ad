// Keeps each tap or click to what the visitor was aiming at. It doesn't press a button that has
// come since it began, and for half a second it does nothing where a button has gone.
import browser

// This is in milliseconds, as the times of events are.
const half_a_second = 500.0

// When each part of the page was put there.
data Arrival { part: Node, time: F64 }

var arrivals: List<Arrival> = []

// The button that the latest press came down on, if that was there at the time.
var aimed_at: Element? = none

// Where the buttons were as each of the latest presses ended.
data Place { box: DOMRect, time: F64 }

var places: List<Place> = []

// The page's outermost element, which listens for both rules. The first uses the browser's own
// listeners, since only those can stop a click before a button hears it. The second uses Stet's
// handlers, since only their times follow the clock of a page test.
pub view Main(children: view(), ...main) {
  <main on.mount={guard_new_buttons(element)} on.pointerup={note_places(event)} ...>
    children()
  </main>
}

// ## Buttons that come

fn guard_new_buttons(root: HTMLElement) {
  MutationObserver(changes => note_arrivals(changes)).observe(root, child_list: true, subtree: true)
  document.on_pointerdown(event => take_aim(event), capture: true)
  document.on_mousedown(event => stop_if_unaimed(event), capture: true)
  document.on_click(event => stop_if_unaimed(event), capture: true)
}

fn note_arrivals(changes: [MutationRecord]) {
  // It has to be on the same clock as the presses.
  time = Event("arrival").time_stamp
  @arrivals.retain(arrival => arrival.part.is_connected)
  for change in changes {
    for part in change.added_nodes { @arrivals.push(Arrival { part, time }) }
  }
}

fn button_under(event: Event) -> Element? { event.target_element?.closest("button") }

// A busy page hears of a press late, and may have put a button under it meanwhile.
fn take_aim(event: Event) {
  button = button_under(event)
  is_late =
    @arrivals.any(arrival => event.time_stamp < arrival.time and arrival.part.contains(button))
  @aimed_at = if is_late { none } else { button }
}

// A browser sends a tap's click, and the focus, to whatever is there once the finger has lifted. A
// click from the keyboard has no `detail`.
fn stop_if_unaimed(event: MouseEvent) {
  button = button_under(event) else return
  if event.detail == 0 or button.is_same_node(@aimed_at) { return }
  event.prevent_default()
  event.stop_propagation()
}

// ## Buttons that go

// This runs as a press ends, before its click has made any button go.
fn note_places(event: PointerEvent) {
  @places.retain(place => event.time_stamp < place.time + half_a_second)

  // The buttons behind a dialog aren't there to be pressed.
  layer = browser.event_of(event.handle)?.target_element?.closest("dialog, main") else return
  for button in layer.query_selector_all("button") {
    @places.push(Place { box: button.get_bounding_client_rect(), time: event.time_stamp })
  }
}

// Whether a press on a picture is where a button was a moment ago. That has gone, or it would have
// had the press. Such a press isn't stopped here, since its finger may yet be half of a pinch. So
// each Surface asks.
pub fn is_one_too_many(event: PointerEvent) -> Bool {
  @places.any(
    place => event.time_stamp < place.time + half_a_second
      and place.box.left <= event.client_x <= place.box.right
      and place.box.top <= event.client_y <= place.box.bottom
  )
}
