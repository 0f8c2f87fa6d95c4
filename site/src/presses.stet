// A press works the button that it was aimed at, and no other. This covers every button on the
// page, so no screen has to guard against a second press, or lay out its buttons to dodge one.
import browser

// A second press is one that begins this soon after the first, and this near to it.
const second_press_time = 1s
const same_spot_pixels = 20.0

data Press { button: Element, x: F64, y: F64, time: MonotonicTime }

var last_press: Press? = none
var is_stray = false

// Pressing a button often brings another under the pointer. These listeners hear each press ahead
// of whatever it lands on, and stop one that was meant for the button that has gone.
pub fn ignore_stray_presses() {
  document.on_pointerdown(event => begin_press(event), capture: true)
  document.on_click(event => end_press(event), capture: true)
}

fn begin_press(event: browser.PointerEvent) {
  @is_stray = @last_press is some(first) and first.is_repeated_astray(event)
  if @is_stray { event.stop_propagation() }
}

fn end_press(event: browser.PointerEvent) {
  // A click that a key made has a count of 0, and no spot.
  if event.detail == 0 { return }
  if @is_stray {
    @is_stray = false
    event.stop_propagation()
  } else if button_around(event.target_element) is some(button) {
    @last_press = Press { button, x: event.client_x, y: event.client_y, time: Clock.monotonic() }
  }
}

// While the button is still where it was, a press on its neighbor was aimed there, however near.
fn Press.is_repeated_astray(self, second: browser.PointerEvent) -> Bool {
  Clock.monotonic() - @time < second_press_time
    and (second.client_x - @x).hypot(second.client_y - @y) <= same_spot_pixels
    and not @button.contains(second.target_element)
    and not @button.contains(document.element_from_point(@x, @y))
}

// A press on a button mustn't reach the row around it, where a slip would count as a drag.
pub fn keep_to_its_button(press: EventHandle) {
  event = browser.event_of(press) else return
  if button_around(event.target_element) is not none { event.stop_propagation() }
}

fn button_around(element: Element?) -> Element? { (try element).closest("button, a") }
