// A press works the button that it was aimed at, and no other.
import browser

// A press on a button mustn't reach the row around it, where a slip would count as a drag.
pub fn keep_to_its_button(press: EventHandle) {
  event = browser.event_of(press) else return
  if button_around(event.target_element) is not none { event.stop_propagation() }
}

fn button_around(element: Element?) -> Element? { (try element).closest("button, a") }
