// Which presses on a race's buttons count. Several may be under way at once, so each is followed
// from its own beginning to its own end, and just one of this file's three parts counts it:
//
// - Clicks counts the mouse, Enter, a screen reader and a lone finger, as the browser's click
//   comes. Whatever gets a click is left to it, since that's how Stet keeps the second half of a
//   double press off a control that has just appeared.
// - Taps counts a finger whose click won't come, or would go to another control. It calls off that
//   click, so Clicks can't count the finger too.
// - SpaceBar counts Space as it lifts. It prevents the browser's click, so Clicks hears nothing.
import browser
import ./ground { Point }

part presses/clicks, presses/taps, presses/space_bar

// A press that moves no more than this many pixels has stayed where it was.
const slip = 15.0

// A press that begins while the button isn't ready is dropped, however long it's held.
pub view RaceButton(is_ready: Bool = true, children: view(), on.press, ...button) {
  var clicks = Clicks {}, taps = Taps {}, space_bar = SpaceBar {}

  <button
    // Clicks. The empty handler keeps the mouse on the button, though a bubble may appear under it.
    on.pointerdown={@clicks.begin(event, is_ready)}
    on.pointermove={}
    on.pointercancel={@clicks.cancel(event)}
    on.pointerup={@clicks.lift(event)}
    on.click={if @clicks.finish(event) { on.press() }}
    // Taps. Several fingers can lift in one event.
    on.touchstart={@taps.begin(event.handle, is_ready)}
    on.touchmove={@taps.drop_dragged(event.handle)}
    on.touchcancel={@taps.cancel(event.handle)}
    on.touchend={for _ in 0..@taps.finish(event.handle, edit @clicks) { on.press() }}
    // Space.
    on.keydown={@space_bar.begin(event, is_ready)}
    on.blur={@space_bar.cancel()}
    on.keyup={if @space_bar.finish(event) { on.press() }}
    ...
  >
    children()
  </button>
}

// Whether the button whose event this is shows at this point of the window.
fn is_button_at(point: Point, handle: EventHandle) -> Bool {
  button = browser.event_of(handle)?.current_target?.as<Node>() else panic("it's being handled")
  button.contains(document.element_from_point(point.x, point.y))
}
