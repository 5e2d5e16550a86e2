// Which presses on a race's buttons count. Several may be under way at once, so each is followed
// from its own beginning to its own end.
//
// A press is left to the browser's click wherever one will come, since that's how Stet keeps the
// second half of a double press off a control that has just appeared.
import browser
import ./ground { Point }

// A press that moves no more than this many pixels has stayed where it was.
const slip = 15.0

// Once two fingers have been down together, the browser sends no click until all have lifted.
var are_fingers_together = false

// This has to hear of every finger that goes down, anywhere on the page.
pub fn count_fingers(handle: EventHandle) {
  @are_fingers_together = touch_event(handle).touches.size > 1
}

// Where a finger went down, and how far the page was zoomed in at the time.
data Tap { from: Point, zoom: F64? }

// A press that begins while the button isn't ready is dropped, however long it's held.
pub view RaceButton(is_ready: Bool = true, children: view(), on.press, ...button) {
  // These hold only the presses that began in time. A finger is in both maps, since it stops being
  // a pointer as soon as any finger drags.
  var pointers = Map<Int, Point>()
  var taps = Map<Int, Tap>()
  var is_space_down = false

  // A click follows the pointer that has just lifted, and doesn't say when that went down.
  var is_click_due = false

  fn pointer_down(event: PointerEvent) {
    @is_click_due = false
    if is_ready {
      @pointers[event.id] = Point { x: event.client_x, y: event.client_y }
    }
  }

  fn pointer_up(event: PointerEvent) {
    to = Point { x: event.client_x, y: event.client_y }
    @is_click_due = @pointers.swap_remove(event.id) is some(from)
      and (from.distance_to(to) <= slip or is_button_at(to, event.handle))
  }

  // One with no count comes from Enter or a screen reader, and begins and ends at once.
  fn click(event: PointerEvent) {
    if event.click_count == 0 or replace(edit @is_click_due, false) { on.press() }
  }

  fn fingers_down(handle: EventHandle) {
    event = touch_event(handle)
    for finger in event.changed_touches {
      if is_ready and event.target_touches.any(it => it.identifier == finger.identifier) {
        @taps[finger.identifier] = Tap { from: on_screen(finger), zoom: zoom() }
      }
    }
  }

  fn fingers_moved(handle: EventHandle) {
    for finger in touch_event(handle).changed_touches {
      @taps.retain(
        (id, tap) => id != finger.identifier or tap.from.distance_to(on_screen(finger)) <= slip
      )
    }
  }

  fn fingers_up(handle: EventHandle) {
    fingers_moved(handle)
    event = touch_event(handle)
    for finger in event.changed_touches {
      tap = @taps.swap_remove(finger.identifier) else continue

      // A tap's click goes to whatever is under the finger now, which may be a new bubble.
      at = Point { x: finger.client_x, y: finger.client_y }
      is_click_astray = @is_click_due and not is_button_at(at, handle)
      if tap.zoom == zoom() and (@are_fingers_together or is_click_astray) {
        @is_click_due = false
        on.press()
      }
    }

    // A click that doesn't count would still take the place of a held mouse's.
    if not @is_click_due and event.cancelable { event.prevent_default() }
  }

  fn fingers_canceled(handle: EventHandle) {
    for finger in touch_event(handle).changed_touches { _ = @taps.swap_remove(finger.identifier) }
  }

  // The browser's own click for Space would depend on what the mouse had done meanwhile.
  fn key_down(event: KeyEvent) {
    if event.key != " " { return }
    event.prevent_default()
    if not event.repeat { @is_space_down = is_ready }
  }

  fn key_up(event: KeyEvent) {
    if event.key != " " { return }
    event.prevent_default()
    if replace(edit @is_space_down, false) { on.press() }
  }

  <button
    on.pointerdown={pointer_down(event)}
    // This keeps the mouse on the button, though a bubble may appear under it.
    on.pointermove={}
    on.pointerup={pointer_up(event)}
    on.pointercancel={_ = @pointers.swap_remove(event.id)}
    on.click={click(event)}
    on.touchstart={fingers_down(event.handle)}
    on.touchmove={fingers_moved(event.handle)}
    on.touchend={fingers_up(event.handle)}
    on.touchcancel={fingers_canceled(event.handle)}
    on.keydown={key_down(event)}
    on.keyup={key_up(event)}
    on.blur={@is_space_down = false}
    ...
  >
    children()
  </button>
}

fn touch_event(handle: EventHandle) -> TouchEvent {
  browser.event_of(handle)?.as<TouchEvent>() else panic("it's a touch that's being handled")
}

// This doesn't change as the page scrolls or zooms under the finger.
fn on_screen(finger: Touch) -> Point { Point { x: finger.screen_x, y: finger.screen_y } }

fn zoom() -> F64? { window.visual_viewport?.scale }

// Whether the button whose event this is shows at this point of the window.
fn is_button_at(point: Point, handle: EventHandle) -> Bool {
  button = browser.event_of(handle)?.current_target?.as<Node>() else panic("it's being handled")
  button.contains(document.element_from_point(point.x, point.y))
}
