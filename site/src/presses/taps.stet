// The fingers that the browser's click would miss. Clicks follows a finger too, but it stops being
// a pointer as soon as any finger drags.
part of presses

// Once two fingers have been down together, the browser sends no click until all have lifted.
var are_fingers_together = false

// The other finger may be anywhere on the page, where no button would hear of it. A passive
// listener would let the browser go ahead with a touch, which a button might then be too late to
// prevent.
task count_fingers {
  document.on_touchstart(event => @are_fingers_together = event.touches.size > 1, passive: false)
  await until false
}

// Where a finger went down, and how far the page was zoomed in at the time.
data Tap { from: Point, zoom: F64? }

// `down` has each finger that went down in time, and hasn't been dragged.
type Taps { down: Map<Int, Tap> = Map() }

fn Taps.begin(edit self, handle: EventHandle, is_in_time: Bool) {
  event = touch_event(handle)
  for finger in event.changed_touches {
    if is_in_time and event.target_touches.any(it => it.identifier == finger.identifier) {
      @down[finger.identifier] = Tap { from: on_screen(finger), zoom: zoom() }
    }
  }
}

fn Taps.drop_dragged(edit self, handle: EventHandle) {
  for finger in touch_event(handle).changed_touches {
    @down.retain(
      (id, tap) => id != finger.identifier or tap.from.distance_to(on_screen(finger)) <= slip
    )
  }
}

fn Taps.cancel(edit self, handle: EventHandle) {
  for finger in touch_event(handle).changed_touches { _ = @down.swap_remove(finger.identifier) }
}

// Returns how many of the fingers that have just lifted count here, and not by a click.
fn Taps.finish(edit self, handle: EventHandle, edit clicks: Clicks) -> Int {
  @drop_dragged(handle)
  event = touch_event(handle)
  var counted = 0
  for finger in event.changed_touches {
    tap = @down.swap_remove(finger.identifier) else continue
    is_pinch = tap.zoom != zoom()
    if not is_pinch and would_click_miss(finger, handle, clicks) {
      clicks.call_off()
      counted += 1
    }
  }

  // A click that doesn't count would still take the place of a held mouse's.
  if not clicks.is_due and event.cancelable { event.prevent_default() }
  counted
}

// Even a lone finger's click goes to whatever is under it now, which may be a new bubble.
fn would_click_miss(finger: Touch, handle: EventHandle, clicks: Clicks) -> Bool {
  at = Point { x: finger.client_x, y: finger.client_y }
  @are_fingers_together or (clicks.is_due and not is_button_at(at, handle))
}

fn touch_event(handle: EventHandle) -> TouchEvent {
  browser.event_of(handle)?.as<TouchEvent>() else panic("it's a touch that's being handled")
}

// This doesn't change as the page scrolls or zooms under the finger.
fn on_screen(finger: Touch) -> Point { Point { x: finger.screen_x, y: finger.screen_y } }

fn zoom() -> F64? { window.visual_viewport?.scale }
