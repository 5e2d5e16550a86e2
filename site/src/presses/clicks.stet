// The presses that end in the browser's own click.
part of presses

// `down` has where each pointer went down, if that was in time. A click doesn't say when its press
// began, so `is_due` says whether the pointer that has just lifted was one of those.
type Clicks { down: Map<Int, Point> = Map(), is_due: Bool = false }

fn Clicks.begin(edit self, event: PointerEvent, is_in_time: Bool) {
  @is_due = false
  if is_in_time {
    @down[event.id] = Point { x: event.client_x, y: event.client_y }
  }
}

fn Clicks.cancel(edit self, event: PointerEvent) { _ = @down.swap_remove(event.id) }

// A pointer that has slid off the button is owed no click.
fn Clicks.lift(edit self, event: PointerEvent) {
  to = Point { x: event.client_x, y: event.client_y }
  @is_due = @down.swap_remove(event.id) is some(from)
    and (from.distance_to(to) <= slip or is_button_at(to, event.handle))
}

fn Clicks.call_off(edit self) { @is_due = false }

// Returns whether this click counts. One with no count comes from Enter or a screen reader, and
// begins and ends at once.
fn Clicks.finish(edit self, event: PointerEvent) -> Bool {
  event.click_count == 0 or replace(edit @is_due, false)
}
