// Which presses on a race's buttons count. Several may be under way at once, so each is followed
// from its own beginning to its own end.

// A press that begins while the button isn't ready is dropped, however long it's held.
pub view RaceButton(is_ready: Bool = true, children: view(), on.press, ...button) {
  // These hold only the presses that began in time.
  var pointers = Set<Int>()
  var is_space_down = false

  // A click follows the pointer that has just lifted, and doesn't say when that went down.
  var is_click_due = false

  fn put_down(pointer: PointerEvent) {
    if is_ready { @pointers.add(pointer.id) } else { _ = @pointers.swap_remove(pointer.id) }
  }

  // One with no count comes from Enter or a screen reader, and begins and ends at once.
  fn click(event: PointerEvent) {
    if event.click_count == 0 or replace(edit @is_click_due, false) { on.press() }
  }

  // The browser's own click for Space would depend on what the mouse had done meanwhile.
  fn key_down(event: KeyEvent) {
    if event.key != " " { return }
    event.prevent_default()
    if not event.repeat { @is_space_down = is_ready }
  }

  fn key_up(event: KeyEvent) {
    if event.key != " " { return }
    event.prevent_default()
    if replace(edit @is_space_down, false) { on.press() }
  }

  <button
    on.pointerdown={put_down(event)}
    on.pointerup={@is_click_due = @pointers.swap_remove(event.id)}
    on.pointercancel={_ = @pointers.swap_remove(event.id)}
    // A click for a tap that doesn't count would take the place of a held mouse's.
    on.touchend={if not @is_click_due { event.prevent_default() }}
    on.click={click(event)}
    on.keydown={key_down(event)}
    on.keyup={key_up(event)}
    on.blur={@is_space_down = false}
    ...
  >
    children()
  </button>
}
