// Space, on a button that has the focus. The browser's own click for it is prevented, since that
// would depend on what the mouse had done meanwhile.
part of presses

// `is_down` is true only of a press that began in time.
type SpaceBar { is_down: Bool = false }

fn SpaceBar.begin(edit self, event: KeyEvent, is_in_time: Bool) {
  if event.key != " " { return }
  event.prevent_default()
  if not event.repeat { @is_down = is_in_time }
}

fn SpaceBar.cancel(edit self) { @is_down = false }

// Returns whether this key's lifting counts as a press.
fn SpaceBar.finish(edit self, event: KeyEvent) -> Bool {
  if event.key != " " { return false }
  event.prevent_default()
  replace(edit @is_down, false)
}
