// Time for the loops that animate a race.

// A hidden tab gets no frames, so a long gap between two counts as a short one.
const longest_frame_ms = 250.0

// Waits for the frame after the one at `last`, and returns the milliseconds between them.
pub fn next(edit last: F64) -> F64 {
  now = await Window.next_frame()
  elapsed = min(now - last, longest_frame_ms)
  last = now
  elapsed
}
