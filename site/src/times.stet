// A race's times, in words for the screen.
import ./chutes { beat_ms }

// Whole beats, as a number of seconds to show.
pub fn seconds(beats: Int) -> Text { (F64(beats * beat_ms) / 1000.0).to_fixed(1) }

// What the race's clock says on this beat.
pub fn time_on(beat: Int) -> Text { "{(F64(beat * beat_ms) / 1000.0).to_fixed(2)} s" }
