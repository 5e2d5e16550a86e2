// The races that several page tests play, each on its first field.
import test_tabs { BrowserTab }
import ./page_helpers { Script, played }

// The results of a Fun Run in which nine go into lane 2 with no card, and are left unresolved.
pub fn fun_run_missing_a_card() -> BrowserTab {
  played("The Fun Run", [(13_000, "2"), (18_250, "1")], 38_250)
}

// In the Four Schools Cup's lane 2, these stall 15 at 23.75 s. Two friends stop right behind from
// 24.25 s to 28.75 s.
pub const crowded_lane: Script = [(17_000, "2"), (19_500, "3"), (21_500, "2")]

// The County Classic, up to where its second and third photographs are both waiting. One, of 5 and
// 17, appears at 26.75 s, and 17 won. The other, of 14 and 84, appears at 35.5 s, and 14 won.
pub const county_opening: Script = [
  (11_750, "z"), (13_000, "2c"), (20_250, "f"), (21_750, "3c"), (25_500, "t"), (26_250, "1c"),
  (29_250, "4c"), (32_500, "2c"), (33_000, "f"), (35_500, "3c"),
]

// The whole County Classic, for three stars.
pub const perfect_county: Script = county_opening + [
  (36_000, "tz"), (37_000, "a"), (38_250, "1c"), (42_250, "2c"), (44_500, "3c"), (47_750, "t"),
  (48_000, "1c"), (49_250, "z"), (50_250, "2c"), (60_500, "r"),
]

pub const county_with_wrong_call: Script = amended(perfect_county, [(37_000, "z")])

// The script, with other keys at the times of the changes.
pub fn amended(script: Script, changes: Script) -> Script {
  kept = script.filter(press => not changes.any(change => change.0 == press.0))
  (kept + changes).sorted_by(press => press.0)
}

// Plays the County Classic's opening, and presses nothing after that.
pub fn county_at(time: Int) -> BrowserTab { played("County Classic", county_opening, time) }
