// The day's program. Each race is bigger than the last, and brings one new kind of trouble.

// `peak_gap` is the usual time between finishers at the height of the flood, in milliseconds.
pub table Race | title: Str | runners: Size | peak_gap: Int | lanes: Size | crew: Size
    | cards: Int {
  fun_run     | "The Fun Run"      | 28 | 560 | 2 | 2 | 6
  juniors     | "Junior Trials"    | 36 | 540 | 3 | 2 | 8
  schools_cup | "Four Schools Cup" | 48 | 520 | 3 | 2 | 10
  district    | "District Final"   | 60 | 480 | 4 | 2 | 12
  county      | "County Classic"   | 90 | 425 | 4 | 3 | 15
}

// How many runners stall, how many pairs of friends swap, and how many finishes need the camera.
pub data Troubles { tired: Size = 0, friends: Size = 0, close: Size = 0 }

pub table troubles(race: Race) -> Troubles {
  :fun_run     => Troubles {}
  :juniors     => Troubles { tired: 3 }
  :schools_cup => Troubles { tired: 2, friends: 3 }
  :district    => Troubles { tired: 2, friends: 2, close: 3 }
  :county      => Troubles { tired: 3, friends: 3, close: 4 }
}

pub table tagline(race: Race) -> Str {
  :fun_run     => "A rope and a few cards"
  :juniors     => "Tired legs, few hands"
  :schools_cup => "Friends swap places"
  :district    => "Too close to call"
  :county      => "Everything at once"
}

pub fn after(race: Race) -> Race? { Race.all.get(Int(race) + 1) }
