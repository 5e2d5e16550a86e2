// The volunteers, who write down numbers. A lane's desk has room for one of them.

const names: List<Text> = ["Mrs Obi", "Mr Hale", "Sam"]

const beats_to_reach_runner = 4

// A trip from the desk to a tired runner, who is back on their feet on the beat `until`.
pub data Errand { lane: Int, spot: Int, until: Int }

// They do no writing before the beat `ready_at`, since they're still on their way.
pub data Volunteer { key name: Text, lane: Int, ready_at: Int = 0, errand: Errand? = none }

pub fn first_crew(size: Size) -> List<Volunteer> {
  List.filled_by(size, lane => Volunteer { name: names[lane], lane })
}

pub fn Volunteer.walk_to(edit self, lane: Int, beat: Int) {
  sets_off = @errand_on(beat)?.until else beat
  @ready_at = sets_off + 3 + (lane - @lane).abs()
  @lane = lane
}

pub fn Volunteer.is_at_desk(self, beat: Int) -> Bool { beat >= @ready_at }

pub fn Volunteer.errand_on(self, beat: Int) -> Errand? {
  errand = try @errand
  if beat < errand.until { errand } else { none }
}

// Returns the beat on which the runner gets going again.
pub fn Volunteer.go_and_help(edit self, lane: Int, spot: Int, beat: Int) -> Int {
  until = beat + beats_to_reach_runner
  @errand = Errand { lane, spot, until }
  @ready_at = until + beats_to_reach_runner
  until
}
