// The volunteers, who write down numbers. A lane's desk has room for one of them.

const names: List<Text> = ["Mrs Obi", "Mr Hale", "Sam"]

// They do no writing before the beat `ready_at`, since they're still on their way.
pub data Volunteer { key name: Text, lane: Int, ready_at: Int = 0 }

pub fn first_crew(size: Size) -> List<Volunteer> {
  List.filled_by(size, lane => Volunteer { name: names[lane], lane })
}

pub fn Volunteer.walk_to(edit self, lane: Int, beat: Int) {
  @ready_at = beat + 3 + (lane - @lane).abs()
  @lane = lane
}

pub fn Volunteer.is_at_desk(self, beat: Int) -> Bool { beat >= @ready_at }
