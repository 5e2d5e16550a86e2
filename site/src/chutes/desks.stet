// The desks, and which volunteer is writing at each.
part of chutes

pub fn Chutes.volunteer_at(self, lane: Int) -> Int? {
  @crew.find_where(volunteer => volunteer.lane == lane)
}

// The volunteer who would be missed least. The open lane is about to fill, however it looks now.
pub fn Chutes.spare_volunteer(self) -> Int {
  is_filling = not @is_everyone_in_a_lane()
  least_busy =
    @crew.min_by(it => (is_filling and it.lane == @open_lane, @lanes[it.lane].queue.size))
  @crew.find(least_busy else panic("a race has volunteers")) else panic("they're in the crew")
}

fn Chutes.send(edit self, volunteer: Int, lane: Int) {
  if 0 <= volunteer < @crew.size and 0 <= lane < @lanes.size and @volunteer_at(lane) is none {
    @crew[volunteer].walk_to(lane, @beat)
  }
}

// Nobody is written down while their photograph awaits a call.
fn Chutes.work_desk(edit self, lane: Int) {
  front = @lanes[lane].queue.first() else return
  if not @is_disputed(front.line.bib) { @lanes[lane].write() }
}
