// The race that's being played, and all that the player can do to it.
import ./chutes { Chutes, Command }
import ./coach
import ./field
import ./races { Race }
import ./scene { Scene }

// A hidden tab gets no frames, so a long gap between two counts as a short one.
const longest_frame_ms = 250.0

const wind_down_speed = 2.5

pub type Phase = briefing | running | paused | finished

pub var phase = Phase.briefing
pub var scene = Scene(Chutes(:county, field.draw(:county, 1)))

// A volunteer whom the player has singled out to be moved next.
pub var picked: Int? = none

pub live next_to_move = @picked else @scene.race.spare_volunteer()

pub fn prepare(race: Race, seed: Int) { begin(Chutes(race, field.draw(race, seed))) }

pub fn run_again() { begin(Chutes(@scene.race.race, @scene.race.field)) }

fn begin(take race: Chutes) {
  @scene = Scene(race)
  @picked = none
  @phase = :briefing
}

pub fn run() { @phase = :running }

pub fn pause() {
  if @phase == :running { @phase = :paused }
}

pub fn give(command: Command) {
  if @phase == :running { @scene.obey(command) }
}

// Choosing the open lane again hands out the card, so that a double click does a whole switch.
pub fn choose_lane(lane: Int) {
  give(if lane == @scene.race.open_lane { :hand_card } else { :swing(lane) })
}

pub fn choose_desk(lane: Int) {
  if @scene.race.volunteer_at(lane) is some(volunteer) {
    @picked = if @picked == some(volunteer) { none } else { volunteer }
  } else {
    give(:send(@next_to_move, lane))
    @picked = none
  }
}

fn is_only_writing_left(race: Chutes) -> Bool {
  race.is_everyone_in_a_lane() and coach.advise(race) is none
}

task play {
  run while @phase == :running

  var last_frame = await Window.next_frame()
  while not @scene.race.is_over() {
    now = await Window.next_frame()
    speed = if is_only_writing_left(@scene.race) { wind_down_speed } else { 1.0 }
    @scene.play(speed * min(now - last_frame, longest_frame_ms))
    last_frame = now
  }

  @phase = :finished
}

task pause_when_away {
  loop {
    await Window.wait_for(["blur"])
    pause()
  }
}
