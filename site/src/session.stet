// The race that's being played or watched, and all that the player can do to it.
import ./chutes { Chutes, Command }
import ./coach
import ./cues
import ./debrief { Note }
import ./entries
import ./frames
import ./progress
import ./races { Race }
import ./scene { Scene }
import ./sound

// Everyone's first try at a race has the same runners, so friends can compare their stars.
const usual_seed = 1

const relaxed_speed = 0.6
const wind_down_speed = 2.5

// A note opens the replay three seconds before its time.
const beats_before_note = 12

pub type Phase = choosing | briefing | running | paused | finished | replay_stopped | replay_playing

pub var phase = Phase.choosing
pub var scene = Scene(entries.line_up(:fun_run, usual_seed))

// The real run, which is put aside here while there's a practice of it.
pub var real_run: Scene? = none

pub live is_replay = @phase is :replay_stopped | :replay_playing
pub live picked = @scene.recording.now().picked
pub live next_to_move = @picked else @scene.chutes().spare_volunteer()

pub fn enter(race: Race, seed: Int = usual_seed) { begin(entries.line_up(race, seed)) }

pub fn run_again() { begin(Chutes(@scene.chutes().race, @scene.chutes().field)) }

fn begin(take chutes: Chutes) {
  @scene = Scene(chutes)
  @real_run = none
  @phase = :briefing
}

pub fn leave() { @phase = :choosing }

pub fn run() { @phase = :running }

pub fn pause() {
  if @phase == :running { @phase = :paused }
}

// Shows the replay, stopped on this beat.
pub fn watch(beat: Int) {
  @scene.jump_to(beat)
  @phase = :replay_stopped
}

pub fn watch_before(note: Note) { watch(max(note.beat - beats_before_note, 0)) }

pub fn step(beats: Int) {
  watch((@scene.recording.beat + beats).clamp(0, @scene.recording.last_beat()))
}

pub fn play_or_stop() {
  if @phase == :replay_playing {
    watch(@scene.recording.beat)
  } else if not @scene.chutes().is_over() {
    @phase = :replay_playing
  }
}

pub fn show_results() { @phase = :finished }

pub fn take_over() {
  if not @scene.recording.can_take_over() { return }
  if not @scene.recording.is_practice() { @real_run = @scene }
  @scene.take_over()
  @phase = :running
}

pub fn back_to_real_run() {
  @scene = @real_run.take() else panic("a practice has a real run")
}

pub fn give(command: Command) {
  if @phase == :running { @scene.obey(command) }
}

// Choosing the open lane again hands out the card, so that a double click does a whole switch.
pub fn choose_lane(lane: Int) {
  give(if lane == @scene.chutes().open_lane { :hand_card } else { :swing(lane) })
}

pub fn choose_desk(lane: Int) {
  if @phase != :running { return }
  if @scene.chutes().volunteer_at(lane) is some(volunteer) {
    @scene.pick(if @picked == some(volunteer) { none } else { volunteer })
  } else {
    give(:send(@next_to_move, lane))
    @scene.pick(none)
  }
}

// The race hurries on once there's nothing left to do but watch the volunteers write.
fn speed(chutes: Chutes) -> F64 {
  if chutes.is_everyone_in_a_lane() and coach.advise(chutes) is none { return wind_down_speed }
  if progress.is_relaxed { relaxed_speed } else { 1.0 }
}

fn sound_changes(edit heard: cues.Tally) {
  now = cues.tally(@scene.chutes())
  for cue in cues.between(heard, now) {
    if progress.has_sound { sound.play(cue) }
  }

  heard = now
}

fn play_to_end() {
  var last_frame = await Window.next_frame()
  var heard = cues.tally(@scene.chutes())
  while not @scene.chutes().is_over() {
    elapsed = await frames.next(edit last_frame)
    @scene.play(elapsed * speed(@scene.chutes()))
    sound_changes(edit heard)
  }
}

task play {
  run while @phase == :running

  await play_to_end()
  if not @scene.recording.is_practice() { progress.record(@scene.recording) }
  @phase = :finished
}

task play_replay {
  run while @phase == :replay_playing

  await play_to_end()
  watch(@scene.recording.beat)
}

task pause_when_away {
  loop {
    await Window.wait_for(["blur"])
    pause()
  }
}
