// The screen on which a race is played, or watched again.
import icons { Icon }
import ./bubbles { Bubbles }
import ./chutes { Chutes, beat_ms }
import ./coach
import ./controls { Controls }
import ./dialogs { Briefing, PauseMenu }
import ./photo { PhotoCall }
import ./picture { Picture }
import ./presses { RaceButton }
import ./replay_bar { ReplayBar }
import ./session
import ./sheets { Sheets }
import ./times

pub view RaceScreen() {
  race = session.scene.chutes()

  <div class="race" class.replay={session.is_replay} class.still={session.phase == :replay_stopped}>
    <header>
      <h1>{race.race.title}</h1>
      <Forecast race={race}/>
      <Counts race={race}/>
      if not session.is_replay {
        <RaceButton class="icon" aria-label="Pause" on.press={session.pause()}>
          <Icon name={icons.pause}/>
        </RaceButton>
      }
    </header>
    <Coaching race={race}/>
    <Picture scene={session.scene}>
      if session.is_replay {
        <strong class="stamp">"Replay"</strong>
      } else if session.scene.recording.is_practice() {
        <strong class="stamp practice">"Practice"</strong>
      }
      <fieldset disabled={session.is_replay}>
        <Controls race={race}/>
        <Bubbles race={race}/>
        if race.photo_to_call() is some(finish) {
          <PhotoCall key={finish.place} race={race} finish={finish}/>
        }
      </fieldset>
    </Picture>
    if session.is_replay { <ReplayBar run={session.scene.recording}/> }
    <Sheets sheets={race.sheets()}/>
  </div>
  if session.phase == :briefing { <Briefing race={race.race}/> }
  if session.phase == :paused { <PauseMenu race={race.race}/> }
}

view Counts(race: Chutes) {
  <dl>
    <div><dt>"Finished"</dt><dd>"{race.crossed}/{race.field.runners.size}"</dd></div>
    <div><dt>"Written"</dt><dd>"{race.lanes.sum(lane => lane.sheet.size)}"</dd></div>
    <div class.bad={race.beats_blocked > 0}>
      <dt>"Line blocked"</dt>
      <dd>"{times.seconds(race.beats_blocked)} s"</dd>
    </div>
  </dl>
}

view Coaching(race: Chutes) {
  advice = coach.advise(race)

  <p class="coaching" class.pressing={advice is not none} role="status">
    <Icon name={icons.megaphone}/>
    <span>{advice?.words(race) else coach.small_talk(race)}</span>
  </p>
}

// A tick for each runner who's due in the next fifteen seconds, so that a swing can wait for a
// lull.
view Forecast(race: Chutes) {
  now = race.beat * beat_ms

  <div class="forecast">
    <span>
      if race.crossed < race.field.runners.size {
        "Still to come"
      } else {
        "Closing in {(race.beats_until_closing() * beat_ms).ceil_div(1000)} s"
      }
    </span>
    <svg viewBox="-15000 0 15000 10" preserveAspectRatio="none" role="img" aria-label="Runners due">
      <g style.translate="{now}px 0">
        for runner in race.field.runners[race.crossed..] {
          if runner.time < now + 16_000 { <path d="M{-runner.time} 1v8"/> }
        }
      </g>
    </svg>
  </div>
}
