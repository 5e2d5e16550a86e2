// The screen on which a race is played, or watched again.
import icons { Icon }
import ./bubbles { Bubbles }
import ./chutes { Chutes, beat_ms }
import ./coach
import ./controls { Controls }
import ./dialogs { Briefing, PauseMenu }
import ./photo { PhotoCall }
import ./picture { Picture }
import ./presses { RaceButton }
import ./replay_bar { ReplayBar }
import ./session
import ./sheets { Sheets }
import ./times

pub view RaceScreen() {
  chutes = session.scene.chutes()

  <div class="race" class.replay={session.is_replay} class.still={session.phase == :replay_stopped}>
    <header>
      <h1>{chutes.race.title}</h1>
      <Forecast chutes={chutes}/>
      <Counts chutes={chutes}/>
      if not session.is_replay {
        <RaceButton class="icon" aria-label="Pause" on.press={session.pause()}>
          <Icon name={icons.pause}/>
        </RaceButton>
      }
    </header>
    <Coaching chutes={chutes}/>
    <Picture scene={session.scene}>
      if session.is_replay {
        <strong class="stamp">"Replay"</strong>
      } else if session.scene.recording.is_practice() {
        <strong class="stamp practice">"Practice"</strong>
      }
      <fieldset disabled={session.is_replay}>
        <Controls chutes={chutes}/>
        <Bubbles chutes={chutes}/>
        if chutes.photo_to_call() is some(finish) {
          <PhotoCall key={finish.place} chutes={chutes} finish={finish}/>
        }
      </fieldset>
    </Picture>
    if session.is_replay { <ReplayBar run={session.scene.recording}/> }
    <Sheets sheets={chutes.sheets()}/>
  </div>
  if session.phase == :briefing { <Briefing race={chutes.race}/> }
  if session.phase == :paused { <PauseMenu race={chutes.race}/> }
}

view Counts(chutes: Chutes) {
  <dl>
    <div><dt>"Finished"</dt><dd>"{chutes.crossed}/{chutes.field.runners.size}"</dd></div>
    <div><dt>"Written"</dt><dd>"{chutes.lanes.sum(lane => lane.sheet.size)}"</dd></div>
    <div class.bad={chutes.beats_blocked > 0}>
      <dt>"Line blocked"</dt>
      <dd>"{times.seconds(chutes.beats_blocked)} s"</dd>
    </div>
  </dl>
}

view Coaching(chutes: Chutes) {
  advice = coach.advise(chutes)

  <p class="coaching" class.pressing={advice is not none} role="status">
    <Icon name={icons.megaphone}/>
    <span>{advice?.words(chutes) else coach.small_talk(chutes)}</span>
  </p>
}

// A tick for each runner who's due in the next fifteen seconds, so that a swing can wait for a
// lull.
view Forecast(chutes: Chutes) {
  now = chutes.beat * beat_ms

  <div class="forecast">
    <span>
      if chutes.crossed < chutes.field.runners.size {
        "Still to come"
      } else {
        "Closing in {(chutes.beats_until_closing() * beat_ms).ceil_div(1000)} s"
      }
    </span>
    <svg viewBox="-15000 0 15000 10" preserveAspectRatio="none" role="img" aria-label="Runners due">
      <g style.translate="{now}px 0">
        for runner in chutes.field.runners[chutes.crossed..] {
          if runner.time < now + 16_000 { <path d="M{-runner.time} 1v8"/> }
        }
      </g>
    </svg>
  </div>
}
