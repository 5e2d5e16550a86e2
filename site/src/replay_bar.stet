// The replay's own controls.
import icons { Icon }
import ./debrief
import ./recording { Recording }
import ./session
import ./times

pub view ReplayBar(run: Recording) {
  is_playing = session.phase == :replay_playing
  is_at_end = run.beat == run.last_beat()

  <div class="replay-bar" role="group" aria-label="Replay controls">
    <div class="timeline">
      <b role="timer" aria-label="Race clock">{times.time_on(run.beat)}</b>
      <Slider run={run}/>
    </div>
    <div class="steps">
      <button
        aria-label="Step back"
        aria-keyshortcuts="ArrowLeft"
        aria-disabled={run.beat == 0}
        on.click={session.step(-1)}
      >
        <Icon name={icons.chevron_left}/>
      </button>
      <button
        aria-label={if is_playing { "Stop" } else { "Play" }}
        aria-keyshortcuts="P"
        aria-disabled={is_at_end}
        autofocus
        on.click={session.play_or_stop()}
      >
        <Icon name={if is_playing { icons.pause } else { icons.play }}/>
      </button>
      <button
        aria-label="Step forward"
        aria-keyshortcuts="ArrowRight"
        aria-disabled={is_at_end}
        on.click={session.step(1)}
      >
        <Icon name={icons.chevron_right}/>
      </button>
    </div>
    <div class="exits">
      <button
        class="primary"
        aria-disabled={not run.can_take_over()}
        on.click={session.take_over()}
      >
        "Take over"
      </button>
      <button on.click={session.show_results()}>"Results"</button>
    </div>
  </div>
}

view Slider(run: Recording) {
  <div class="slider">
    for i, note in debrief.notes(run) key i {
      <span class="mark" style.--share={F64(note.beat) / F64(run.last_beat())}></span>
    }
    <input
      type="range"
      aria-label="Moment in the race"
      aria-valuetext={times.time_on(run.beat)}
      min="0"
      max={run.last_beat()}
      value={run.beat}
      on.input={session.watch(value)}
    />
  </div>
}
