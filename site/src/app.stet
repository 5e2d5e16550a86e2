import widgets/shortcuts
import ./keys
import ./menu_screen { MenuScreen }
import ./progress
import ./race_screen { RaceScreen }
import ./results_screen { ResultsScreen }
import ./session { Phase }

// Only a real run can change the saved stars.
claim before progress.record(run) { run.practice_from is none }
claim never uses Storage.set except [progress.record, progress.set_relaxed, progress.set_sound]

type Screen = menu | race | results

table screen_in(phase: Phase) -> Screen {
  :choosing                          => :menu
  :briefing or :running or :paused   => :race
  :replay_stopped or :replay_playing => :race
  :finished                          => :results
}

view Page() {
  var listener = shortcuts.Listener()
  live screen = screen_in(session.phase)

  // Each screen starts at its top, wherever the last one had been scrolled to.
  task scroll_to_top {
    restart on @screen

    Window.scroll("html", 0, 0)
  }

  // A key that's held down counts once, or it would swing the rope and then hand out the card too.
  // Only a replay's steps repeat.
  fn press(event: KeyEvent) {
    if session.is_replay {
      control = @listener.press(event, keys.replay_commands) else return
      if control is :step(_) or not event.repeat { keys.work(control) }
    } else if session.phase == :running and not event.repeat {
      commands = keys.commands(session.scene.chutes().race)
      if @listener.press(event, commands) is some(control) { keys.work(control) }
    }
  }

  <main class="light" tabindex="-1" on.keydown={press(event)}>
    match @screen {
      :menu => <MenuScreen/>
      :race => <RaceScreen/>
      :results => <ResultsScreen
        key={session.scene.recording.is_practice()}
        run={session.scene.recording}
      />
    }
  </main>
}
