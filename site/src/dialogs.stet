// The briefing before a race, and the pause in the middle of one.
import icons { Icon }
import widgets/dialog
import widgets/shortcuts { KeyCaps, Keys }
import ./keys
import ./progress
import ./races { Race }
import ./session

table Lesson | title: Str            | text: Str {
  rope       | "Swing the rope"      | "A lane holds eight. When it's full, click another or press its key, before the queue backs up over the line."
  cards      | "Hand out a card"     | "Do it after every swing, or nobody will know where those runners belong. A double click on a lane does both. A late card is passed up the lane, until you swing again."
  volunteers | "Move the volunteers" | "A lane only empties while someone's at its desk. Click an empty desk to send the volunteer it names, or click another volunteer first."
  tired      | "Help the tired"      | "A runner who stalls blocks the lane. Click their bubble to send a volunteer over."
  friends    | "Watch for friends"   | "Two who stop to chat will swap places, unless you click their bubble in time."
  photo      | "Call the photograph" | "In a close finish, pick the runner whose chest is on the line. They're put in front before the two are written down."
}

table new_in(race: Race) -> List<Lesson> {
  :fun_run     => [:rope, :cards]
  :juniors     => [:volunteers, :tired]
  :schools_cup => [:friends]
  :district    => [:photo]
  :county      => []
}

fn keys_for(lesson: Lesson, race: Race) -> List<Keys> {
  match lesson {
    :rope => keys.lane_keys[..race.lanes]
    :cards => [keys.card_key]
    :volunteers => keys.desk_keys[..race.lanes]
    :tired => [keys.tired_key]
    :friends => [keys.friends_key]
    :photo => [keys.upper_key, keys.lower_key]
  }
}

pub view Briefing(race: Race) {
  <dialog.AlertDialog class="sheet-of-notes" aria-label="Briefing" on.close={session.leave()}>
    <hgroup>
      <h2>{race.title}</h2>
      <p>
        "{race.runners} runners, {race.lanes} lanes, {race.crew} volunteers and {race.cards} cards"
      </p>
    </hgroup>
    <Lessons race={race} explains_all={false}/>
    <Settings/>
    <footer>
      <button on.click={session.leave()}>"All races"</button>
      <button class="primary" autofocus on.click={session.run()}>"Start the race"</button>
    </footer>
  </dialog.AlertDialog>
}

pub view PauseMenu(race: Race) {
  <dialog.Dialog
    class="sheet-of-notes"
    aria-label="Paused"
    on.close={session.run()}
    on.keydown={
      if shortcuts.keys_of(event) == some(keys.pause_key) and not event.repeat { session.run() }
    }
  >
    <h2>"Paused"</h2>
    <Lessons race={race} explains_all={true}/>
    <Settings/>
    <footer>
      <button on.click={session.leave()}>"All races"</button>
      <button on.click={session.run_again()}>"Start over"</button>
      <button class="primary" autofocus on.click={session.run()}>"Carry on"</button>
    </footer>
  </dialog.Dialog>
}

// A briefing explains what's new in its race, and whatever the player hasn't yet won a star with.
view Lessons(race: Race, explains_all: Bool) {
  <ul>
    for origin in Race.all[..=Int(race)] {
      is_explained = explains_all or origin == race or progress.best(origin) == 0
      for lesson in new_in(origin) {
        <li>
          <Icon name={icon_for(lesson)}/>
          <b>{lesson.title}</b>
          <span class="keys">
            for key in keys_for(lesson, race) { <KeyCaps keys={key}/> }
          </span>
          if is_explained { <p>{lesson.text}</p> }
        </li>
      }
    }
  </ul>
}

table icon_for(lesson: Lesson) -> icons.Drawing {
  :rope       => icons.spline
  :cards      => icons.ticket
  :volunteers => icons.clipboard_pen
  :tired      => icons.battery_low
  :friends    => icons.messages_square
  :photo      => icons.camera
}

view Settings() {
  <div class="row settings">
    <Switch label="Relaxed pace" is_on={progress.is_relaxed} on.flip={progress.set_relaxed(value)}/>
    <Switch label="Sound" is_on={progress.has_sound} on.flip={progress.set_sound(value)}/>
  </div>
}

view Switch(label: Str, is_on: Bool, on.flip: Bool) {
  <label>
    <input type="checkbox" role="switch" checked={is_on} on.change={on.flip(checked)}/>{label}
  </label>
}
