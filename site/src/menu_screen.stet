// The first screen, with the day's races and the head marshal showing how it's done.
import ./chutes { Chutes }
import ./coach
import ./field
import ./frames
import ./picture { Picture }
import ./progress
import ./races { Race }
import ./scene { Scene }
import ./session
import ./stars { StarRow }

pub view MenuScreen() {
  <div class="menu">
    <header>
      <h1 tabindex="-1" autofocus>"The Finish Chutes"</h1>
      <p>
        "They cross the line faster than anyone can write. Rope them into lanes, keep the line "
        "clear, and see whether your paperwork can put them back in order."
      </p>
    </header>
    <Demonstration/>
    <ol aria-label="Races">
      for race in Race.all { <li><MenuItem race={race}/></li> }
    </ol>
  </div>
}

view MenuItem(race: Race) {
  is_next = Race.all.first_where(it => progress.best(it) == 0) == some(race)

  <button class="plain" class.next={is_next} aria-label={race.title} on.click={session.enter(race)}>
    <small>"Race {Int(race) + 1} · {race.runners} runners"</small>
    <b>{race.title}</b>
    <span class="tagline">{races.tagline(race)}</span>
    <span class="foot">
      <StarRow stars={progress.best(race)}/> <span class="play">"Play"</span>
    </span>
  </button>
}

view Demonstration() {
  var scene = mid_race()

  task perform {
    if Window.matches_media("(prefers-reduced-motion: reduce)") { return }
    var last_frame = await Window.next_frame()
    loop {
      elapsed = await frames.next(edit last_frame)
      if @scene.chutes().is_over() { @scene = Scene(demonstration_race()) }
      play_coached(edit @scene, elapsed)
    }
  }

  <div class="demonstration">
    <Picture scene={@scene}>
      <p class="caption">"The head marshal at work. Pick a race below to take the rope."</p>
    </Picture>
  </div>
}

fn demonstration_race() -> Chutes { Chutes(:county, field.draw(:county, 2)) }

// The page opens on the thick of the race.
fn mid_race() -> Scene {
  var scene = Scene(demonstration_race())
  for _ in 0..110 { play_coached(edit scene, 250.0) }
  scene
}

fn play_coached(edit scene: Scene, ms: F64) {
  beat = scene.chutes().beat
  scene.play(ms)
  if scene.chutes().beat == beat or beat % 2 == 0 { return }
  if coach.advise(scene.chutes()) is some(advice) { scene.obey(advice.command(scene.chutes())) }
}
