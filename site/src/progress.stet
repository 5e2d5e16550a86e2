// What the browser remembers between visits.
import json { Json }
import storage
import ./marking { Stars }
import ./races { Race }
import ./recording { Recording }

// `best` is by each race's name.
data Saved { best: Map<Text, Stars> = Map(), is_relaxed: Bool = false, has_sound: Bool = true }
Saved is Json

live saved = storage.slot("finish-chutes", Saved {})

// At a relaxed pace, the same race plays more slowly.
pub live is_relaxed = @saved.value.is_relaxed

pub live has_sound = @saved.value.has_sound

pub fn best(race: Race) -> Stars { @saved.value.best.get(race.name) else 0 }

pub fn record(run: Recording) {
  chutes = run.outcome()
  name = chutes.race.name
  stars = marking.results_of(chutes).stars
  @saved.change(it => it.best[name] = max(stars, it.best.get(name) else 0))
}

pub fn set_relaxed(is_on: Bool) { @saved.change(it => it.is_relaxed = is_on) }

pub fn set_sound(is_on: Bool) { @saved.change(it => it.has_sound = is_on) }
