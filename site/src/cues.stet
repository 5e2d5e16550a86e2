// The moments in a race that deserve a sound, since the player may be looking elsewhere.
import ./chutes { Chutes }

pub type Cue = swing | card | holdup | shutter | blockage

// Just enough about a race to tell what has happened since.
pub data Tally { open_lane: Int, cards_left: Int, holdups: Int, photographs: Int, is_blocked: Bool }

pub fn tally(chutes: Chutes) -> Tally {
  Tally {
    open_lane: chutes.open_lane,
    cards_left: chutes.cards_left(),
    holdups: chutes.have_held_up.size,
    photographs: chutes.close_finishes.size,
    is_blocked: chutes.is_line_blocked(),
  }
}

pub fn between(before: Tally, after: Tally) -> List<Cue> {
  Cue.all.filter(cue => match cue {
    :swing => after.open_lane != before.open_lane
    :card => after.cards_left < before.cards_left
    :holdup => after.holdups > before.holdups
    :shutter => after.photographs > before.photographs
    :blockage => after.is_blocked and not before.is_blocked
  })
}
