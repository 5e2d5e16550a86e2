// A race as it's seen. The chutes move in beats, and the figures here glide from each beat's
// positions to the next's. Nothing here has any effect on the records.
import ./chutes { Chutes, Command, beat_ms }
import ./crew { Volunteer }
import ./field { Field, Runner }
import ./ground { Point }
import ./recording { Recording }
import ./records { Bib }

// In the drawing's units a millisecond.
const running_speed = 0.13
const leaving_speed = 0.07
const ms_to_fade = 900.0

// `stride` swings between -1 and 1 while the figure moves, and is 0 while it stands.
pub data Body { at: Point, walked: F64 = 0.0, stride: F64 = 0.0 }

pub data Figure { key bib: Bib, body: Body, opacity: F64 = 1.0 }

pub type Scene {
  pub readonly recording: Recording,
  pub readonly figures: List<Figure> = [],
  pub readonly crew: List<Body>,
  pub readonly rope_y: F64,
  pub readonly clock: F64 = 0.0,
}

pub fn Scene.new(chutes: Chutes) -> Scene {
  Scene {
    recording: Recording(chutes),
    crew: at_desks(chutes),
    rope_y: lane_y(chutes, chutes.open_lane),
  }
}

fn at_desks(chutes: Chutes) -> List<Body> {
  chutes.crew.map(it => Body { at: ground.desk_at(lane_y(chutes, it.lane)) })
}

pub fn lane_y(chutes: Chutes, lane: Int) -> F64 { ground.lane_y(lane, chutes.lanes.size) }

pub fn Scene.chutes(self) -> read Chutes { @recording.now().chutes }

pub fn Scene.obey(edit self, command: Command) { @recording.obey(command) }

pub fn Scene.pick(edit self, volunteer: Int?) { @recording.pick(volunteer) }

pub fn Scene.take_over(edit self) { @recording.take_over() }

pub fn Scene.play(edit self, ms: F64) {
  until = @clock + ms
  while not @chutes().is_over() {
    next_beat = F64((@chutes().beat + 1) * beat_ms)
    @glide(min(until, next_beat) - @clock)
    if until < next_beat { return }
    @recording.advance()
  }
}

// Shows a beat of a finished race, with the rope and the runners already in their places. Anyone
// who's part of the way to a desk, or off the ground, is found by playing up to it from the start.
pub fn Scene.jump_to(edit self, beat: Int) {
  @recording.seek(0)
  @crew = at_desks(@chutes())
  @figures = []
  @clock = 0.0
  @play(F64(beat * beat_ms))
  @rope_y = lane_y(@chutes(), @chutes().open_lane)
  @move_runners(0.0, share: 1.0)
}

// Moves everyone on by `ms`, which is no more than what's left of the beat.
fn Scene.glide(edit self, ms: F64) {
  if ms <= 0.0 { return }
  share = @share_of_wait(ms, @chutes().beat + 1)
  for i in 0..@crew.size {
    (goal, due) = destination(@chutes().crew[i], @chutes())
    progress = @share_of_wait(ms, max(due, @chutes().beat + 1))
    @crew[i].move_to(@crew[i].at.toward(goal, progress))
  }

  @rope_y += (lane_y(@chutes(), @chutes().open_lane) - @rope_y) * min(ms / 160.0, 1.0)
  @clock += ms
  @move_runners(ms, share)
}

// Those in the funnel and the lanes go `share` of the way to their spots.
fn Scene.move_runners(edit self, ms: F64, share: F64) {
  var figures = approaching(@chutes(), @clock)
  for goal in queueing(@chutes()) {
    var body = @figures.first_where(it => it.bib == goal.bib)?.body else goal.body
    body.move_to(body.at.toward(goal.body.at, share))
    figures.push(Figure { ..goal, body })
  }

  for figure in @figures {
    if figure.opacity > 0.0 and not figures.any(it => it.bib == figure.bib) {
      figures.push(leaving(figure, ms))
    }
  }

  // Nearer figures are drawn later, whichever way round the screen has the ground.
  figures.sort_by(figure => figure.body.at.x + figure.body.at.y)
  @figures = figures
}

// How much of the wait for `beat` passes in the next `ms`.
fn Scene.share_of_wait(self, ms: F64, beat: Int) -> F64 {
  min(ms / (F64(beat * beat_ms) - @clock), 1.0)
}

fn Body.move_to(edit self, to: Point) {
  distance = @at.distance_to(to)
  @walked += distance
  @stride = if distance > 0.01 { (@walked / 8.0).sin() } else { 0.0 }
  @at = to
}

// Where a volunteer is heading, and the beat on which they'll get there.
fn destination(volunteer: Volunteer, chutes: Chutes) -> (Point, Int) {
  if volunteer.errand_on(chutes.beat) is some(errand) {
    runner = ground.spot_at(errand.spot, lane_y(chutes, errand.lane))
    return (Point { x: runner.x + 34.0, y: runner.y }, errand.until - 1)
  }

  (ground.desk_at(lane_y(chutes, volunteer.lane)), volunteer.ready_at)
}

// Those on the home straight, each of whom reaches the line at exactly their true time.
fn approaching(chutes: Chutes, clock: F64) -> List<Figure> {
  var figures = List<Figure>()
  for runner in chutes.field.runners[chutes.crossed..] {
    x = ground.line_x + (clock - F64(runner.time)) * running_speed
    if x < -40.0 { break }
    body = Body { at: Point { x, y: running_line(runner, chutes.field) }, stride: (x / 7.0).sin() }
    figures.push(Figure { bib: runner.bib, body })
  }

  figures
}

// Those in a close finish run on either side of the track, as their photograph will show them.
fn running_line(runner: Runner, field: Field) -> F64 {
  if field.rival_of(runner.bib) is some(rival) {
    return ground.middle + (if runner.bib < rival { -30.0 } else { 38.0 })
  }

  ground.middle + F64(runner.bib * 7 % 5 - 2) * 19.0
}

// Where those in the funnel and the lanes will be by the next beat.
fn queueing(chutes: Chutes) -> List<Figure> {
  var figures = List<Figure>()
  for i, waiting in chutes.funnel {
    position = max(i, 2 * (waiting.ready_at - chutes.beat - 1))
    at = ground.funnel_spot(position, chutes.field.place_of(waiting.bib) % 2 == 0)
    figures.push(Figure { bib: waiting.bib, body: Body { at } })
  }

  for i, lane in chutes.lanes {
    for walker in lane.queue {
      at = ground.spot_at(walker.spot, lane_y(chutes, i))
      figures.push(Figure { bib: walker.line.bib, body: Body { at } })
    }
  }

  figures
}

// A runner who has been written down goes on past the desk. One who gave up ducks out at the side.
fn leaving(figure: Figure, ms: F64) -> Figure {
  var body = figure.body
  (step, at) = (leaving_speed * ms, body.at)
  (forward, aside) = if at.x > ground.neck_x { (0.7 * step, 0.8 * step) } else { (0.0, 2.0 * step) }
  body.move_to(Point { x: at.x + forward, y: at.y + aside })
  Figure { bib: figure.bib, body, opacity: max(figure.opacity - ms / ms_to_fade, 0.0) }
}
