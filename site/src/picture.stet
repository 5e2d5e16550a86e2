// The drawing of a race. Its children are laid over it, and place themselves with `Pin`.
import ./ground { Point, lane_half_width, middle, mouth_x, neck_x }
import ./people
import ./chutes { Chutes }
import ./records { Bib }
import ./scene { Body, Figure, Scene }
import ./scenery { Scenery }
import ./field { Runner }

pub view Picture(scene: Scene, children: view()) {
  chutes = scene.chutes()

  <div class="picture">
    <svg
      viewBox="0 0 {ground.width} {ground.height}"
      role="img"
      aria-label="The finish, from above"
    >
      <Scenery lanes={chutes.lanes.size}/>
      <OpenLane y={ground.lane_y(chutes.open_lane, chutes.lanes.size)}/>
      <Rope y={scene.rope_y}/>
      if chutes.is_line_blocked() {
        <ellipse class="blockage" cx={ground.line_x} cy={middle} rx="62" ry="84"/>
      }
      <Marshal card={chutes.card_in_hand()}/>
      for i, body in scene.crew key i { <Recorder look={i} body={body}/> }
      for figure in scene.figures {
        <Finisher
          figure={figure}
          runner={chutes.field.wearer(figure.bib)}
          pose={pose(figure.bib, chutes)}
          card={card_held_by(figure.bib, chutes)}
          is_disputed={chutes.is_disputed(figure.bib)}
        />
      }
      if chutes.photo_to_call() is some(finish) {
        <circle class="flash" key={finish.place} cx={ground.line_x} cy={middle} r="110"/>
      }
    </svg>
    children()
  </div>
}

// Centers its children on a point of the ground.
pub view Pin(at: Point, children: view(), ...div) {
  <div
    class="pin"
    style.--along="{(100.0 * at.x / ground.width).round_to(2)}%"
    style.--across="{(100.0 * at.y / ground.height).round_to(2)}%"
    ...
  >
    children()
  </div>
}

// A frame that shows only with high contrast. It's drawn before the runners, so it can't hide them.
view OpenLane(y: F64) {
  (top, bottom) = (y - lane_half_width - 12.0, y + lane_half_width + 12.0)
  outline = "M{mouth_x} {top}H{ground.lane_end_x + 12.0}V{bottom}H{mouth_x}"

  <g class="open-lane"><path d={outline}/><path d={outline}/></g>
}

// The swinging rope, which leads from the funnel's neck to the mouth of a lane.
view Rope(y: F64) {
  (top, bottom) = (y.round() - lane_half_width, y.round() + lane_half_width)
  upper = "M{neck_x} {middle - 27.0}{bend(middle - 27.0, top)}"
  lower = "M{neck_x} {middle + 27.0}{bend(middle + 27.0, bottom)}"

  <path class="way" d="M{neck_x} {middle}{bend(middle, y.round())}"/>
  <path class="rope" d="{upper}{lower}"/>
  <path class="rope twist" d="{upper}{lower}"/>
}

fn bend(from_y: F64, to_y: F64) -> Text {
  "C{neck_x + 50.0} {from_y} {mouth_x - 50.0} {to_y} {mouth_x} {to_y}"
}

view Marshal(card: Int?) {
  <g transform="translate({neck_x - 22.0} {middle - 62.0})">
    <g class="upright marshal">
      <people.Official look={8}/>
      if card is some(number) { <HeldCard number={number}/> }
    </g>
  </g>
}

view Recorder(look: Int, body: Body) {
  <g transform={body.at.translation()}>
    <g class="upright recorder">
      <g transform="scale(-1.1 1.1)"><people.Official look={look * 5 + 1} stride={body.stride}/></g>
      <rect class="clipboard" x="-25" y="-31" width="17" height="22" rx="2"/>
      <path class="writing" d="M-21 -25h9M-21 -20h9M-21 -15h6"/>
    </g>
  </g>
}

type Pose = upright | doubled_over | turned_round

fn pose(bib: Bib, chutes: Chutes) -> Pose {
  holdup = chutes.holdups.first_where(it => it.bib == bib) else return :upright
  if holdup.cause == :tiredness { :doubled_over } else { :turned_round }
}

fn card_held_by(bib: Bib, chutes: Chutes) -> Int? {
  for lane in chutes.lanes {
    if lane.queue.first_where(it => it.line.bib == bib) is some(walker) { return walker.line.card }
  }

  none
}

view Finisher(figure: Figure, runner: Runner, pose: Pose, card: Int?, is_disputed: Bool) {
  <g transform={figure.body.at.translation()} opacity={figure.opacity}>
    <g class="upright finisher pose-{pose.name}">
      <people.Athlete runner={runner} stride={figure.body.stride}/>
      if is_disputed { <QuestionMark/> }
      if card is some(number) { <HeldCard number={number}/> }
    </g>
  </g>
}

view HeldCard(number: Int) {
  <g class="held-card" transform="translate(22 -34) rotate(10)">
    <people.MarkerCard number={number}/>
  </g>
}

view QuestionMark() {
  <g class="question" transform="translate(0 -66)"><circle r="9"/><text y="5">"?"</text></g>
}
