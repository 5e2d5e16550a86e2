// The parts of the ground that never move.
import ./field { School }
import ./ground { Point, lane_end_x, lane_half_width, line_x, middle, mouth_x, neck_x }
import ./people

// (x, y, size in tenths)
const trees: List<(Int, Int, Int)> = [
  (34, 96, 13), (112, 70, 10), (178, 88, 8), (470, 56, 8), (48, 566, 12), (136, 590, 9),
  (462, 584, 8),
]

const spectators: List<(Int, Int)> = [
  (22, 228), (58, 220), (96, 230), (136, 222), (172, 228), (40, 446), (80, 456), (150, 448),
]

pub view Scenery(lanes: Int) {
  <rect class="grass" width={ground.width} height={ground.height}/>
  for stripe in 0..10 {
    <rect class="mown" x={stripe * 120} width="60" height={ground.height}/>
  }
  <path
    class="mud"
    d="M0 {middle - 64.0}H{line_x}L{neck_x} {middle - 26.0}v52L{line_x} {middle + 64.0}H0z"
  />
  <path class="finish-line" d="M{line_x} {middle - 64.0}v128"/>
  <path class="chequer" d="M{line_x - 4.0} {middle - 64.0}v128M{line_x + 4.0} {middle - 56.0}v120"/>
  for side in [-1.0, 1.0] key side > 0.0 {
    corner = Point { x: line_x, y: middle + 66.0 * side }
    <Fence from={Point { x: -20.0, y: corner.y }} to={corner} posts={5}/>
    <Fence from={corner} to={Point { x: neck_x, y: middle + 27.0 * side }} posts={4}/>
  }
  for lane in 0..lanes { <Lane y={ground.lane_y(lane, lanes)}/> }
  for i, (x, y, size) in trees key i { <Tree x={x} y={y} look={i} size={F64(size) / 10.0}/> }
  for i, (x, y) in spectators key i { <Spectator x={x} y={y} look={i}/> }
  for i, school in School.all key i {
    <Gazebo
      school={school}
      at={Point { x: 640.0 + 104.0 * F64(i), y: ground.lane_y(0, lanes) / 2.0 - 6.0 }}
    />
  }
  <Bunting y={(ground.lane_y(lanes - 1, lanes) + ground.height) / 2.0 + 16.0}/>
  <FinishFlag/>
}

view Lane(y: F64) {
  (top, bottom) = (y - lane_half_width, y + lane_half_width)

  <path class="mud" d="M{mouth_x} {top}H{lane_end_x}V{bottom}H{mouth_x}z"/>
  <Fence from={Point { x: mouth_x, y: top }} to={Point { x: lane_end_x, y: top }} posts={9}/>
  <Fence from={Point { x: mouth_x, y: bottom }} to={Point { x: lane_end_x, y: bottom }} posts={9}/>
  <ellipse class="worn" cx={ground.desk_at(y).x} cy={y + 6.0} rx="26" ry="20"/>
}

view Fence(from: Point, to: Point, posts: Int) {
  <path class="tape" d="M{from.x} {from.y}L{to.x} {to.y}"/>
  <path class="tape stripes" d="M{from.x} {from.y}L{to.x} {to.y}"/>
  for i in 0..posts {
    <g transform={from.toward(to, F64(i) / F64(posts - 1)).translation()}>
      <path class="post upright" d="M0 -4v11"/>
    </g>
  }
}

view Tree(x: Int, y: Int, look: Int, size: F64) {
  <g transform="translate({x} {y}) scale({size})">
    <g class="upright">
      <ellipse class="shade" rx="34" ry="9"/>
      <path class="trunk" d="M0 0v-26"/>
      <g class="leaves-{look % 3}">
        <circle cx="-18" cy="-34" r="19"/>
        <circle cx="18" cy="-35" r="20"/>
        <circle cy="-50" r="23"/>
      </g>
      <circle class="sunlit" cx="-7" cy="-56" r="12"/>
    </g>
  </g>
}

view Spectator(x: Int, y: Int, look: Int) {
  <g transform="translate({x} {y}) scale(0.85)">
    <g class="upright">
      <people.Person look={look} stride={0.0} class="coat-{look % 4}">
        <path class="scarf" d="M-8 -32h16M5 -32v11"/>
      </people.Person>
    </g>
  </g>
}

view FinishFlag() {
  <g transform="translate({line_x} {middle - 68.0})">
    <g class="upright">
      <path class="pole" d="M0 6v-84"/>
      <path class="pennant" d="M1 -78h84l-10 14l10 14h-84z"/>
      <text x="38" y="-58">"FINISH"</text>
    </g>
  </g>
}

view Gazebo(school: School, at: Point) {
  <g transform={at.translation()}>
    <g class="upright kit-{school.name}">
      <ellipse class="shade" rx="40" ry="7"/>
      <path class="legs" d="M-33 0v-26M33 0v-26"/>
      <path class="canopy" d="M-38 -20v-14L0 -54L38 -34v14z"/>
      <path class="sunlit" d="M-38 -34L0 -54L38 -34z"/>
      <text class="school" y="-23">{school.title}</text>
    </g>
  </g>
}

view Bunting(y: F64) {
  <path class="string" d="M560 {y}h616"/>
  for i in 0..28 {
    <path
      class="canopy kit-{School.all[i % School.all.size].name}"
      d="M{563 + 22 * i} {y}h16l-8 16z"
    />
  }
}
